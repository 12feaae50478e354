// What the readers of amounts and dates find.

import ./calendar { Date }
import ./flag { Flag }

// `value` is exact, and is written as -1234.50 is. `currency` is a code from the caller's table.
pub data Amount { value: Text, currency: Text }

// The unit in a table's heading, as it was written, and its byte offset in the whole input.
pub data Heading { unit: Text, offset: Size }

// Returns true if there's no heading, or its unit is written at its offset. The byte 0 of `text` is
// at `base` in the input.
pub spec fn is_written_in(heading: Heading?, text: [u8], base: Int) -> Bool {
  found = heading else return true
  at = found.offset - base
  0 <= at
    and at + found.unit.size <= text.size
    and text[at..at + found.unit.size] == found.unit.bytes
}

// What a figure was found to mean.
pub type Outcome = amount(Amount) | date(Date) | flagged(Flag)

// A figure, with the bytes that it covers and its plain form.
pub data Figure {
  start: Size,
  end: Size,
  outcome: Outcome,
  plain: Text?,
  // The row of a currency's word that ends it, and that may belong to the next amount instead.
  spare_word: Size? = none,
  // Only a table's cell that was converted has one.
  heading: Heading? = none,
} where (plain is none) == (outcome is :flagged(_))

pub fn Figure.flagged(start: Size, end: Size, flag: Flag) -> Figure {
  Figure { start, end, outcome: :flagged(flag), plain: none }
}

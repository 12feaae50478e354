// Remembers how the settled text ends, for the amount that comes next.
//
// Any number of blanks and line breaks may part an amount from its beginning, as in 1,234 and
// 百万円 on two lines. That beginning has been returned by then, so only the rest can be flagged.

import ./characters { fold, is_everyday_unit, is_numeral, is_triangle, minus_words }
import ./cursor { Cursor }
import ./flag { Flag }
import ./number { spaced_units }

pub data Trail { ends_in_amount: Bool = false, loose_end: LooseEnd? = none }

// Something that an amount may be the rest of, with only blanks and line breaks after it.
pub type LooseEnd =
  | number            // A unit may go on from it, as from 1,234.
  | unfinished        // Any numeral may, as from 12億 or 3〜.
  | short_group(Int)  // So may the digits that its last group lacks, as 34 may from 1,2.
  | set_apart         // Only a scale such as 百万 may, as from (1,234), ○○ or a table's cell.
  | sign              // It's on an earlier line than the amount.

// Returns the trail after a numeral or a figure.
pub fn Trail.after_text(text: Str, is_amount: Bool) -> Trail {
  Trail { ends_in_amount: is_amount, loose_end: loose_end_of(text) }
}

fn loose_end_of(text: Str) -> LooseEnd? {
  var rest = text
  if not is_numeral(fold(try rest.next_back())) { return none }

  // The last digits can't end a number if a unit is before them, or they're too few for a comma.
  rest = text
  var digits = 0
  while rest.next_back().map(fold) is some(char) {
    if char == ',' {
      if digits < 3 { return :short_group(3 - digits) }
    } else if char.is_digit() {
      digits += 1
    } else {
      return if is_everyday_unit(char) { :unfinished } else { :number }
    }
  }

  :number
}

// Returns the trail after the character that ends at `end`, which is in no numeral or figure.
pub fn Trail.after_char(self, end: Cursor) -> Trail {
  char = end.previous_char()
  loose_end: LooseEnd? = match char {
    ' ' | '\r' | '\n' => @loose_end
    '\t' if @loose_end == :sign => :sign
    'ス' | 'ｽ' if minus_words.any(word => end.text[..end.at].ends_with(word)) => :sign
    _ if is_triangle(char) => :sign
    '○' | '◯' | '●' | '□' | '■' | '×' | 'X' | 'x' | '*' | '_' => :set_apart
    _ if @loose_end is none | some(:sign) => none
    '\t' | ')' | ']' | '】' | '〕' => :set_apart
    '~' | '〜' | '∼' if @loose_end != :set_apart => :unfinished
    else => none
  }

  Trail { loose_end }
}

// Returns a flag if an amount with no sign of its own may be the rest of something earlier.
pub fn Trail.doubt(self, numeral: Str, has_prefix: Bool) -> Flag? {
  may_go_on = match try @loose_end {
    :sign => return :unclear_sign
    :number => begins_with_unit(numeral)
    :short_group(lacking) => begins_with_unit(numeral) or leading_digits(numeral) == lacking
    :unfinished => true
    :set_apart => spaced_units.has(numeral)
  }

  if may_go_on and not has_prefix { :unclear_edge } else { none }
}

fn begins_with_unit(numeral: Str) -> Bool {
  numeral.chars.first() is some(first) and is_everyday_unit(first)
}

fn leading_digits(numeral: Str) -> Int {
  chars = numeral.char_list()
  chars.find_where(char => not fold(char).is_digit()) else chars.size
}

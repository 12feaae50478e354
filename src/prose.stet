// Finds what begins at a place in any text but a table's heading or number cell.

import ./amount { amount_at, is_right_amount }
import ./cursor { Cursor, NeedMore }
import ./date { date_at, is_right_date, short_fiscal_year_at }
import ./figure { Figure }
import ./numeral { after_numeral }
import ./stops { ends_by_stop, is_enclosed }
import ./tables { Dictionary }
import ./trail { Trail }
import ./unit_rules { Setting }
import ./wraps { wrapped_suffix_at }

// What a figure was read as, whether or not it's flagged.
pub type Kind = unit | date | amount | suffix

// Plain text is a numeral that's in no figure, whose end it gives, or else one character.
pub type Piece = figure(Kind, Figure) | plain(Cursor?)

// Returns what the first of these readers finds at `start`.
pub fn piece_at(
  start: Cursor,
  trail: Trail,
  setting: Setting,
  edit clear_row_end: Size,
  dictionary: Dictionary,
) -> Piece fails NeedMore {
  claim if is_enclosed(start) and dictionary.is_unstopped() {
    succeeds and if result is :figure(_, figure) { ends_by_stop(start, figure.end) }
  }

  claim if succeeds and result is :figure(_, figure) {
    figure.heading is none
      and (is_right_amount(figure, start.text, dictionary)
        or is_right_date(figure, start.text, dictionary))
  }

  if unit_rules.stated_at(start, setting, dictionary) is some(unit) { return :figure(:unit, unit) }
  if date_at(start, dictionary) is some(date) { return :figure(:date, date) }
  if amount_at(start, trail, setting, edit clear_row_end, dictionary) is some(amount) {
    return :figure(:amount, amount)
  }

  numeral_end = after_numeral(start)
  if short_fiscal_year_at(start, numeral_end) is some(year) { return :figure(:date, year) }
  if wrapped_suffix_at(start, trail, dictionary) is some(suffix) { return :figure(:suffix, suffix) }
  :plain(numeral_end)
}

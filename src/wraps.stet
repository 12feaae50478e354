// Text that's copied from a PDF may break anywhere in an amount. A line isn't held back for the
// next one, so these look back from the start of a line, and only what's on it can be flagged.

import ./amount { suffix_at }
import ./characters { is_unit }
import ./cursor { Cursor, NeedMore }
import ./figure { Figure }
import ./stops { ends_by_stop, is_enclosed }
import ./tables { Dictionary }
import ./trail { Trail }

// Returns true if digits at `start` may be the rest of those that end the line before.
pub fn may_continue_digits(start: Cursor) -> Bool fails NeedMore {
  line_start = if start.previous_char() == ',' { start.previous() } else { start }
  line_end = before_line_break(line_start) else return false
  digits_end = if line_end.previous_char() == '.' { line_end.previous() } else { line_end }
  digits_end.previous_char().is_digit() and start.char().is_digit()
}

// Returns the flagged figure, if a suffix begins a line at `start`, and the line before ends as
// 1,234百万 or 12億3,456 does.
pub fn wrapped_suffix_at(start: Cursor, trail: Trail, dictionary: Dictionary) -> Figure?
    fails NeedMore {
  claim if is_enclosed(start) and dictionary.is_unstopped() {
    succeeds and if result is some(figure) { ends_by_stop(start, figure.end) }
  }

  claim if succeeds and result is some(figure) { figure.plain is none }

  // A unit that's in no numeral, such as the 京 of 東京, leaves no loose end.
  loose_end = try trail.loose_end
  last = (try before_line_break(start)).previous_char()
  if not (is_unit(last) or (last.is_digit() and loose_end == :unfinished)) { return none }

  suffix = try suffix_at(start, dictionary)
  Figure { ..Figure.flagged(start.at, suffix.end.at, :unclear_edge), spare_word: suffix.row }
}

// Returns the end of the line before, if a line begins at `start`.
fn before_line_break(start: Cursor) -> Cursor? {
  if start.previous_char() != '\n' { return none }
  feed = start.previous()
  if feed.previous_char() == '\r' { feed.previous() } else { feed }
}

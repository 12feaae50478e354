// A numeral runs on past a conjunction such as 及び. But a figure that begins with its currency or
// its era may be complete before that, so $5及び3万円 and R5.4.1及び3万円 are each two figures.

import ./amount { suffix_at }
import ./characters { is_unit }
import ./cursor { Cursor, NeedMore, bytes_between }
import ./date { western_date_at }
import ./number { is_unbroken }
import ./numeral { after_conjunction }
import ./stops { is_enclosed }
import ./tables { Dictionary }

// Returns where the first figure ends, if the numeral from `start` to `end` runs on into a second
// one that's complete, and that the first can't borrow from. `code` is the first one's currency.
pub fn first_end(start: Cursor, end: Cursor, code: Str?, dictionary: Dictionary) -> Cursor?
    fails NeedMore {
  claim if is_enclosed(end) and start.leads_to(end) and dictionary.is_unstopped() {
    succeeds and is_enclosed(result)
  }

  claim if succeeds and result is some(link) { start.leads_to(link) }

  (link, second) = try find_conjunction(start, end)
  may_borrow = if suffix_at(end.skip_spaces(), dictionary) is some(suffix) {
    code == suffix.currency.code and may_share_unit(link.previous_char(), end.previous_char())
  } else {
    _ = try western_date_at(second, dictionary)
    may_share_marker(start.text_to(link), second.text_to(end))
  }

  if may_borrow and link.previous_char() is not ('万' | '億' | '兆') { none } else { link }
}

// Returns where the first conjunction before `end` begins and ends.
fn find_conjunction(start: Cursor, end: Cursor) -> (Cursor, Cursor)? fails NeedMore {
  claim if is_enclosed(end) and start.leads_to(end) {
    succeeds and (if result is some((link, after)) { is_enclosed(link) and is_enclosed(after) })
  }

  claim if succeeds and result is some((link, _)) { start.leads_to(link) }

  var cursor = start
  while cursor.at < end.at {
    proof if start.leads_to(end) { bytes_between(cursor, end) }
    if after_conjunction(cursor) is some(after) { return (cursor, after) }
    cursor = cursor.next()
  }

  none
}

// The 3 of $3及び5億ドル may be 3億. These are the last characters of the two numbers.
fn may_share_unit(first: Char, second: Char) -> Bool { is_unit(second) and first != second }

// The 2023 of USD 2023及び2024年 may be a year, and the 4 of USD 4及び10月 a month.
fn may_share_marker(first: Str, second: Str) -> Bool {
  is_unbroken(first) and max(first.char_count(), 2) == max(second.char_count(), 2)
}

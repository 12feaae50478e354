// Finds where a numeral begins and ends, without working out its value.
//
// A numeral takes in whatever might belong to it, so 3〜5万 and 1,23万 are each one numeral. Then
// the whole of it is flagged, where a stricter rule would convert its last part alone.

import unicode
import ./characters {
  disputed_units, is_dash, is_everyday_unit, is_foreign_separator, is_numeral, is_unit,
  is_vague_mark, symbol_of,
}
import ./cursor { Cursor, NeedMore }
import ./sign { after_mark_in_range }
import ./stops { is_enclosed }

// Returns where the numeral that begins at `start` ends, or none if there's no numeral there.
pub fn after_numeral(start: Cursor) -> Cursor? fails NeedMore {
  claim if is_enclosed(start) { succeeds and is_enclosed(result) }
  claim if succeeds and result is some(end) { start.leads_to(end) and start.index() < end.index() }

  // Several readers ask this of each character, and most characters can be ruled out at once.
  char = start.char()
  if not (is_numeral(char) or is_vague_mark(char) or char == '.') { return none }

  if begins_numeral(start) or is_leading_point(start) {
    rest_of_numeral(start.next())
  } else {
    none
  }
}

// Returns where a numeral ends, given a place inside it that a NeedMore has named.
pub fn rest_of_numeral(inside: Cursor) -> Cursor fails NeedMore {
  claim if is_enclosed(inside) { succeeds and is_enclosed(result) }
  claim if succeeds { inside.leads_to(result) }

  var cursor = inside
  loop {
    next = after_piece(cursor) catch _ { fail NeedMore.rest_of_numeral(cursor.at) }
    cursor = next else return cursor
  }
}

// Returns the end of a mark or a word that links two numbers, with a space on either side.
pub fn after_link(start: Cursor) -> Cursor? fails NeedMore {
  claim if is_enclosed(start) { succeeds and is_enclosed(result) }
  claim if succeeds and result is some(end) { start.leads_to(end) }

  link = skip_space(start)
  end = if link.char() is '~' | '〜' | '∼' | '/' | '、' | '､' | '・' | '･' | '·' | '‧' | '∙' | '→'
        | '⇒'
      or is_dash(link.char()) {
    link.next()
  } else {
    try (link.after_any(link_words) else link.after_any(conjunctions))
  }

  // In 5 -100円, the dash is the second number's sign.
  if link.at > start.at and is_dash(link.char()) and end.char() != ' ' { return none }
  skip_space(end)
}

const link_words: List<Text> = [
  "から", "ないし", "乃至", "または", "又は", "分の", "か", "と", "や",
]

// These link words may also stand between two figures that are each complete.
const conjunctions: List<Text> = [
  "及び", "および", "並びに", "ならびに", "もしくは", "若しくは", "あるいは",
]

// Returns the end of a conjunction, with a space on either side.
pub fn after_conjunction(start: Cursor) -> Cursor? fails NeedMore {
  claim if is_enclosed(start) { succeeds and is_enclosed(result) }

  skip_space(try skip_space(start).after_any(conjunctions))
}

fn begins_numeral(cursor: Cursor) -> Bool fails NeedMore {
  char = cursor.char()
  match symbol_of(char) {
    some(:large_unit(_)) => is_everyday_unit(char)
    some(:circle) => false
    some(_) => true
    none => is_vague_mark(char) and is_unit(cursor.next().char())
  }
}

// The point of .5億 belongs to it, and that of No.5 or of a sentence's end doesn't.
fn is_leading_point(cursor: Cursor) -> Bool fails NeedMore {
  cursor.char() == '.'
    and not unicode.is_letter(cursor.previous_char())
    and cursor.next().char().is_digit()
}

// Steps over the numeral's next character, and any gap before it. Returns none at its end.
fn after_piece(cursor: Cursor) -> Cursor? fails NeedMore {
  claim if is_enclosed(cursor) { succeeds and is_enclosed(result) }
  claim if succeeds and result is some(end) { cursor.leads_to(end) }

  if is_numeral(cursor.char()) or begins_numeral(cursor) { return cursor.next() }
  if cursor.after_any(disputed_units) is some(end) { return end }

  rest = after_wrapped_line(cursor)
    else after_separator(cursor)
    else after_range_link(cursor)
    else after_inner_space(cursor)
  if rest is some(next) and begins_numeral(next) { next.next() } else { none }
}

// A line may have been wrapped inside a numeral, if it ends as 1, or 1億 does.
fn after_wrapped_line(cursor: Cursor) -> Cursor? fails NeedMore {
  claim if is_enclosed(cursor) { succeeds and is_enclosed(result) }

  if cursor.previous_char() is '万' | '億' | '兆' and cursor.char() != ',' {
    return cursor.after_line_break()
  }

  if cursor.char() != ',' { return none }
  next_line = try cursor.next().after_line_break()
  if ends_short_group(cursor) and begins_full_group(next_line) { next_line } else { none }
}

// A separator that's doubled, or a comma with a space after it, may be a typing slip.
fn after_separator(cursor: Cursor) -> Cursor? fails NeedMore {
  if is_foreign_separator(cursor.char()) and begins_full_group(cursor.next()) {
    return cursor.next()
  }

  if cursor.char() is not (',' | '.') { return none }
  next = cursor.next()
  if next.char() is ',' | '.' or (cursor.char() == ',' and splits_group(cursor, next)) {
    next.next()
  } else {
    next
  }
}

// The end of a range may have a sign or an "about" of its own, as in △3〜△5万円.
fn after_range_link(cursor: Cursor) -> Cursor? fails NeedMore {
  claim if is_enclosed(cursor) { succeeds and is_enclosed(result) }

  end = try after_link(cursor)
  if (after_mark_in_range(end) else end.after("約")) is some(rest) { skip_space(rest) } else { end }
}

// A space is inside a numeral if it's beside a unit, or if it may stand for a comma.
fn after_inner_space(cursor: Cursor) -> Cursor? fails NeedMore {
  if cursor.char() != ' ' { return none }
  before = cursor.previous_char()
  after = cursor.next().char()
  is_inside = (is_numeral(before) and is_unit(after)) or (is_unit(before) and is_numeral(after))
  if is_inside or splits_group(cursor, cursor) { cursor.next() } else { none }
}

// Returns true if `space` is a space where a comma would fit, given the digits that end at `end`.
fn splits_group(end: Cursor, space: Cursor) -> Bool fails NeedMore {
  ends_short_group(end) and space.char() == ' ' and begins_full_group(space.next())
}

// Returns true if `end` follows one to three digits.
fn ends_short_group(end: Cursor) -> Bool {
  var behind = end, digits = 0
  while digits < 4 and behind.previous_char().is_digit() {
    behind = behind.previous()
    digits += 1
  }

  1 <= digits <= 3
}

// Returns true if exactly three digits begin at `start`.
fn begins_full_group(start: Cursor) -> Bool fails NeedMore {
  claim if is_enclosed(start) { succeeds }

  var ahead = start, digits = 0
  while digits < 4 and ahead.char().is_digit() {
    invariant if is_enclosed(start) { is_enclosed(ahead) }

    ahead = ahead.next()
    digits += 1
  }

  digits == 3
}

fn skip_space(cursor: Cursor) -> Cursor fails NeedMore {
  if cursor.char() == ' ' { cursor.next() } else { cursor }
}

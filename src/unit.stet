// Reads a unit, which is a currency and perhaps a scale, as 円, 百万円 and 千US$ are.

import ./amount { prefix_at, suffix_at }
import ./characters { is_numeral, is_unit }
import ./cursor { Cursor, NeedMore }
import ./number { scales }
import ./stops { is_enclosed }
import ./tables { Dictionary }
import ./words { splits_latin_word }

// `scale` is a word such as 百万, or is empty. `code` is a currency's.
pub data Unit { scale: Text, code: Text }

pub fn Unit.has_scale(self) -> Bool { not @scale.is_empty() }

pub data UnitMatch { unit: Unit, end: Cursor }

// What has to come after a unit for it to be alone. A line's end is a `cell_end` too.
pub type Closer = round_bracket | cell_end | tab

// Returns true if only spaces come between the unit and `closer`.
pub fn UnitMatch.is_closed_by(self, closer: Closer) -> Bool fails NeedMore {
  edge = @end.skip_spaces()
  match closer {
    :round_bracket => edge.char() == ')'
    :cell_end => edge.is_at_cell_end()
    :tab => edge.char() == '\t'
  }
}

// Returns the unit that begins at `start`, which is a currency's suffix, perhaps after a scale.
pub fn unit_at(start: Cursor, dictionary: Dictionary) -> UnitMatch? fails NeedMore {
  claim if is_enclosed(start) and dictionary.is_unstopped() {
    succeeds and is_enclosed(result?.end)
  }

  claim if succeeds and result is some(found) { start.leads_to(found.end) }

  if scaled_unit_at(start, dictionary) is some(found) { return found }
  suffix = try suffix_at(start, dictionary)
  UnitMatch { unit: Unit { scale: "", code: suffix.currency.code }, end: suffix.end }
}

pub fn scaled_unit_at(start: Cursor, dictionary: Dictionary) -> UnitMatch? fails NeedMore {
  claim if is_enclosed(start) and dictionary.is_unstopped() {
    succeeds and is_enclosed(result?.end)
  }

  claim if succeeds and result is some(found) { start.leads_to(found.end) }

  (scale, scale_end) = try scale_at(start)
  suffix = try suffix_at(scale_end.skip_spaces(), dictionary)
  UnitMatch { unit: Unit { scale, code: suffix.currency.code }, end: suffix.end }
}

// Returns the unit that begins at `start`, if that's a prefix and a scale in either order, as
// US$百万 and 千US$ are. A heading with such a unit has no table.
pub fn prefixed_unit_at(start: Cursor, dictionary: Dictionary) -> UnitMatch? fails NeedMore {
  claim if is_enclosed(start) and dictionary.is_unstopped() {
    succeeds and is_enclosed(result?.end)
  }

  claim if succeeds and result is some(found) { start.leads_to(found.end) }

  if prefix_at(start, dictionary) is some(prefix) {
    (scale, end) = try scale_at(prefix.end.skip_spaces())
    return UnitMatch { unit: Unit { scale, code: prefix.currency.code }, end }
  }

  (scale, scale_end) = try scale_at(start)
  prefix = try prefix_at(scale_end.skip_spaces(), dictionary)
  if splits_latin_word(prefix.end) { return none }
  UnitMatch { unit: Unit { scale, code: prefix.currency.code }, end: prefix.end }
}

// Returns the prefix that begins at `start`, as a unit with no scale.
pub fn bare_prefix_at(start: Cursor, dictionary: Dictionary) -> UnitMatch? fails NeedMore {
  prefix = try prefix_at(start, dictionary)
  UnitMatch { unit: Unit { scale: "", code: prefix.currency.code }, end: prefix.end }
}

// Returns the scale that begins at `start` and its end, unless a numeral goes on, as in 千五百.
fn scale_at(start: Cursor) -> (Text, Cursor)? fails NeedMore {
  claim if is_enclosed(start) {
    succeeds and if result is some((_, end)) { is_enclosed(end) }
  }

  claim if succeeds and result is some((_, end)) { start.leads_to(end) }

  // Most text differs from every scale at once.
  if not is_unit(start.char()) { return none }

  for scale in scales {
    if start.after(scale) is some(end) and not is_numeral(end.char()) { return (scale, end) }
  }

  none
}

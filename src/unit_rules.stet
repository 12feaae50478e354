// Decides which text is a unit and not an amount. No other module gives the flag `unit_heading`.
//
// There are three rules, from the strongest to the weakest:
// 1. `stated_at` is asked before any date or amount is read, so it wins over their flags. A
//    heading's own unit is stated too, though it's read with the rest of its line.
// 2. `bare_scale` is one of an amount's doubts, and doubts.stet says which others come before it.
// 3. `in_place_of_amount` is asked only of what would be converted, so any other flag wins.

import ./amount { Parts }
import ./characters { is_hiragana }
import ./cursor { Cursor, NeedMore }
import ./figure { Figure }
import ./flag { Flag }
import ./number { accounting_scales, scales }
import ./stops { ends_by_stop, is_enclosed }
import ./tables { Dictionary }
import ./unit { Closer, UnitMatch, prefixed_unit_at, scaled_unit_at, unit_at }

// What comes before some text, apart from spaces. The columns say what has to come after a unit for
// it to be alone there, if it's written as 千万US$ is, or as 千万円 is.
//
// A line with no tab is no part of a table, so 千万US$ is passed by on one. But 千万円 would become
// an amount there, so it's flagged.
pub table Setting | prefixed_closer: Closer? | suffixed_closer: Closer? {
  prose           | none                     | none
  unit_colon      | none                     | none  // After 単位：, a unit needn't be alone.
  prose_bracket   | :round_bracket           | none
  table_bracket   | :round_bracket           | :round_bracket
  first_cell      | :tab                     | :cell_end
  later_cell      | :cell_end                | :cell_end
}

// Returns the flagged figure, if a unit with a scale begins at `start` after 単位 and a colon, or
// if one such as US$百万 is alone there.
pub fn stated_at(start: Cursor, setting: Setting, dictionary: Dictionary) -> Figure?
    fails NeedMore {
  claim if is_enclosed(start) and dictionary.is_unstopped() {
    succeeds and if result is some(figure) { ends_by_stop(start, figure.end) }
  }

  claim if succeeds and result is some(figure) { figure.plain is none and figure.heading is none }

  if setting == :unit_colon {
    unit = try (scaled_unit_at(start, dictionary) else prefixed_unit_at(start, dictionary))
    return stated(start, unit)
  }

  closer = try setting.prefixed_closer
  found = try prefixed_unit_at(start, dictionary)
  if found.is_closed_by(closer) { stated(start, found) } else { none }
}

// Returns the flagged figure for a stated unit. One with no scale has no numeral, so it needs none.
pub fn stated(start: Cursor, found: UnitMatch) -> Figure? {
  if found.unit.has_scale() { Figure.flagged(start.at, found.end.at, :unit_heading) } else { none }
}

// Tables give their scale as 千円 or 百万円. So those are only amounts in a sentence, where a
// particle or a word's ending stands beside them.
pub fn bare_scale(parts: Parts) -> Flag? fails NeedMore {
  is_unit = parts.sign is none
    and parts.prefix is none
    and accounting_scales.has(parts.numeral())
    and not is_hiragana(parts.start.previous_char())
    and not is_hiragana(parts.end().char())
  if is_unit { :unit_heading } else { none }
}

// Nobody writes an amount as US$百万. And if a lone 千万円 in a table became one, it would mark no
// cells when the output was pushed again.
pub fn in_place_of_amount(parts: Parts, setting: Setting, dictionary: Dictionary) -> Flag?
    fails NeedMore {
  claim if is_enclosed(parts.start) and dictionary.is_unstopped() { succeeds }

  is_unit = is_prefix_and_scale(parts) or is_lone_suffixed_unit(parts.start, setting, dictionary)
  if is_unit { :unit_heading } else { none }
}

fn is_prefix_and_scale(parts: Parts) -> Bool {
  parts.sign is none and parts.suffix is none and scales.has(parts.numeral())
}

fn is_lone_suffixed_unit(start: Cursor, setting: Setting, dictionary: Dictionary) -> Bool
    fails NeedMore {
  setting.suffixed_closer is some(closer)
    and unit_at(start, dictionary) is some(found)
    and found.is_closed_by(closer)
}

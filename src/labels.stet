// Finds the cells of a table which say that the numbers after or below them aren't in its unit.

import ./cursor { Cursor, NeedMore, read_whole }
import ./exemptions { is_exempt }
import ./tables { Dictionary }
import ./unit { Closer, Unit, bare_prefix_at, prefixed_unit_at, unit_at }

// Returns true if a whole cell has a label word, or names a unit that isn't its table's `unit`.
pub fn marks_other_unit(cell: Str, unit: Unit, dictionary: Dictionary) -> Bool {
  read_whole(cell, start => has_mark(start, unit, dictionary))
}

fn has_mark(start: Cursor, unit: Unit, dictionary: Dictionary) -> Bool fails NeedMore {
  if is_other_unit(start, :cell_end, unit, dictionary) { return true }

  var cursor = start
  while cursor.at < cursor.text.size {
    if is_label_word(cursor, dictionary)
        or (cursor.char() == '('
          and is_other_unit(cursor.next(), :round_bracket, unit, dictionary)) {
      return true
    }

    cursor = cursor.next()
  }

  false
}

// The % of 5.0% only says what that one number is, and the 比 of an exempt 日比谷 says nothing.
fn is_label_word(start: Cursor, dictionary: Dictionary) -> Bool fails NeedMore {
  end = (dictionary.label_words.longest_spaced_at(start) else return false).end
  if start.char() == '%' and end.at == start.next().at and start.previous_char().is_digit() {
    return false
  }

  not is_exempt(start, end, dictionary.exempt_words)
}

// Returns true if a unit or a prefix that differs from `unit` is alone between `edge` and `closer`.
fn is_other_unit(edge: Cursor, closer: Closer, unit: Unit, dictionary: Dictionary) -> Bool
    fails NeedMore {
  start = edge.skip_spaces()
  readings = [
    unit_at(start, dictionary),
    prefixed_unit_at(start, dictionary),
    bare_prefix_at(start, dictionary),
  ]

  readings.any(
    reading => reading is some(found) and found.unit != unit and found.is_closed_by(closer)
  )
}

// Finds the cells of a table which say that the numbers after or below them aren't in its unit.

import ./cursor { Cursor, NeedMore, read_whole }
import ./exemptions { is_exempt }
import ./heading { Unit, prefixed_unit_at, unit_at }
import ./tables { Dictionary }

// Returns true if a whole cell has a label word, or names a unit that isn't its table's `unit`.
pub fn marks_other_unit(cell: Str, unit: Unit, dictionary: Dictionary) -> Bool {
  read_whole(cell, start => has_mark(start, unit, dictionary))
}

fn has_mark(start: Cursor, unit: Unit, dictionary: Dictionary) -> Bool fails NeedMore {
  if is_other_unit(start, unit, is_in_brackets: false, dictionary) { return true }

  var cursor = start
  while cursor.at < cursor.text.size {
    if is_label_word(cursor, dictionary)
        or (cursor.char() == '('
          and is_other_unit(cursor.next(), unit, is_in_brackets: true, dictionary)) {
      return true
    }

    cursor = cursor.next()
  }

  false
}

// The % of 5.0% only says what that one number is, and the 比 of an exempt 日比谷 says nothing.
fn is_label_word(start: Cursor, dictionary: Dictionary) -> Bool fails NeedMore {
  end = (dictionary.label_words.longest_spaced_at(start) else return false).end
  if start.char() == '%' and end.at == start.next().at and start.previous_char().is_digit() {
    return false
  }

  not is_exempt(start, end, dictionary.exempt_words)
}

// Returns true if a unit or a prefix that differs from `unit` is alone in the cell or the brackets
// that open at `edge`.
fn is_other_unit(edge: Cursor, unit: Unit, is_in_brackets: Bool, dictionary: Dictionary) -> Bool
    fails NeedMore {
  start = edge.skip_spaces()
  (unit_at(start, dictionary) is some(found)
      and found.unit != unit
      and is_closed(found.end, is_in_brackets))
    or (prefixed_unit_at(start, dictionary) is some(prefixed)
      and prefixed.unit != unit
      and is_closed(prefixed.end, is_in_brackets))
    or (dictionary.prefixes.longest_at(start) is some(prefix)
      and Unit { scale: "", code: dictionary.currencies[prefix.row].code } != unit
      and is_closed(prefix.end, is_in_brackets))
}

// Returns true if only spaces come between `end` and a closing bracket, or else the cell's end.
pub fn is_closed(end: Cursor, is_in_brackets: Bool) -> Bool fails NeedMore {
  edge = end.skip_spaces()
  if is_in_brackets { edge.char() == ')' } else { edge.is_at_cell_end() }
}

// A stop is the end of a sentence or of a line. No reader passes one, so no text is held past one.
//
// Each reader claims that if it starts at or before a stop, it needs no more text, and it ends at
// or before one too. A new reader with a loop needs the same claim.

import ./cursor { Cursor }
import ./folded { index_at }

// A line isn't ended by a break that may have been wrapped into a numeral, as one after 1億 may.
pub spec fn is_stop(chars: [Char], index: Int) -> Bool {
  line_end = if chars.get(index - 1) == '\r' { index - 1 } else { index }
  chars.get(index) == '。'
    or (chars.get(index) == '\n'
      and chars.get(line_end - 1) is some(last)
      and last is not (',' | '万' | '億' | '兆'))
}

pub spec fn has_stop(chars: [Char]) -> Bool {
  any index in 0..chars.size { is_stop(chars, index) }
}

// Returns true if a word has no character that could be a stop.
pub spec fn is_unstopped(word: [Char]) -> Bool {
  every char in word { char is not ('。' | '\n') }
}

// Returns the index of the last stop, or -1 if there's none.
pub spec fn last_stop(chars: [Char]) -> Int {
  opaque

  claim -1 <= result < chars.size and (result == -1 or is_stop(chars, result))
  claim every index in result + 1..chars.size { not is_stop(chars, index) }

  var last = -1
  for index in 0..chars.size {
    invariant -1 <= last < index or (index == 0 and last == -1)
    invariant last == -1 or is_stop(chars, last)
    invariant every later in last + 1..index { not is_stop(chars, later) }

    if is_stop(chars, index) { last = index }
  }

  last
}

// Returns true if a stop has arrived at or after `cursor`, or there's no cursor.
pub spec fn is_enclosed(cursor: Cursor?) -> Bool {
  if cursor is some(place) { place.index() <= last_stop(place.chars()) } else { true }
}

// Returns true if a stop has arrived at or after the last character before the byte `end`.
pub spec fn is_enclosed_up_to(start: Cursor, end: Int) -> Bool {
  start.text.is_boundary(end) and index_at(start.text, end) <= last_stop(start.chars()) + 1
}

// Returns true if a stop has arrived after all that comes before the byte `end` of `start`'s text.
pub spec fn ends_by_stop(start: Cursor, end: Int) -> Bool {
  start.text.is_boundary(end) and index_at(start.text, end) <= last_stop(start.chars())
}

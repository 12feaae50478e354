// Keeps the caller's exempt words, such as 百円ショップ, from being rewritten.

import ./cursor { Cursor, NeedMore }
import ./figure { Figure }
import ./words { Words }

// Returns none if `figure`, which begins at `start`, lies within an exempt word. If it only shares
// some characters with one, either reading may be right, so it's flagged.
pub fn apply(figure: Figure, start: Cursor, exempt_words: Words) -> Figure? fails NeedMore {
  var cursor = start, overlaps = false
  for _ in 1..exempt_words.longest_size { cursor = cursor.previous() }

  while cursor.at < figure.end {
    if exempt_words.longest_at(cursor) is some(word) and word.end.at > figure.start {
      if cursor.at <= figure.start and word.end.at >= figure.end { return none }
      overlaps = true
    }

    cursor = cursor.next()
  }

  if overlaps {
    Figure.flagged(figure.start, figure.end, :overlaps_exempt_word)
  } else {
    figure
  }
}

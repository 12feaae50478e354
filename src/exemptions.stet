// Keeps the caller's exempt words, such as 百円ショップ, from being rewritten.

part proofs/exemptions

import ./cursor { Cursor, NeedMore, bytes_between }
import ./figure { Figure }
import ./folded { folded, folded_join, folded_slice, index_after, index_at }
import ./stops { is_enclosed_up_to }
import ./words { Words, may_be_at }

// Returns true if no exempt word has any of the bytes `from..to` of `text`. Unless the text is
// complete, that holds however it goes on.
pub spec fn is_clear_of(
  exempt_words: Words,
  text: [u8],
  from: Int,
  to: Int,
  is_complete: Bool,
) -> Bool {
  opaque

  every word: List<Char> {
    every index in max(index_at(text, from) - word.size + 1, 0)..index_at(text, to) {
      not (exempt_words.has(word) and may_be_at(word, folded(text), index, is_complete))
    }
  }
}

// Returns true if a rewrite of `figure` would leave each exempt word in `text` as it is.
pub spec fn spares(figure: Figure, exempt_words: Words, text: Str, is_complete: Bool) -> Bool {
  figure.outcome is :flagged(_)
    or not text.is_boundary(figure.end)
    or is_clear_of(exempt_words, text, figure.start, figure.end, is_complete)
}

// Returns none if `figure`, which begins at `start`, lies within an exempt word. If it only shares
// some characters with one, either reading may be right, so it's flagged.
pub fn apply(figure: Figure, start: Cursor, exempt_words: Words) -> Figure? fails NeedMore {
  require figure.start == start.at
  claim if is_enclosed_up_to(start, figure.end) and exempt_words.are_unstopped() { succeeds }
  claim if succeeds and result is some(kept) {
    (kept == figure or (kept.outcome is :flagged(_) and kept.heading is none))
      and spares(kept, exempt_words, start.text, start.is_complete)
  }

  match overlap_of(start, figure.end, exempt_words) {
    :clear => figure
    :partial => Figure.flagged(figure.start, figure.end, :overlaps_exempt_word)
    :whole => none
  }
}

// Returns true if the text from `start` to `end` lies within an exempt word.
pub fn is_exempt(start: Cursor, end: Cursor, exempt_words: Words) -> Bool fails NeedMore {
  overlap_of(start, end.at, exempt_words) == :whole
}

// How much of some text an exempt word has.
type Overlap = clear | partial | whole

// Returns the greatest overlap with the text from `start` to the byte `end`.
fn overlap_of(start: Cursor, end: Size, exempt_words: Words) -> Overlap fails NeedMore {
  claim if is_enclosed_up_to(start, end) and exempt_words.are_unstopped() { succeeds }
  claim if succeeds and result == :clear and start.text.is_boundary(end) {
    is_clear_of(exempt_words, start.text, start.at, end, start.is_complete)
  }

  var cursor = start.back(max(exempt_words.longest_size - 1, 0)), overlaps = false
  while cursor.at < end {
    invariant cursor.text == start.text and cursor.is_complete == start.is_complete
    invariant overlaps or has_none_before(exempt_words, start, cursor.index())

    proof if start.text.is_boundary(end) { bytes_between(cursor, Cursor { ..start, at: end }) }
    found = exempt_words.longest_at(cursor)
    proof if found is some(word) { bytes_between(start, word.end) }
    if found is some(word) and word.end.at > start.at {
      if cursor.at <= start.at and word.end.at >= end { return :whole }
      overlaps = true
    }

    cursor = cursor.next()
  }

  proof if not overlaps and start.text.is_boundary(end) {
    search_is_enough(exempt_words, start, cursor, end)
  }

  if overlaps { :partial } else { :clear }
}

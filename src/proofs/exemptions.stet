// Shows that the search around a figure finds each exempt word that could overlap it.

part of exemptions

// Returns true if no word that begins before the character `limit` runs on past `start`.
spec fn has_none_before(words: Words, start: Cursor, limit: Int) -> Bool {
  every word: List<Char> {
    every index in max(start.index() - word.size + 1, 0)..limit {
      not (words.has(word) and may_be_at(word, start.chars(), index, start.is_complete))
    }
  }
}

proof fn search_is_enough(words: Words, start: Cursor, end: Cursor, to: Int) {
  require end.text == start.text,
    to <= end.at,
    start.text.is_boundary(to),
    has_none_before(words, start, end.index())
  claim is_clear_of(words, start.text, start.at, to, start.is_complete)

  folded_slice(start.text, to, end.at)
}

// Text that's further back than the longest word makes no difference.
pub proof fn is_clear_after(
  earlier: [u8],
  words: Words,
  text: Str,
  from: Int,
  to: Int,
  is_complete: Bool,
) {
  require is_utf8(earlier), text.is_boundary(from), text.is_boundary(to)
  require earlier.is_empty() or index_at(text, from) >= words.longest_size
  require is_clear_of(words, text, from, to, is_complete)
  claim is_clear_of(
    words,
    earlier + text.bytes,
    earlier.size + from,
    earlier.size + to,
    is_complete,
  )

  whole = earlier + text.bytes
  shift = folded(earlier).size
  folded_join(earlier, text)
  index_after(earlier, text, from)
  index_after(earlier, text, to)
  prove every word: List<Char> {
    every index in max(index_at(text, from) + shift - word.size + 1, 0)
        ..index_at(text, to) + shift {
      if words.has(word) and may_be_at(word, folded(whole), index, is_complete) {
        index >= shift and may_be_at(word, folded(text), index - shift, is_complete)
      }
    }
  }
}

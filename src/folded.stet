// Lets claims speak of a text as the readers see it, which is as a list of folded characters.

import ./characters { fold }

// Returns the characters of some UTF-8, folded to half-width.
pub spec fn folded(text: [u8]) -> [Char] {
  decreases text.size

  if text.size == 0 or not utf8_whole(text, 0) { return [] }
  char = Char.of(u32(utf8_point(text, 0))) else never
  [fold(char)] + folded(text[utf8_width(text[0])..])
}

pub proof fn folded_join(first: [u8], second: [u8]) {
  require is_utf8(first)
  claim folded(first + second) == folded(first) + folded(second)

  if first.size > 0 {
    utf8_rest(first)
    width = utf8_width(first[0])
    folded_join(first[width..], second)
    prove (first + second)[width..] == first[width..] + second
    prove utf8_whole(first + second, 0) and utf8_point(first + second, 0) == utf8_point(first, 0)
  }
}

pub proof fn folded_chars(text: Str) {
  claim folded(text) == text.chars.remaining().map(char => fold(char))

  if text.size > 0 {
    utf8_rest(text)
    folded_chars(text[utf8_width(text[0])..])
  }
}

pub proof fn folded_size(text: Str) {
  claim folded(text).size == text.char_count()

  folded_chars(text)
}

// Lets claims speak of a text as the readers see it, which is as a list of folded characters.

import ./characters { fold }

// Returns the characters of some UTF-8, folded to half-width.
pub spec fn folded(text: [u8]) -> [Char] {
  decreases text.size
  claim result.size <= text.size

  if text.size == 0 or not utf8_whole(text, 0) { return [] }
  char = Char.of(u32(utf8_point(text, 0))) else never
  [fold(char)] + folded(text[utf8_width(text[0])..])
}

pub spec fn is_spaces(chars: [Char]) -> Bool {
  every char in chars { char == ' ' }
}

// Returns how many characters come before the byte `at`.
pub spec fn index_at(text: [u8], at: Int) -> Int {
  opaque

  folded(text[..at.clamp(0, text.size)]).size
}

pub proof fn folded_join(first: [u8], second: [u8]) {
  require is_utf8(first)
  claim folded(first + second) == folded(first) + folded(second)

  if first.size > 0 {
    utf8_rest(first)
    width = utf8_width(first[0])
    folded_join(first[width..], second)
  }
}

pub proof fn folded_chars(text: Str) {
  claim folded(text) == text.chars.remaining().map(char => fold(char))

  if text.size > 0 { folded_chars(text[utf8_width(text[0])..]) }
}

// A slice of the bytes is a slice of the characters.
pub proof fn folded_slice(text: Str, from: Int, to: Int) {
  require text.is_boundary(from), text.is_boundary(to), from <= to
  claim 0 <= index_at(text, from) <= index_at(text, to) <= folded(text).size
  claim folded(text.bytes[from..to]) == folded(text)[index_at(text, from)..index_at(text, to)]
  claim (from == to) == (index_at(text, from) == index_at(text, to))

  bytes = text.bytes
  utf8_part(bytes, from, to)
  folded_join(bytes[..from], bytes[from..to])
  folded_join(bytes[..to], bytes[to..])
}

pub proof fn index_bounds(text: Str, at: Int) {
  require text.is_boundary(at)
  claim 0 <= index_at(text, at) <= folded(text).size
  claim (at == 0) == (index_at(text, at) == 0)
  claim (at == text.size) == (index_at(text, at) == folded(text).size)

  folded_slice(text, at, text.size)
}

// Says where the character at the byte `at` is among the folded ones.
pub proof fn folded_char(text: Str, at: Int, char: Char) {
  require 0 <= at < text.size, utf8_whole(text, at), Int(char) == utf8_point(text, at)

  spec end = at + utf8_width(text[at])
  claim text.is_boundary(at) and text.is_boundary(end)
  claim 0 <= index_at(text, at) < folded(text).size
    and index_at(text, end) == index_at(text, at) + 1
  claim folded(text)[index_at(text, at)] == fold(char)

  folded_slice(text, at, end)
}

pub proof fn index_after(earlier: [u8], text: [u8], at: Int) {
  require is_utf8(earlier), 0 <= at <= text.size
  claim index_at(earlier + text, earlier.size + at) == folded(earlier).size + index_at(text, at)
}

pub proof fn folding_makes_no_tab(text: [u8]) {
  claim if folded(text).has('\t') { text.has('\t') }

  if text.size > 0 and utf8_whole(text, 0) { folding_makes_no_tab(text[utf8_width(text[0])..]) }
}

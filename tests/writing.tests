// Helpers that write text for the generated tests.

import random
import /src/samples { with_blanks }

pub table Blank | text: Str {
  space         | " "
  wide_space    | "\u{3000}"
  tab           | "\t"
  line_feed     | "\n"
  crlf          | "\r\n"
}

pub fn written_blanks(blanks: [Blank]) -> Text { blanks.map(blank => blank.text).join("") }

// Returns ASCII text as it is, or in full width.
pub fn in_width(text: Str, is_wide: Bool) -> Text {
  if not is_wide { return text }
  Text.from_chars(text.chars.map(char => Char.of(u32(Int(char) + 0xfee0)) else panic("ASCII")))
}

// Spaces part the `pieces`, so their own blanks are written as `with_blanks` takes them.
pub fn pick(edit rng: random.Rng, pieces: Str) -> Text {
  choices = pieces.words().list()
  with_blanks(choices[rng.below(choices.size)])
}

// A position in the text that has arrived so far.
//
// Every look ahead goes through `char`, which fails with NeedMore if that character hasn't arrived.
// So code that reads through a Cursor either gives the answer that it would give for the whole
// text, or gives none.

import ./characters { fold }
import ./folded { folded, folded_char, folded_slice, index_at, index_bounds, is_spaces }
import ./stops { is_enclosed, is_unstopped }

// What a reader was doing when it ran out of text. Blanks, a numeral, a cell or a row of amounts
// may be any length, so those say enough to carry on without reading them again.
pub type NeedMore =
  | character
  | rest_of_spaces(Size)
  | rest_of_blanks(Size)
  | rest_of_numeral(Size)
  | rest_of_cell(Size)
  | rest_of_row(Size, NeedMore)  // It has what the row's next number needs too.

// Returns true if it names no place after the byte `end`.
pub fn NeedMore.is_within(self, end: Size) -> Bool {
  match self {
    :character => true
    :rest_of_spaces(at) | :rest_of_blanks(at) | :rest_of_numeral(at) | :rest_of_cell(at) =>
      at <= end
    :rest_of_row(at, inner) => at <= end and inner.is_within(end)
  }
}

// `at` counts bytes, and `is_complete` is true if no more text will follow.
pub data Cursor { text: Str, at: Size, is_complete: Bool } where text.is_boundary(at)

// Returns what `reader` finds from the start of a text that has all arrived.
pub fn read_whole<T>(text: Str, reader: fn(Cursor) -> T fails NeedMore) -> T {
  reader(Cursor { text, at: 0, is_complete: true }) catch _ {
    panic("a complete text was cut short")
  }
}

// Returns all the characters of the text, folded.
pub spec fn Cursor.chars(self) -> [Char] { folded(@text) }

// Returns how many of them come before this position.
pub spec fn Cursor.index(self) -> Int {
  opaque

  claim 0 <= result <= @chars().size
      and (result == 0) == (@at == 0)
      and (result == @chars().size) == (@at == @text.size) by {
    index_bounds(@text, @at)
  }

  index_at(@text, @at)
}

// Returns true if `end` is here, or further on in the same text.
pub spec fn Cursor.leads_to(self, end: Cursor) -> Bool {
  end.text == @text and end.is_complete == @is_complete and @index() <= end.index()
}

pub spec fn Cursor.chars_to(self, end: Cursor) -> [Char] {
  if @leads_to(end) { @chars()[@index()..end.index()] } else { [] }
}

pub proof fn bytes_between(start: Cursor, end: Cursor) {
  require start.text == end.text
  claim (start.at < end.at) == (start.index() < end.index())
    and (start.at == end.at) == (start.index() == end.index())
  claim if start.leads_to(end) {
    folded(start.text.bytes[start.at..end.at]) == start.chars_to(end)
  }

  folded_slice(start.text, min(start.at, end.at), max(start.at, end.at))
}

// Returns the character here, folded to half-width. The end of the text reads as a line break.
pub fn Cursor.char(self) -> Char fails NeedMore {
  claim succeeds == (@index() < @chars().size or @is_complete)
  claim if succeeds { result == (@chars().get(@index()) else '\n') }

  if @text.bytes.decode_char(@at) is some((char, _)) {
    proof folded_char(@text, @at, char)
    return fold(char)
  }

  if @is_complete { '\n' } else { fail NeedMore.character }
}

// Returns the character before this one, folded. The start of the text reads as a line break.
pub fn Cursor.previous_char(self) -> Char {
  claim result == (@chars().get(@index() - 1) else '\n')

  var before = @text[..@at]
  last = before.next_back()
  proof if last is some(char) { folded_char(@text, before.size, char) }
  fold(last else '\n')
}

// Steps over the character here, which the caller has already seen.
pub fn Cursor.next(self) -> Cursor {
  claim @leads_to(result) and result.index() == @index() + 1

  var rest = @text[@at..]
  _char = rest.next_char() else panic("stepped over a character that isn't there")
  proof folded_char(@text, @at, _char)
  Cursor { ..self, at: @text.size - rest.size }
}

// Steps back a character, unless this is the start of the text.
pub fn Cursor.previous(self) -> Cursor {
  claim result.leads_to(self) and result.index() == max(@index() - 1, 0)

  var before = @text[..@at]
  _last = before.next_back()
  proof if _last is some(char) { folded_char(@text, before.size, char) }
  Cursor { ..self, at: before.size }
}

// Steps back `count` characters, or as many as there are.
pub fn Cursor.back(self, count: Size) -> Cursor {
  claim result.leads_to(self) and result.index() == max(@index() - count, 0)

  var cursor = self
  for _steps in 0..count { cursor = cursor.previous() }

  cursor
}

// Returns where `word` ends, if it's here. It has to be folded, and have no line break.
pub fn Cursor.after(self, word: Str) -> Cursor? fails NeedMore {
  claim if is_enclosed(self) and is_unstopped(word.chars.remaining()) {
    succeeds and is_enclosed(result)
  }

  claim if succeeds and result is some(end) {
    @leads_to(end) and @chars_to(end) == word.chars.remaining()
  }

  var cursor = self
  for char in word.chars {
    invariant @leads_to(cursor)
      and @chars_to(cursor) + _rest.chars.remaining() == word.chars.remaining()

    if cursor.char() != char { return none }
    cursor = cursor.next()
  }

  some(cursor)
}

// Does the same for a word in small letters, which may be written with any of them as capitals.
pub fn Cursor.after_in_any_case(self, word: Str) -> Cursor? fails NeedMore {
  claim if is_enclosed(self) and is_unstopped(word.chars.remaining()) {
    succeeds and is_enclosed(result)
  }

  claim if succeeds and result is some(end) { @leads_to(end) }

  var cursor = self
  for char in word.chars {
    invariant if is_enclosed(self) and is_unstopped(word.chars.remaining()) {
      is_enclosed(cursor) and is_unstopped(_rest.chars.remaining())
    }

    if cursor.char().lower_ascii() != char { return none }
    cursor = cursor.next()
  }

  some(cursor)
}

// Returns where the first of `words` that's here ends.
pub fn Cursor.after_any(self, words: [Text]) -> Cursor? fails NeedMore {
  claim if is_enclosed(self) and every word in words { is_unstopped(word.chars.remaining()) } {
    succeeds and is_enclosed(result)
  }

  claim if succeeds and result is some(end) { @leads_to(end) }

  // Most words differ at once, so that's tested without a call.
  here = @char()
  for word in words {
    if word.chars.first() == here and @after(word) is some(end) { return end }
  }

  none
}

// Returns the start of the next line, if a line ends here and the text doesn't.
pub fn Cursor.after_line_break(self) -> Cursor? fails NeedMore {
  feed = @after("\r") else self
  if feed.char() == '\n' and feed.at < @text.size { feed.next() } else { none }
}

// Returns true if a line break is here, or the text ends.
pub fn Cursor.is_at_line_end(self) -> Bool fails NeedMore {
  (@after("\r") else self).char() == '\n'
}

pub fn Cursor.is_at_cell_end(self) -> Bool fails NeedMore { @char() == '\t' or @is_at_line_end() }

// Steps over any spaces here.
pub fn Cursor.skip_spaces(self) -> Cursor fails NeedMore {
  claim if is_enclosed(self) { succeeds and is_enclosed(result) }
  claim if succeeds { @leads_to(result) and is_spaces(@chars_to(result)) }

  var cursor = self
  while (cursor.char() catch _ { fail NeedMore.rest_of_spaces(cursor.at) }) == ' ' {
    invariant if is_enclosed(self) { is_enclosed(cursor) }

    cursor = cursor.next()
  }

  cursor
}

// Steps over any spaces and tabs here.
pub fn Cursor.skip_blanks(self) -> Cursor fails NeedMore {
  claim if is_enclosed(self) { succeeds and is_enclosed(result) }
  claim if succeeds {
    @leads_to(result) and every char in @chars_to(result) { char is ' ' | '\t' }
  }

  var cursor = self
  while (cursor.char() catch _ { fail NeedMore.rest_of_blanks(cursor.at) }) is ' ' | '\t' {
    invariant if is_enclosed(self) { is_enclosed(cursor) }

    cursor = cursor.next()
  }

  cursor
}

// Returns the text from here up to `end`, as it was written.
pub fn Cursor.text_to(self, end: Cursor) -> Str {
  claim if @leads_to(end) { folded(result) == @chars_to(end) } by { bytes_between(self, end) }

  @text[@at..end.at]
}

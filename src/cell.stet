// Reads a table's number cell, which has an Arabic digit, and no letter, kanji, kana, % or
// currency. A sign doesn't count as a letter or kana, even if it's Δ, ー or マイナス. If it
// `may_have_prefix`, as it may under a scale, one prefix before its first digit doesn't count
// either.
//
// No sentence is held back, so a cell with a 。 before its first digit is read a sentence at a
// time. `may_go_on` says whether to try again after such a 。, and it asks the same reader.

import unicode
import ./amount { is_right_amount }
import ./cell_meaning { is_date_in_digits }
import ./characters { fold, is_kana, is_kanji }
import ./cursor { Cursor, NeedMore, bytes_between, read_whole }
import ./figure { Figure, Heading }
import ./folded { folded, folded_chars, folded_join }
import ./sign { after_any_mark }
import ./stops { ends_by_stop, is_enclosed, is_enclosed_up_to }
import ./tables { Dictionary }

// Returns the end of the cell whose text begins at `start`, less any spaces, if it's a number cell.
// No sentence is held back, so a cell is taken to end with its first 。.
pub fn after_number_cell(start: Cursor, may_have_prefix: Bool, dictionary: Dictionary) -> Cursor?
    fails NeedMore {
  claim if is_enclosed(start) and dictionary.is_unstopped() {
    succeeds and if result is some(end) { is_enclosed_up_to(start, end.at) }
  }

  claim if succeeds and result is some(end) { end.text == start.text }

  var end = rest_of_cell(start, dictionary)
  if not has_digit(start.text_to(end)) {
    if not may_have_prefix { return none }
    prefix = try dictionary.prefixes.longest_at(end)
    end = rest_of_cell(prefix.end, dictionary)
    if not has_digit(prefix.end.text_to(end)) { return none }
  }

  if end.char() == '。' { return end.next() }
  if not end.is_at_cell_end() { return none }

  while end.previous_char() == ' ' { end = end.previous() }
  end
}

fn has_digit(text: Str) -> Bool { text.chars.any(char => fold(char).is_digit()) }

// Returns true if a cell may still be a number cell after `lead`, which is folded, has no digit and
// ends in a 。. It's judged only when a sentence with wording ends, so a long run of 。 isn't read
// again for each one. So in a sentence with none, a currency such as $ never rules the cell out.
pub fn may_go_on(lead: Str, may_have_prefix: Bool, dictionary: Dictionary) -> Bool {
  if not has_wording(last_sentence(lead)) { return true }

  // The reader stops at a 。 and needs a digit, so it's asked about the cell as it would be with
  // spaces for its stops, and with a digit next.
  whole_cell = lead.replace("。", " ") + "0"
  read_whole(whole_cell, start => after_number_cell(start, may_have_prefix, dictionary) is not none)
}

// Returns what's between the 。 that ends `text` and the one before it.
fn last_sentence(text: Str) -> Str {
  sentences = text.trim_suffix("。")
  var rest = sentences
  while rest.next_back() is some(char) {
    if char == '。' { return sentences[rest.size + char.utf8_size()..] }
  }

  sentences
}

fn has_wording(text: Str) -> Bool {
  read_whole(text, start => {
    var cursor = start
    while cursor.at < text.size { cursor = after_symbol(cursor) else return true }
    false
  })
}

// Returns where the text before a number cell ends, if one begins between `start` and the byte
// `end`.
pub fn before_number_cell(
  start: Cursor,
  end: Size,
  may_have_prefix: Bool,
  dictionary: Dictionary,
) -> Cursor? fails NeedMore {
  claim if ends_by_stop(start, end) and dictionary.is_unstopped() {
    succeeds and is_enclosed(result)
  }

  claim if succeeds and result is some(found) { start.leads_to(found) }

  var cursor = start, text_end = start
  while cursor.at < end {
    invariant start.leads_to(text_end) and text_end.leads_to(cursor)

    proof if start.text.is_boundary(end) { bytes_between(cursor, Cursor { ..start, at: end }) }
    char = cursor.char()
    cursor = cursor.next()
    if char == '\t' and after_number_cell(cursor, may_have_prefix, dictionary) is not none {
      return text_end
    }

    if char is not (' ' | '\t') { text_end = cursor }
  }

  none
}

// Steps over all that a number cell may have, as far as a 。 or a currency.
pub fn rest_of_cell(inside: Cursor, dictionary: Dictionary) -> Cursor fails NeedMore {
  claim if is_enclosed(inside) and dictionary.is_unstopped() { succeeds and is_enclosed(result) }
  claim if succeeds { inside.leads_to(result) }

  var cursor = inside
  loop {
    next = after_cell_symbol(cursor, dictionary) catch _ { fail NeedMore.rest_of_cell(cursor.at) }
    cursor = next else return cursor
  }
}

// Steps over a symbol, unless it ends the cell or begins a currency.
fn after_cell_symbol(cursor: Cursor, dictionary: Dictionary) -> Cursor? fails NeedMore {
  if cursor.char() == '。' or cursor.is_at_cell_end() { return none }

  end = try after_symbol(cursor)
  if dictionary.currency_words.longest_at(cursor) is none { end } else { none }
}

// Steps over a character that isn't wording, or a sign that only looks like it, such as Δ or
// マイナス.
fn after_symbol(cursor: Cursor) -> Cursor? fails NeedMore {
  char = cursor.char()
  is_wording = char == '%' or unicode.is_letter(char) or is_kanji(char) or is_kana(char)
  if is_wording { after_any_mark(cursor) } else { cursor.next() }
}

// Returns the number cell from `start` to `end` as an amount in the unit of `heading`, or none if
// it isn't clearly one.
pub fn converted(start: Cursor, end: Cursor, heading: Heading, dictionary: Dictionary) -> Figure? {
  claim if result is some(figure) {
    is_right_amount(figure, start.text, dictionary) and figure.heading == heading
  }

  number = start.text_to(end)
  if may_be_date(number) { return none }
  proof folded_join(number, heading.unit)
  figure = try amount.whole_amount(number + heading.unit, dictionary)
  Figure { ..figure, start: start.at, end: end.at, heading }
}

// The text can't tell 2023, 2023.3 or 20230401 from an amount. A day needn't be in its month.
fn may_be_date(number: Str) -> Bool {
  claim result == is_date_in_digits(folded(number))

  chars = number.char_list().map(fold)
  proof folded_chars(number)
  if chars.size < 4 or not is_year(chars[..4]) { return false }

  match chars[4..] {
    [] | ['.', '1'..='9'] => true
    ['.', tens, ones] | [tens, ones] => is_month(tens, ones)
    [tens, ones, day_tens, day_ones] => is_month(tens, ones) and is_day(day_tens, day_ones)
    else => false
  }
}

fn is_year(chars: [Char]) -> Bool {
  chars is ['1', '9', '0'..='9', '0'..='9'] | ['2', '0' | '1', '0'..='9', '0'..='9']
}

fn is_month(tens: Char, ones: Char) -> Bool { (tens, ones) is ('0', '1'..='9') | ('1', '0'..='2') }

fn is_day(tens: Char, ones: Char) -> Bool {
  (tens, ones) is ('0', '1'..='9') | ('1' | '2', '0'..='9') | ('3', '0' | '1')
}

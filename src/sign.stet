// Reads the sign of a negative amount. Japanese accounts write it as a triangle.

import ./amount_meaning { is_minus }
import ./characters { ends_number, is_dash, is_katakana, is_latin, is_triangle }
import ./cursor { Cursor, NeedMore }
import ./folded { folding_makes_no_tab, is_spaces }
import ./stops { is_enclosed }

// A sign that isn't `is_clear` may or may not be a minus.
pub data Sign { end: Cursor, is_clear: Bool }

pub spec fn Sign.begins_at(self, start: Cursor) -> Bool {
  start.leads_to(@end) and if @is_clear { is_minus(start.chars_to(@end)) }
}

// Returns the sign that begins at `start`. `follows_amount` says that an amount ends there.
pub fn sign_at(start: Cursor, follows_amount: Bool) -> Sign? fails NeedMore {
  claim if is_enclosed(start) { succeeds and is_enclosed(result?.end) }
  claim if succeeds and result is some(sign) { sign.begins_at(start) }

  sign = try single_sign_at(start, follows_amount)
  if single_sign_at(sign.end, false) is some(second) { return Sign { ..second, is_clear: false } }

  rest = after_filler(sign.end) else return sign
  Sign { end: single_sign_at(rest, false)?.end else rest, is_clear: false }
}

const filler_words: List<Text> = ["約", "およそ", "おおよそ", "金"]

// The plain form has no place for the "about" in △約100万円, or the bracket in △(100万円).
fn after_filler(sign_end: Cursor) -> Cursor? fails NeedMore {
  claim if is_enclosed(sign_end) { succeeds and is_enclosed(result) }
  claim if succeeds and result is some(end) { sign_end.leads_to(end) }

  bracket_end = sign_end.after("(")
  end = try ((bracket_end else sign_end).after_any(filler_words) else bracket_end)
  end.skip_blanks()
}

// Returns true if `char` may be part of what stands between a sign and its amount.
pub fn may_follow_sign(char: Char) -> Bool {
  char is ' ' | '\t' | '(' or filler_words.any(word => word.chars.has(char))
}

// Straight after a number, a dash marks a range. So a minus can't be written there either.
pub fn is_after_number(start: Cursor, follows_amount: Bool) -> Bool {
  follows_amount or ends_number(start.previous_char())
}

fn single_sign_at(start: Cursor, follows_amount: Bool) -> Sign? fails NeedMore {
  claim if is_enclosed(start) { succeeds and is_enclosed(result?.end) }
  claim if succeeds and result is some(sign) { sign.begins_at(start) }

  char = start.char()
  if not (is_triangle(char) or is_dash(char) or char is 'マ' | 'ﾏ' | '±' | '∓') { return none }

  before = start.previous_char()
  follows_number = is_after_number(start, follows_amount)
  match char {
    '△' | '▲' => with_blanks(start.next(), is_clear: not follows_number)
    '−' => Sign {
      end: start.next().skip_spaces(),
      is_clear: not follows_number and not follows_plus(start),
    }
    // Where a triangle points down for a fall, one that points up may mean a rise. Δ may be any
    // change.
    _ if is_triangle(char) or char is '±' | '∓' => with_blanks(start.next(), is_clear: false)
    'ﾏ' => with_blanks(try start.after("ﾏｲﾅｽ"), is_clear: false)
    'マ' => {
      word_end = try start.after("マイナス")

      // After katakana, it's part of a word such as プラスマイナス.
      is_in_word = is_katakana(before) or follows_plus(start)
      with_blanks(word_end, is_clear: not follows_number and not is_in_word)
    }
    _ if follows_number => none
    // After a product's code or a date, a hyphen may only be a separator.
    '-' => Sign {
      end: start.next(),
      is_clear: not (is_latin(before) or before is '年' | '月' | '日' or follows_plus(start)),
    }
    'ー' | 'ｰ' if follows_katakana(start) => none  // It lengthens a vowel, as in コーヒー500円.
    else => Sign { end: start.next(), is_clear: false }
  }
}

// A kana's voicing mark may be a character of its own, which hiragana share.
fn follows_katakana(start: Cursor) -> Bool {
  kana_end = if start.previous_char() is '\u{3099}'..='゜' { start.previous() } else { start }
  is_katakana(kana_end.previous_char())
}

// A minus may be half of +/- or プラス・マイナス.
fn follows_plus(start: Cursor) -> Bool {
  if start.previous_char() is not ('/' | '・') { return start.previous_char() == '+' }
  start.previous().previous_char() == '+' or start.text[..start.previous().at].ends_with("プラス")
}

// Takes in the blanks after a sign. Before a tab, it may be a table's cell of its own.
fn with_blanks(sign_end: Cursor, is_clear: Bool) -> Sign fails NeedMore {
  claim if succeeds {
    sign_end.leads_to(result.end)
      and if result.is_clear { is_clear and is_spaces(sign_end.chars_to(result.end)) }
  }

  end = sign_end.skip_blanks()
  blanks = sign_end.text_to(end)
  proof folding_makes_no_tab(blanks)
  Sign { end, is_clear: is_clear and not blanks.has('\t') }
}

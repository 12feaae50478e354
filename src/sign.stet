// Reads the sign of a negative amount. Japanese accounts write it as a triangle.

import ./amount_meaning { is_minus }
import ./characters { ends_number, is_dash, is_kana, is_katakana, is_latin }
import ./cursor { Cursor, NeedMore }
import ./folded { folding_makes_no_tab, is_spaces }
import ./stops { is_enclosed }

// A sign that isn't `is_clear` may or may not be a minus.
pub data Sign { end: Cursor, is_clear: Bool }

pub spec fn Sign.begins_at(self, start: Cursor) -> Bool {
  start.leads_to(@end) and if @is_clear { is_minus(start.chars_to(@end)) }
}

// Returns the sign that begins at `start`. `follows_amount` says that an amount ends there.
pub fn sign_at(start: Cursor, follows_amount: Bool) -> Sign? fails NeedMore {
  claim if is_enclosed(start) { succeeds and is_enclosed(result?.end) }
  claim if succeeds and result is some(sign) { sign.begins_at(start) }

  sign = try single_sign_at(start, follows_amount)
  if single_sign_at(sign.end, false) is some(second) { return Sign { ..second, is_clear: false } }

  // The plain form has no place for the "about" in △約100万円.
  if sign.end.char() == '約' {
    rest = sign.end.next().skip_blanks()
    return Sign { end: single_sign_at(rest, false)?.end else rest, is_clear: false }
  }

  sign
}

// Straight after a number, a dash marks a range. So a minus can't be written there either.
pub fn is_after_number(start: Cursor, follows_amount: Bool) -> Bool {
  follows_amount or ends_number(start.previous_char())
}

fn single_sign_at(start: Cursor, follows_amount: Bool) -> Sign? fails NeedMore {
  claim if is_enclosed(start) { succeeds and is_enclosed(result?.end) }
  claim if succeeds and result is some(sign) { sign.begins_at(start) }

  char = start.char()
  if char is not ('△' | '▲' | '▽' | '▼' | 'マ') and not is_dash(char) { return none }

  before = start.previous_char()
  follows_number = is_after_number(start, follows_amount)
  match char {
    '△' | '▲' => with_blanks(start.next(), is_clear: not follows_number)
    '−' => Sign { end: start.next().skip_spaces(), is_clear: not follows_number }
    // Where a triangle points down for a fall, one that points up may mean a rise.
    '▽' | '▼' => with_blanks(start.next(), is_clear: false)
    'マ' => {
      word_end = try start.after("マイナス")

      // After katakana, it's part of a word such as プラスマイナス.
      with_blanks(word_end, is_clear: not follows_number and not is_katakana(before))
    }
    _ if follows_number => none
    // After a product's code or a date, a hyphen may only be a separator.
    '-' => Sign {
      end: start.next(),
      is_clear: not is_latin(before) and before is not ('+' | '年' | '月' | '日'),
    }
    'ー' | 'ｰ' if is_kana(before) => none  // It lengthens a vowel, as in コーヒー500円.
    else => Sign { end: start.next(), is_clear: false }
  }
}

// Takes in the blanks after a sign. Before a tab, it may be a table's cell of its own.
fn with_blanks(sign_end: Cursor, is_clear: Bool) -> Sign fails NeedMore {
  claim if succeeds {
    sign_end.leads_to(result.end)
      and if result.is_clear { is_clear and is_spaces(sign_end.chars_to(result.end)) }
  }

  end = sign_end.skip_blanks()
  blanks = sign_end.text_to(end)
  proof folding_makes_no_tab(blanks)
  Sign { end, is_clear: is_clear and not blanks.has('\t') }
}

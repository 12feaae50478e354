// Looks at what stands around an amount, for reasons not to trust it.

import unicode
import ./characters {
  is_everyday_unit, is_formal_numeral, is_kana, is_kanji, is_katakana, is_latin, is_unit,
}
import ./cursor { Cursor, NeedMore }
import ./number { scales }
import ./stops { is_enclosed }
import ./tables { Dictionary }

// Formal numerals end many words, so 北陸十万円 may be 北陸 and 十万円, or 北 and 陸十万円. But 金
// is the usual way to introduce one, as in 金参万円.
pub fn may_begin_in_word(numeral_start: Cursor) -> Bool fails NeedMore {
  before = numeral_start.previous_char()
  is_formal_numeral(numeral_start.char()) and is_kanji(before) and before != '金'
}

// HK$ isn't the table's $.
pub fn may_be_longer_prefix(prefix_start: Cursor) -> Bool { is_latin(prefix_start.previous_char()) }

// Returns the row of a currency's word that's alone in round brackets, after any spaces at `start`.
pub fn currency_in_brackets(start: Cursor, dictionary: Dictionary) -> Size? fails NeedMore {
  claim if is_enclosed(start) and dictionary.is_unstopped() { succeeds }

  inside = try start.skip_spaces().after("(")
  word = try dictionary.currency_words.longest_at(inside.skip_spaces())
  if word.end.skip_spaces().char() == ')' { word.row } else { none }
}

// A short number and a space may begin a heading, as in 1 円相場.
pub fn may_be_heading(numeral: Str, suffix_start: Cursor, suffix_end: Cursor) -> Bool
    fails NeedMore {
  suffix_start.previous_char() == ' '
    and numeral.chars.all(char => characters.fold(char) != ',' and not is_unit(char))
    and (is_kanji(suffix_end.char()) or is_katakana(suffix_end.char()))
}

const counters: List<Text> = [
  "%", "日", "週", "ヶ月", "ヵ月", "か月", "カ月", "ケ月", "箇月", "ｶ月", "ｹ月", "件", "社", "株",
  "名", "人", "個", "回",
]

// Without a suffix, nothing marks where an amount ends. It may have a unit that we don't know, as
// in $5M, or count something else, as in USD 3ヶ月物.
pub fn may_have_unknown_unit(numeral_end: Cursor) -> Bool fails NeedMore {
  claim if is_enclosed(numeral_end) { succeeds }

  if is_latin(numeral_end.char()) or numeral_end.after_any(counters) is not none { return true }

  next_word = numeral_end.skip_spaces()
  first = next_word.char()
  may_go_on =
    is_everyday_unit(first) or (is_everyday_unit(numeral_end.previous_char()) and first.is_digit())
  may_go_on or first is '年' | '月' or has_scale_after(numeral_end) or is_short_scale(next_word)
}

// An English scale may follow a suffix too, as in 5 USD M. After a Japanese word, a letter or two
// is far more often a name, as in 500万円 B社.
pub fn may_have_scale_after(suffix_end: Cursor) -> Bool fails NeedMore {
  claim if is_enclosed(suffix_end) { succeeds }

  last = suffix_end.previous_char()
  has_scale_after(suffix_end)
    or (is_short_scale(suffix_end.skip_spaces()) and not is_kanji(last) and not is_kana(last))
}

// A scale may be set off, as in $5-million or $5 (百万).
fn has_scale_after(end: Cursor) -> Bool fails NeedMore {
  claim if is_enclosed(end) { succeeds }

  next = end.skip_blanks()
  if next.after("(") is some(inside) {
    return is_scale_word(inside)
      or scales.any(unit => inside.after(unit) is some(rest) and rest.char() == ')')
  }

  is_scale_word(next.after("-") else next)
}

pub const scale_words: List<Text> = [
  "thousand", "million", "billion", "trillion", "lakh", "crore", "ミリオン", "ビリオン",
]

// These may begin a longer word, as in Millions or bnUSD. In capitals, mn and bn begin names too.
fn is_scale_word(start: Cursor) -> Bool fails NeedMore {
  claim if is_enclosed(start) { succeeds }

  scale_words.any(word => start.after_in_any_case(word) is not none)
    or start.after("mn") is not none
    or start.after("bn") is not none
}

pub const short_scales: List<Text> = [
  "k", "m", "mm", "mn", "mns", "mil", "b", "bn", "bns", "bil", "mln", "mio", "bln", "mrd", "tn",
  "trn",
]

// These have to be whole words, so that they aren't found in MT or B2B.
fn is_short_scale(start: Cursor) -> Bool fails NeedMore {
  claim if is_enclosed(start) { succeeds }

  short_scales.any(word => {
    next = (start.after_in_any_case(word) else return false).char()
    not next.is_digit() and unicode.script(next) != :latin
  })
}

// An amount with no suffix may take its last character from the next word, as in ¥5千葉. But 万,
// 億 and 兆 are usually units, so they're doubted only after a space, as in ¥5 万博.
pub fn may_end_in_word(numeral_end: Cursor) -> Bool fails NeedMore {
  match numeral_end.previous_char() {
    '0'..='9' => false
    '万' | '億' | '兆' =>
      numeral_end.previous().previous_char() == ' ' and is_kanji(numeral_end.char())
    '正' => true  // After an amount, this also means "exactly".
    else => is_kanji(numeral_end.char())
  }
}

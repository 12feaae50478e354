// Looks at what stands around an amount, for reasons not to trust it.
//
// An amount gets one flag. `footnote` and then `range_of_hundredths` are asked first, since they
// also decide where its figure ends. `strongest` ranks the other doubts, and all of them come
// before any fault in the numeral itself.

import unicode
import ./amount { Parts, Word, hundredths_after, suffix_at }
import ./characters {
  is_everyday_unit, is_formal_numeral, is_kana, is_kanji, is_katakana, is_latin, is_unit,
}
import ./cursor { Cursor, NeedMore }
import ./figure { Figure }
import ./flag { Flag }
import ./number { accounting_scales, scales }
import ./numeral { after_link, after_numeral }
import ./sign { mark_of }
import ./stops { ends_by_stop, is_enclosed }
import ./tables { Dictionary }
import ./trail { Trail }
import ./unit_rules
import ./wraps

// Returns the flagged figure, if `parts` may begin a footnote on a table's scale with its own
// number, as in ２　百万円未満は切り捨て. They've been read only as far as their numeral.
pub fn footnote(parts: Parts, dictionary: Dictionary) -> Figure? fails NeedMore {
  claim if is_enclosed(parts.numeral_start) and dictionary.is_unstopped() {
    succeeds and if result is some(figure) { ends_by_stop(parts.numeral_start, figure.end) }
  }

  claim if succeeds and result is some(figure) { figure.plain is none and figure.heading is none }

  start = parts.numeral_start
  if not start.char().is_digit() { return none }
  number_end = if start.next().char().is_digit() { start.next().next() } else { start.next() }
  if number_end.char() != ' ' { return none }

  scale_end = try number_end.skip_spaces().after_any(accounting_scales)
  end = (try suffix_at(scale_end.skip_spaces(), dictionary)).end
  is_note = end.after("未満") is not none
    or (end.after("単") is some(rest) and rest.skip_spaces().char() == '位')
  if is_note { Figure.flagged(parts.start.at, end.at, :unclear_edge) } else { none }
}

// Returns the flagged figure, if more hundredths are linked to those of `parts`. The 30銭 of
// 145円20銭〜30銭 would lose its meaning if the 20銭 became decimal places.
pub fn range_of_hundredths(parts: Parts, dictionary: Dictionary) -> Figure? fails NeedMore {
  claim if parts.is_enclosed() and dictionary.is_unstopped() {
    succeeds and if result is some(figure) { ends_by_stop(parts.end(), figure.end) }
  }

  claim if succeeds and result is some(figure) { figure.plain is none and figure.heading is none }

  link_end = try after_link(try parts.hundredths?.end)
  second = try hundredths_after(Word { ..try parts.suffix, end: link_end }, dictionary)
  Figure.flagged(parts.start.at, second.end.at, :range)
}

// Returns the flag of the first of these doubts that applies.
pub fn strongest(parts: Parts, trail: Trail, dictionary: Dictionary) -> Flag? fails NeedMore {
  claim if is_enclosed(parts.start) and parts.is_enclosed() and dictionary.is_unstopped() {
    succeeds
  }

  claim if succeeds and result is none and parts.sign is some(sign) { sign.is_clear }

  if is_beside_other_currency(parts, trail, dictionary) { return :two_currencies }
  if has_unclear_sign(parts, trail) { return :unclear_sign }
  if has_unclear_edge(parts) { return :unclear_edge }
  unit_rules.bare_scale(parts) else continuation(parts, trail)
}

// Yuan are written with ¥ too, as in CNY ¥1,000 and ¥1,000（CNY）.
fn is_beside_other_currency(parts: Parts, trail: Trail, dictionary: Dictionary) -> Bool
    fails NeedMore {
  claim if parts.is_enclosed() and dictionary.is_unstopped() { succeeds }

  code = parts.first_word().currency.code
  (parts.prefix is not none
      and trail.loose_word is some(word)
      and not dictionary.can_mean(word.row, code))
    or (currency_in_brackets(parts.end(), dictionary) is some(row)
      and not dictionary.can_mean(row, code))
}

// Returns the row of a currency's word that's alone in round brackets, after any spaces at `start`.
fn currency_in_brackets(start: Cursor, dictionary: Dictionary) -> Size? fails NeedMore {
  claim if is_enclosed(start) and dictionary.is_unstopped() { succeeds }

  inside = try start.skip_spaces().after("(")
  word = try dictionary.currency_words.longest_at(inside.skip_spaces())
  if word.end.skip_spaces().char() == ')' { word.row } else { none }
}

fn has_unclear_sign(parts: Parts, trail: Trail) -> Bool fails NeedMore {
  (parts.sign is some(sign) and (not sign.is_clear or trail.loose_end == :cell_sign))
    or (mark_of(parts.end().char()) is some(mark) and mark.may_trail)
}

fn has_unclear_edge(parts: Parts) -> Bool fails NeedMore {
  claim if parts.is_enclosed() { succeeds }

  has_unclear_start = match parts.prefix {
    some(prefix) => may_be_longer_prefix(prefix.start)
    none => may_begin_in_word(parts.numeral_start) or wraps.may_continue_digits(parts.numeral_start)
  }

  has_unclear_end = match parts.suffix {
    some(suffix) => may_be_section_title(parts.numeral(), suffix.start, suffix.end)
      or may_have_scale_after(parts.end())
    none => may_end_in_word(parts.numeral_end)
      or (not parts.is_before_prefix and may_have_unknown_unit(parts.numeral_end))
  }

  has_unclear_start or has_unclear_end or has_smaller_unit(parts)
}

// Returns a flag if the amount may be the rest of something earlier. One with a sign begins afresh.
fn continuation(parts: Parts, trail: Trail) -> Flag? {
  if parts.sign is not none { return none }
  trail.doubt(parts.numeral(), has_prefix: parts.prefix is not none)
}

// A unit that's smaller still may follow the hundredths, as in 1円23銭4厘.
fn has_smaller_unit(parts: Parts) -> Bool fails NeedMore {
  parts.hundredths is not none and after_numeral(parts.end()) is not none
}

// Formal numerals end many words, so 北陸十万円 may be 北陸 and 十万円, or 北 and 陸十万円. But 金
// is the usual way to introduce one, as in 金参万円.
fn may_begin_in_word(numeral_start: Cursor) -> Bool fails NeedMore {
  before = numeral_start.previous_char()
  is_formal_numeral(numeral_start.char()) and is_kanji(before) and before != '金'
}

// HK$ isn't the table's $.
fn may_be_longer_prefix(prefix_start: Cursor) -> Bool { is_latin(prefix_start.previous_char()) }

// A short number and a space may begin a section's title, as in 1 円相場.
fn may_be_section_title(numeral: Str, suffix_start: Cursor, suffix_end: Cursor) -> Bool
    fails NeedMore {
  suffix_start.previous_char() == ' '
    and numeral.chars.all(char => characters.fold(char) != ',' and not is_unit(char))
    and (is_kanji(suffix_end.char()) or is_katakana(suffix_end.char()))
}

const counters: List<Text> = [
  "%", "日", "週", "ヶ月", "ヵ月", "か月", "カ月", "ケ月", "箇月", "ｶ月", "ｹ月", "件", "社", "株",
  "名", "人", "個", "回",
]

// Without a suffix, nothing marks where an amount ends. It may have a unit that we don't know, as
// in $5M, or count something else, as in USD 3ヶ月物.
fn may_have_unknown_unit(numeral_end: Cursor) -> Bool fails NeedMore {
  claim if is_enclosed(numeral_end) { succeeds }

  if is_latin(numeral_end.char()) or numeral_end.after_any(counters) is not none { return true }

  next_word = numeral_end.skip_spaces()
  first = next_word.char()
  may_go_on =
    is_everyday_unit(first) or (is_everyday_unit(numeral_end.previous_char()) and first.is_digit())
  may_go_on or first is '年' | '月' or has_scale_after(numeral_end) or is_short_scale(next_word)
}

// An English scale may follow a suffix too, as in 5 USD M. After a Japanese word, a letter or two
// is far more often a name, as in 500万円 B社.
fn may_have_scale_after(suffix_end: Cursor) -> Bool fails NeedMore {
  claim if is_enclosed(suffix_end) { succeeds }

  last = suffix_end.previous_char()
  has_scale_after(suffix_end)
    or (is_short_scale(suffix_end.skip_spaces()) and not is_kanji(last) and not is_kana(last))
}

// A scale may be set off, as in $5-million or $5 (百万).
fn has_scale_after(end: Cursor) -> Bool fails NeedMore {
  claim if is_enclosed(end) { succeeds }

  next = end.skip_blanks()
  if next.after("(") is some(inside) {
    return is_scale_word(inside)
      or scales.any(unit => inside.after(unit) is some(rest) and rest.char() == ')')
  }

  is_scale_word(next.after("-") else next)
}

pub const scale_words: List<Text> = [
  "thousand", "million", "billion", "trillion", "lakh", "crore", "ミリオン", "ビリオン",
]

// These may begin a longer word, as in Millions or bnUSD. In capitals, mn and bn begin names too.
fn is_scale_word(start: Cursor) -> Bool fails NeedMore {
  claim if is_enclosed(start) { succeeds }

  scale_words.any(word => start.after_in_any_case(word) is not none)
    or start.after("mn") is not none
    or start.after("bn") is not none
}

pub const short_scales: List<Text> = [
  "k", "m", "mm", "mn", "mns", "mil", "b", "bn", "bns", "bil", "mln", "mio", "bln", "mrd", "tn",
  "trn",
]

// These have to be whole words, so that they aren't found in MT or B2B.
fn is_short_scale(start: Cursor) -> Bool fails NeedMore {
  claim if is_enclosed(start) { succeeds }

  short_scales.any(word => {
    next = (start.after_in_any_case(word) else return false).char()
    not next.is_digit() and unicode.script(next) != :latin
  })
}

// An amount with no suffix may take its last character from the next word, as in ¥5千葉. But 万,
// 億 and 兆 are usually units, so they're doubted only after a space, as in ¥5 万博.
fn may_end_in_word(numeral_end: Cursor) -> Bool fails NeedMore {
  match numeral_end.previous_char() {
    '0'..='9' => false
    '万' | '億' | '兆' =>
      numeral_end.previous().previous_char() == ' ' and is_kanji(numeral_end.char())
    '正' => true  // After an amount, this also means "exactly".
    else => is_kanji(numeral_end.char())
  }
}

// Says what each character means in a figure. All but `fold` take characters that are folded.

import unicode
import ./decimal { Digit }

pub type Symbol =
  | arabic(Digit)
  | kanji(Digit)
  | tens(Digit)      // 廿 is short for 二十.
  | small_unit(Int)  // These and the large units hold their power of ten.
  | large_unit(Int)
  | circle  // This may be a zero, or stand for a digit that's withheld.

// Returns the half-width form of a full-width letter, digit, sign or space.
pub fn fold(char: Char) -> Char {
  // The claims on numerals see them folded, so folding mustn't make or change a digit or a unit.
  claim if '０' <= char <= '９' {
    Int(result) - Int('0') == Int(char) - Int('０')
  } else {
    result == char or not (is_numeral(char) or is_numeral(result))
  }

  // Nor may it make a sign, a point or a date's marker out of anything but its full-width form.
  // And only a blank may become a space, since a figure's spaces are dropped.
  claim result == char
    or Int(result) == Int(char) - 0xfee0
    or (char, result) is ('￥', '¥') | ('￡', '£')
    or (result == ' ' and (char.is_space() or char is '\u{200b}' | '\u{2060}'))

  match char {
    '！'..='～' => Char(u8(Int(char) - Int('！') + Int('!')))
    '￥' => '¥'
    '￡' => '£'
    '\u{3000}' | '\u{a0}' | '\u{1680}' | '\u{202f}' | '\u{205f}' => ' '
    '\u{2000}'..='\u{200b}' | '\u{2060}' => ' '  // The last two of these have no width.
    else => char
  }
}

pub table symbol_of(char: Char) -> Symbol? {
  '0'..='9'                            => :arabic(Digit(Int(char)))
  '〇' or '零'                         => :kanji('0')
  '一' or '壱' or '壹' or '弌'         => :kanji('1')
  '二' or '弐' or '貳' or '貮' or '弍' => :kanji('2')
  '三' or '参' or '參'                 => :kanji('3')
  '四' or '肆'                         => :kanji('4')
  '五' or '伍'                         => :kanji('5')
  '六' or '陸'                         => :kanji('6')
  '七' or '漆'                         => :kanji('7')
  '八' or '捌'                         => :kanji('8')
  '九' or '玖'                         => :kanji('9')
  '廿'                                 => :tens('2')
  '卅'                                 => :tens('3')
  '十' or '拾'                         => :small_unit(1)
  '百' or '佰' or '陌'                 => :small_unit(2)
  '千' or '仟' or '阡'                 => :small_unit(3)
  '万' or '萬'                         => :large_unit(4)
  '億'                                 => :large_unit(8)
  '兆'                                 => :large_unit(12)
  '京'                                 => :large_unit(16)
  '垓'                                 => :large_unit(20)
  '秭' or '𥝱'                         => :large_unit(24)
  '穣'                                 => :large_unit(28)
  '溝'                                 => :large_unit(32)
  '澗'                                 => :large_unit(36)
  '正'                                 => :large_unit(40)
  '載'                                 => :large_unit(44)
  '極'                                 => :large_unit(48)
  '○' or '◯'                           => :circle
  else                                 => none
}

// The units above 極 have different values in different books.
pub const disputed_units: List<Text> = [
  "恒河沙", "阿僧祇", "那由他", "那由多", "不可思議", "無量大数",
]

pub fn is_numeral(char: Char) -> Bool { symbol_of(char) is not none }

pub fn is_kanji_digit(char: Char) -> Bool { symbol_of(char) is some(:kanji(_)) }

// These are the formal numerals that have other meanings too.
pub fn is_formal_numeral(char: Char) -> Bool {
  char is '参' | '肆' | '伍' | '陸' | '漆' | '捌' | '玖' | '拾'
}

pub fn is_unit(char: Char) -> Bool { symbol_of(char) is some(:small_unit(_) | :large_unit(_)) }

// The units above 兆 are far more often part of a word, such as 東京 or 修正.
pub fn is_everyday_unit(char: Char) -> Bool {
  symbol_of(char) is some(:small_unit(_) | :large_unit(4 | 8 | 12))
}

// Returns true if digits or a dash put straight after this would seem to carry a number on.
pub fn ends_number(char: Char) -> Bool { char.is_digit() or is_everyday_unit(char) }

// These say "some" or "and a bit" in place of a digit, as in 数百 and 百余万.
pub fn is_vague_mark(char: Char) -> Bool { char is '数' | '何' | '幾' | '余' }

pub fn is_latin(char: Char) -> Bool { char is 'a'..='z' | 'A'..='Z' }

// This includes the eras' names that are squeezed into one character.
pub fn is_kanji(char: Char) -> Bool { unicode.script(char) == :han or char is '㋿' | '㍻'..='㍾' }

pub fn is_hiragana(char: Char) -> Bool { char is 'ぁ'..='ゟ' }

pub fn is_katakana(char: Char) -> Bool { char is 'ァ'..='ヺ' | 'ー' | 'ｦ'..='ﾟ' }

pub fn is_kana(char: Char) -> Bool { is_hiragana(char) or is_katakana(char) }

// People also type the long vowel mark for a dash.
pub fn is_dash(char: Char) -> Bool { char is '-' | '−' | '‐'..='―' | '﹣' | '➖' | 'ー' | 'ｰ' }

// Other countries put these where a comma would be, as in 1'234.
pub fn is_foreign_separator(char: Char) -> Bool { char is '\'' | '’' | '‘' | '´' | '‚' | '_' }

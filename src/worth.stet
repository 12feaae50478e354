// Says what a numeral is worth, for claims to compare the code with. It shares no table with the
// code, and it multiplies and adds where the code lays out digits. Its characters are folded.

import ./decimal { digits_value, is_plain, ten_to }

// The number `units`, divided by ten to the power `places`.
pub spec data Worth { units: Int, places: Int }

pub spec fn Worth.equals(self, other: Worth) -> Bool {
  @units * ten_to(other.places) == other.units * ten_to(@places)
}

// Returns what a number in plain form is worth, such as 1234.50, or none if it isn't in that form.
pub spec fn plain_worth(text: [u8]) -> Worth? {
  places = if text.find_where(byte => byte == '.') is some(point) {
    text.size - point - 1
  } else {
    0
  }

  if is_plain(text, places) { Worth { units: digits_value(text), places } } else { none }
}

// Returns what a numeral is worth, or none if it has a character that can't be in a number.
pub spec fn numeral_worth(numeral: [Char]) -> Worth? {
  sum = tally(numeral)
  if sum.has_stray {
    none
  } else {
    Worth { units: sum.done + sum.pending(), places: sum.places }
  }
}

// Returns true if `text` is the plain form of exactly what `numeral` is worth.
pub spec fn is_value_of(text: [u8], numeral: [Char]) -> Bool {
  plain_worth(text) is some(plain) and numeral_worth(numeral) is some(worth) and plain.equals(worth)
}

pub spec fn is_worth(numeral: [Char], whole_number: Int) -> Bool {
  numeral_worth(numeral) is some(worth) and worth.equals(Worth { units: whole_number, places: 0 })
}

// The running sums of a numeral. Partway through 1億2千500万, `done` is 1億, `section` is 2千 and
// `digits` is 500. Each is divided by ten to the power `places`.
pub spec data Tally {
  done: Int = 0,
  section: Int = 0,
  digits: Int? = none,
  places: Int = 0,
  is_in_fraction: Bool = false,
  has_stray: Bool = false,
}

// Returns what the next large unit would multiply.
pub spec fn Tally.pending(self) -> Int { @section + (@digits else 0) }

pub spec fn tally(numeral: [Char]) -> Tally {
  last = numeral.last() else return Tally {}
  tally(numeral[..numeral.size - 1]).after(last)
}

pub spec fn Tally.after(self, char: Char) -> Tally {
  if digit_worth(char) is some(digit) { return @after_digit(digit) }

  one = ten_to(@places)
  closed = Tally { ..self, digits: none, is_in_fraction: false }
  if small_factor(char) is some(factor) {
    return Tally { ..closed, section: @section + (@digits else one) * factor }
  }

  if large_factor(char) is some(factor) {
    return Tally { ..closed, done: @done + @pending() * factor, section: 0 }
  }

  match char {
    '廿' => Tally { ..closed, section: @pending() + 20 * one }
    '卅' => Tally { ..closed, section: @pending() + 30 * one }
    '.' | '・' => Tally { ..self, is_in_fraction: true }
    ',' | ' ' => self
    else => Tally { ..self, has_stray: true }
  }
}

pub spec fn Tally.after_digit(self, digit: Int) -> Tally {
  shifted = (@digits else 0) * 10
  if not @is_in_fraction {
    return Tally { ..self, digits: shifted + digit * ten_to(@places) }
  }

  Tally {
    ..self,
    done: @done * 10,
    section: @section * 10,
    digits: shifted + digit,
    places: @places + 1,
  }
}

pub spec fn digit_worth(char: Char) -> Int? {
  match char {
    '0' | '〇' | '零' => 0
    '1' | '一' | '壱' | '壹' | '弌' => 1
    '2' | '二' | '弐' | '貳' | '貮' | '弍' => 2
    '3' | '三' | '参' | '參' => 3
    '4' | '四' | '肆' => 4
    '5' | '五' | '伍' => 5
    '6' | '六' | '陸' => 6
    '7' | '七' | '漆' => 7
    '8' | '八' | '捌' => 8
    '9' | '九' | '玖' => 9
    else => none
  }
}

pub spec fn small_factor(char: Char) -> Int? {
  match char {
    '十' | '拾' => 10
    '百' | '佰' | '陌' => 100
    '千' | '仟' | '阡' => 1000
    else => none
  }
}

// Each large unit is ten thousand of the one before it.
pub spec fn large_factor(char: Char) -> Int? {
  units: [Char] = ['万', '億', '兆', '京', '垓', '秭', '穣', '溝', '澗', '正', '載', '極']
  usual = match char {
    '萬' => '万'
    '𥝱' => '秭'
    else => char
  }

  ten_to(4 * (try units.find_where(unit => unit == usual) + 1))
}

pub proof fn plain_has_worth(text: [u8], places: Int) {
  require places >= 0, is_plain(text, places)
  claim plain_worth(text) == Worth { units: digits_value(text), places }

  prove if places > 0 { text[text.size - places - 1] == '.' }
}

// Says what a converted amount has to mean, for claims to compare the code with. Its characters
// are folded.

import ./figure { Amount, Heading }
import ./folded { folded, is_spaces }
import ./tables { Dictionary }
import ./worth { is_value_of, is_worth, plain_worth }

// An amount such as △ US$ 1万ドル 50 セント, cut into its pieces. All but `numeral` may be empty.
pub spec data Wording {
  sign: [Char],
  prefix: [Char],
  prefix_gap: [Char],  // The sign may be here, as in ¥△100.
  numeral: [Char],
  suffix_gap: [Char],
  suffix: [Char],
  hundredths_gap: [Char],
  hundredths: [Char],
  hundredths_word_gap: [Char],
  hundredths_word: [Char],
}

// Returns true if `original` is worth `amount`, and `replacement` says the same in plain form.
pub spec fn is_amount(
  original: [Char],
  replacement: [u8],
  amount: Amount,
  dictionary: Dictionary,
) -> Bool {
  opaque

  any wording: Wording {
    wording.chars() == original
      and wording.means(amount, dictionary)
      and replacement == wording.plain_form(amount, dictionary)
  }
}

// A table's cell is read as if its heading's unit were written after it.
pub spec fn with_unit(original: [Char], heading: Heading?) -> [Char] {
  if heading is some(found) { original + folded(found.unit) } else { original }
}

pub spec fn Wording.chars(self) -> [Char] {
  lead = @sign + @prefix + @prefix_gap
  hundredths = @hundredths_gap + @hundredths + @hundredths_word_gap + @hundredths_word
  lead + @numeral + @suffix_gap + @suffix + hundredths
}

pub spec fn Wording.means(self, amount: Amount, dictionary: Dictionary) -> Bool {
  @numeral.size > 0
    and is_spaces(@suffix_gap)
    and is_spaces(@hundredths_gap)
    and is_spaces(@hundredths_word_gap)
    and @has_currency(amount.currency, dictionary)
    and @has_sign(minus_of(amount).size > 0)
    and @has_value(digits_of(amount))
}

// There's a word for the currency on at least one side, and no word for any other.
pub spec fn Wording.has_currency(self, code: Str, dictionary: Dictionary) -> Bool {
  (@prefix.size > 0 or @suffix.size > 0)
    and (@prefix.size == 0 or (dictionary.prefix(@prefix) is some(before) and before.code == code))
    and (@suffix.size == 0 or (dictionary.suffix(@suffix) is some(after) and after.code == code))
    and (@hundredths.size + @hundredths_word.size == 0
      or dictionary.is_hundredths(@hundredths_word, code))
}

pub spec fn Wording.has_sign(self, is_negative: Bool) -> Bool {
  if not is_negative { return @sign.size == 0 and is_spaces(@prefix_gap) }
  if @sign.size > 0 { return is_minus(@sign) and is_spaces(@prefix_gap) }
  is_spaced_minus(@prefix_gap)
}

pub spec fn Wording.has_value(self, digits: [u8]) -> Bool {
  if @hundredths.size == 0 { return is_value_of(digits, @numeral) }
  plain_worth(digits) is some(plain)
    and plain.places == 2
    and is_worth(@numeral, plain.units / 100)
    and is_worth(@hundredths, plain.units % 100)
}

// The record's own value is what's written, with the table's spelling of each word.
pub spec fn Wording.plain_form(self, amount: Amount, dictionary: Dictionary) -> [u8] {
  before = if @prefix.size > 0 and dictionary.prefix(@prefix) is some(row) {
    row.word.bytes
  } else {
    []
  }

  after = if @suffix.size > 0 and dictionary.suffix(@suffix) is some(row) {
    row.word.bytes
  } else {
    []
  }

  minus_of(amount) + before + digits_of(amount) + after
}

pub spec fn minus_of(amount: Amount) -> [u8] {
  if amount.value.bytes.first() == '-' { ['-'] } else { [] }
}

pub spec fn digits_of(amount: Amount) -> [u8] { amount.value.bytes[minus_of(amount).size..] }

// Returns true if `chars` are one mark for a negative, and perhaps spaces.
pub spec fn is_minus(chars: [Char]) -> Bool {
  word: [Char] = ['マ', 'イ', 'ナ', 'ス']
  (chars.first() is some('△' | '▲' | '−' | '-') and is_spaces(chars[1..]))
    or (word.is_prefix_of(chars) and is_spaces(chars[word.size..]))
}

pub spec fn is_spaced_minus(chars: [Char]) -> Bool {
  any at in 0..chars.size { is_spaces(chars[..at]) and is_minus(chars[at..]) }
}

pub proof fn wording_is_amount(wording: Wording, amount: Amount, dictionary: Dictionary) {
  require wording.means(amount, dictionary)
  claim is_amount(wording.chars(), wording.plain_form(amount, dictionary), amount, dictionary)
}

// Works out the value of a numeral such as １億２，３４５万 or 二〇二三.

part proofs/number

import ./characters {
  disputed_units, fold, is_foreign_separator, is_kanji_digit, is_numeral, is_unit, is_vague_mark,
  symbol_of,
}
import ./decimal { Digit, Term, digits_value, scaled_sum, ten_to }
import ./flag { Flag }
import ./folded { folded }
import ./worth { Tally, Worth, is_value_of, is_worth, plain_worth, tally }

// A scale multiplies a number in Arabic digits. It follows them, or is in their table's heading.
pub const scales: List<Text> = ["千", "万", "百万", "千万", "億", "十億", "兆"]

// Accounts are usually stated in thousands, millions or billions.
pub const accounting_scales: List<Text> = ["千", "百万", "十億"]

// Returns the exact value of an amount's numeral, in plain form.
pub fn amount_value(numeral: Str) -> Text fails Flag {
  claim if succeeds {
    folded(numeral).size > 0 and is_value_of(result, folded(numeral))
  }

  chars = half_width_chars(numeral)
  if is_vague(chars) or disputed_units.any(unit => numeral.contains(unit)) {
    fail Flag.vague_number
  }

  if chars.has('\n') { fail Flag.unclear_edge }
  value = value_text(close_spaces(chars))

  // Digits that begin with a zero are a code, or the tail of some other number.
  if chars is ['0' | '零', second, ..]
      and not is_unit(second)
      and second is not ('.' | '・' | ' ') {
    fail Flag.malformed_number
  }

  value
}

// Returns the plain number `whole`, with the value of `numeral` as its two decimal places.
pub fn with_hundredths(whole: Str, numeral: Str) -> Text fails Flag {
  claim if succeeds and plain_worth(whole) is some(before) {
    plain_worth(result) is some(after)
      and after.places == 2
      and before == Worth { units: after.units / 100, places: 0 }
      and is_worth(folded(numeral), after.units % 100)
  }

  chars = half_width_chars(numeral)
  if is_vague(chars) and not is_zero_padded(chars) { fail Flag.vague_number }

  hundredths = value_text(chars)
  if whole.has('.') or hundredths.has('.') or hundredths.size > 2 { fail Flag.malformed_number }
  text = "{whole}.{hundredths.pad_start(2, '0')}"
  proof if plain_worth(whole) is not none { hundredths_add_up(whole, hundredths, text) }
  text
}

fn is_zero_padded(chars: [Char]) -> Bool { chars is ['〇', digit] and is_kanji_digit(digit) }

// Returns the value of a year, a month or a day, which may begin with a zero.
pub fn count_value(numeral: Str) -> Int fails Flag {
  claim if succeeds {
    folded(numeral).size > 0 and is_worth(folded(numeral), result)
  }

  if not is_unbroken(numeral) { fail Flag.range }
  text = value_text(half_width_chars(numeral))
  count = text.to_int() else fail Flag.no_such_date
  proof parses_as_worth(text, count)
  count
}

// Returns true if a numeral is just digits and units, with no separator, link or space.
pub fn is_unbroken(numeral: Str) -> Bool { numeral.chars.all(char => is_numeral(fold(char))) }

fn half_width_chars(numeral: Str) -> List<Char> {
  claim result == folded(numeral)

  numeral.chars.map(char => fold(char))
}

fn is_vague(chars: [Char]) -> Bool {
  is_blank_form = chars is ['〇', ..] and chars is not ['〇', '・' | '.', ..]
  is_blank_form
    or chars.any(char => is_vague_mark(char) or symbol_of(char) is some(:circle))
    or chars.split_where(char => not is_kanji_digit(char) and char != '・').any(is_guess)
}

// Two digits in counting order are a guess: 二三万 is "twenty or thirty thousand" as well as 23万.
fn is_guess(digits: [Char]) -> Bool {
  if digits is not ([_, _] | [_, '・', _]) { return false }
  some(:kanji(low)) = symbol_of(digits[0]) else return false
  some(:kanji(high)) = symbol_of(digits[digits.size - 1]) else return false
  low != '0' and high == low + 1
}

// Typesetters put a space wherever digits meet kanji, as in 1 億 2,000 万. Any other space may lie
// between two numbers, as it does in a table's row.
fn close_spaces(chars: [Char]) -> List<Char> fails Flag {
  claim if succeeds { tally(result) == tally(chars) } by { spaces_are_worthless(chars) }

  if not chars.has(' ') { return chars }
  if chars.any(char => not is_numeral(char) and char is not (' ' | ',' | '.')) { fail Flag.range }

  for index, word in chars.split_where(char => char == ' ') {
    is_expected = if index % 2 == 0 {
      word.all(char => char is '0'..='9' | ',' | '.')
    } else {
      scales.has(Text.from_chars(word))
    }

    if not is_expected { fail Flag.unclear_edge }
  }

  chars.filter(char => char != ' ')
}

fn value_text(chars: [Char]) -> Text fails Flag {
  claim if succeeds { chars.size > 0 and is_value_of(result, chars) }

  terms = read_terms(chars)
  text = decimal.sum_text(terms)
  proof sum_is_value(text, terms, chars)
  text
}

type Reader { chars: [Char], at: Size = 0, has_fraction: Bool = false }

// Splits a numeral into terms. 1億2千500万 has 1億, 2千万 and 500万.
fn read_terms(chars: [Char]) -> List<Term> fails Flag {
  claim if succeeds { not result.is_empty() and decimal.is_descending(result) }
  claim if succeeds { chars.size > 0 and adds_up_to(result, tally(chars)) }

  if chars.any(is_foreign_separator) { fail Flag.malformed_number }
  if joins_numbers(chars) { fail Flag.range }

  var reader = Reader { chars }, terms = List<Term>(), unit_above: Int? = none
  while reader.at < chars.size {
    invariant unit_above == 0 or is_between_sections(reader.sum())

    spec before = reader.sum()
    var section = reader.read_section()
    spec after = reader.sum()
    unit = reader.take_large_unit()
    if section.is_empty() or (unit_above is some(above) and unit >= above) {
      fail Flag.malformed_number
    }

    spec unscaled = section
    for edit term in section { term.exponent += unit }
    proof section_adds_up(terms, unscaled, section, unit, before.places, after.places)
    terms.append(section)
    unit_above = unit
  }

  if terms.is_empty() or not decimal.is_descending(terms) { fail Flag.malformed_number }
  terms
}

// A middle dot is a decimal point between kanji digits, and otherwise it separates a list's items.
fn joins_numbers(chars: [Char]) -> Bool {
  any at in 0..chars.size {
    if chars[at] == '・' {
      not (0 < at < chars.size - 1
        and is_kanji_digit(chars[at - 1])
        and is_kanji_digit(chars[at + 1]))
    } else {
      not is_numeral(chars[at]) and chars[at] is not (',' | '.')
    }
  }
}

fn Reader.symbol(self) -> characters.Symbol? {
  claim if result is some(symbol) { @at < @chars.size and stands_for(@chars[@at], symbol) }

  symbol_of(try @chars.get(@at))
}

// Returns the unit's power of ten, or 0 if there isn't one here.
fn Reader.take_large_unit(edit self) -> Int {
  proved require @is_sound()
  spec before = (old self).sum()
  claim @chars == old @chars and @is_sound() and result >= 0
  claim @sum()
    == if result == 0 {
      before
    } else {
      Tally {
        done: before.done + before.pending() * ten_to(result),
        places: before.places,
        has_stray: before.has_stray,
      }
    }

  some(:large_unit(exponent)) = @symbol() else return 0
  @at += 1
  exponent
}

// Reads the terms that one large unit multiplies, such as the 2千 and 500 of 2千500万.
fn Reader.read_section(edit self) -> List<Term> fails Flag {
  proved require @is_sound()
  spec before = (old self).sum()
  claim if succeeds { @chars == old @chars and @is_sound() }
  claim if succeeds and is_between_sections(before) { is_section(result, before, @sum()) }

  var terms = List<Term>()
  while @symbol() is some(:arabic(_) | :kanji(_) | :tens(_) | :small_unit(_)) {
    invariant if is_between_sections(before) {
      is_section(terms, before, @sum()) and @is_between_terms()
    }

    // Only the last term may have a fraction, since 1.5億3000万 counts some places twice.
    if @has_fraction { fail Flag.malformed_number }

    term = @read_term()
    proof if is_between_sections(before) { more_places(terms, 0, @sum().places) }
    terms.push(term)
  }

  terms
}

// Reads some digits, a small unit or both. 廿 is a whole term, so the 三 of 三廿 doesn't join it.
fn Reader.read_term(edit self) -> Term fails Flag {
  proved require @is_sound() and not @has_fraction
  proved require @symbol() is some(:arabic(_) | :kanji(_) | :tens(_) | :small_unit(_))
  claim if succeeds { @chars == old @chars and @is_sound() and @is_between_terms() }
  claim if succeeds and (old self).is_between_terms() { is_term(result, (old self).sum(), @sum()) }

  if @symbol() is some(:tens(digit)) {
    @at += 1
    return Term { digits: [digit], exponent: 1 }
  }

  var term = if @symbol() is some(:small_unit(_)) {
    Term { digits: ['1'], exponent: 0 }
  } else {
    @read_digits()
  }

  if @symbol() is some(:small_unit(exponent)) {
    term.exponent += exponent
    @at += 1
  }

  term
}

// Reads digits of one script, with any commas and fraction, such as 1,234.5 or 三・五.
fn Reader.read_digits(edit self) -> Term fails Flag {
  proved require @is_sound() and not @has_fraction and @symbol() is some(:arabic(_) | :kanji(_))
  spec before = (old self).sum()
  claim if succeeds {
    @chars == old @chars and @is_sound() and @symbol() is not some(:arabic(_) | :kanji(_))
  }

  claim if succeeds and before.digits is none {
    result.exponent <= 0
      and @sum() == with_digits(before, result.digits, -result.exponent, @has_fraction)
  }

  in_kanji = @symbol() is some(:kanji(_))
  var digits = List<Digit>(), places = 0
  first_group = @take_digits(in_kanji, edit digits)
  while @chars.get(@at) == ',' {
    invariant @chars == old @chars and @is_sound() and not @has_fraction and digits.size > 0
    invariant if before.digits is none { @sum() == with_digits(before, digits, 0, false) }

    @at += 1
    if first_group > 3 or @take_digits(in_kanji, edit digits) != 3 { fail Flag.malformed_number }
  }

  if @chars.get(@at) is some('.' | '・') {
    @at += 1
    @has_fraction = true
    places = @take_digits(in_kanji, edit digits)
    if places == 0 { fail Flag.malformed_number }
  }

  // The script has changed, so the 一 of 一100 is probably the end of a word such as 均一.
  if @symbol() is some(:arabic(_) | :kanji(_)) { fail Flag.unclear_edge }
  Term { digits, exponent: -places }
}

// Returns how many digits it added.
fn Reader.take_digits(edit self, in_kanji: Bool, edit digits: List<Digit>) -> Int {
  proved require @at <= @chars.size
  claim @chars == old @chars and @has_fraction == old @has_fraction
  claim result >= 0
    and @at == old @at + result
    and @at <= @chars.size
    and digits.size == old digits.size + result
  claim if in_kanji { @symbol() is not some(:kanji(_)) } else { @symbol() is not some(:arabic(_)) }
  claim has_taken((old self).sum(), old digits, @sum(), digits)

  start = @at
  loop {
    invariant start <= @at <= @chars.size and digits.size == old digits.size + @at - start
    invariant has_taken((old self).sum(), old digits, @sum(), digits)

    match @symbol() {
      some(:arabic(digit)) if not in_kanji => digits.push(digit)
      some(:kanji(digit)) if in_kanji => digits.push(digit)
      else => return @at - start
    }

    @at += 1
  }
}

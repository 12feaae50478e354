// Shows that the terms which a Reader finds keep pace with a numeral's Tally.

part of number

spec fn stands_for(char: Char, symbol: characters.Symbol) -> Bool {
  match symbol {
    :arabic(digit) | :kanji(digit) => worth.digit_worth(char) == Int(digit) - 48
    :tens(digit) => (char == '廿' and digit == '2') or (char == '卅' and digit == '3')
    :small_unit(exponent) => 1 <= exponent <= 3 and worth.small_factor(char) == ten_to(exponent)
    :large_unit(exponent) => exponent > 0
      and worth.digit_worth(char) is none
      and worth.small_factor(char) is none
      and worth.large_factor(char) == ten_to(exponent)
    :circle => true
  }
}

// Returns the tally of what has been read.
spec fn Reader.sum(self) -> Tally { tally(@chars[..min(@at, @chars.size)]) }

spec fn Reader.is_sound(self) -> Bool {
  @at <= @chars.size
    and @sum().places >= 0
    and (@has_fraction or (@sum().places == 0 and not @sum().is_in_fraction))
}

// Returns true if the next character can't add to the last term.
spec fn Reader.is_between_terms(self) -> Bool {
  @sum().digits is none or @symbol() is not some(:arabic(_) | :kanji(_) | :small_unit(_))
}

spec fn is_between_sections(sum: Tally) -> Bool { sum.section == 0 and sum.digits is none }

// Returns true if no term has a digit more than `places` after the point.
spec fn fits(terms: [Term], places: Int) -> Bool {
  every term in terms { term.exponent + places >= 0 }
}

spec fn adds_up_to(terms: [Term], sum: Tally) -> Bool {
  not sum.has_stray
    and sum.places >= 0
    and fits(terms, sum.places)
    and scaled_sum(terms, sum.places) == sum.done + sum.pending()
}

// Returns true if `after` has the large units that `before` has, perhaps to more places.
spec fn keeps_done(before: Tally, after: Tally) -> Bool {
  after.places >= before.places
    and after.done == before.done * ten_to(after.places - before.places)
    and after.has_stray == before.has_stray
}

spec fn is_section(terms: [Term], before: Tally, after: Tally) -> Bool {
  keeps_done(before, after)
    and fits(terms, after.places)
    and after.pending() == scaled_sum(terms, after.places)
}

spec fn is_term(term: Term, before: Tally, after: Tally) -> Bool {
  keeps_done(before, after)
    and term.exponent + after.places >= 0
    and after.pending()
      == before.pending() * ten_to(after.places)
        + digits_value(term.digits) * ten_to(term.exponent + after.places)
}

spec fn with_digits(sum: Tally, digits: [u8], places: Int, is_in_fraction: Bool) -> Tally {
  Tally {
    ..sum,
    done: sum.done * ten_to(places),
    section: sum.section * ten_to(places),
    digits: digits_value(digits),
    places,
    is_in_fraction,
  }
}

// Returns true if the tally has moved on by the digits that were added to `had`.
spec fn has_taken(before: Tally, had: [u8], after: Tally, digits: [u8]) -> Bool {
  added = digits.size - had.size
  places = if before.is_in_fraction { added } else { 0 }
  after.places == before.places + places
    and after.is_in_fraction == before.is_in_fraction
    and if before.places == 0 and (before.digits else 0) == digits_value(had) {
      if added == 0 {
        after == before and digits == had
      } else {
        after == with_digits(before, digits, places, before.is_in_fraction)
      }
    }
}

proof fn spaces_are_worthless(chars: [Char]) {
  claim tally(chars.filter(char => char != ' ')) == tally(chars)
}

proof fn more_places(terms: [Term], places: Int, added: Int) {
  require fits(terms, places), added >= 0
  claim scaled_sum(terms, places + added) == scaled_sum(terms, places) * ten_to(added)

  if terms.last() is some(last) {
    more_places(terms[..terms.size - 1], places, added)
    decimal.exponents_add(last.exponent + places, added)
  }
}

proof fn sum_of_joined(high: [Term], low: [Term], places: Int) {
  claim scaled_sum(high + low, places) == scaled_sum(high, places) + scaled_sum(low, places)
}

proof fn sum_of_raised(terms: [Term], raised: [Term], unit: Int, places: Int) {
  require raised.size == terms.size
  require every at, term in terms {
    raised[at].digits == term.digits and raised[at].exponent == term.exponent + unit
  }

  claim scaled_sum(raised, places) == scaled_sum(terms, places + unit)

  if terms.size > 0 {
    sum_of_raised(terms[..terms.size - 1], raised[..terms.size - 1], unit, places)
  }
}

proof fn section_adds_up(
  terms: [Term],
  section: [Term],
  raised: [Term],
  unit: Int,
  had_places: Int,
  places: Int,
) {
  require unit >= 0,
    had_places <= places,
    fits(terms, had_places),
    fits(section, places),
    raised.size == section.size
  require every at, term in section {
    raised[at].digits == term.digits and raised[at].exponent == term.exponent + unit
  }

  claim fits(terms + raised, places)
  claim scaled_sum(terms + raised, places)
    == scaled_sum(terms, had_places) * ten_to(places - had_places)
      + scaled_sum(section, places) * ten_to(unit)

  sum_of_joined(terms, raised, places)
  sum_of_raised(section, raised, unit, places)
  more_places(section, places, unit)
  more_places(terms, had_places, places - had_places)
}

proof fn sum_is_value(text: [u8], terms: [Term], chars: [Char]) {
  require terms.size > 0, adds_up_to(terms, tally(chars))

  spec places = max(0, -terms[terms.size - 1].exponent)

  require decimal.is_plain(text, places),
    fits(terms, places),
    digits_value(text) == scaled_sum(terms, places)

  claim is_value_of(text, chars)

  more_places(terms, places, tally(chars).places)
  more_places(terms, tally(chars).places, places)
  worth.plain_has_worth(text, places)
}

proof fn hundredths_add_up(whole: [u8], hundredths: [u8], text: [u8]) {
  require plain_worth(whole) is not none, not whole.has('.')
  require plain_worth(hundredths) is not none, not hundredths.has('.'), hundredths.size <= 2
  require text == whole + ['.'] + hundredths.pad_start(2, '0')
  claim 0 <= digits_value(hundredths) < 100 and digits_value(whole) >= 0
  claim plain_worth(text)
    == Worth { units: digits_value(whole) * 100 + digits_value(hundredths), places: 2 }

  places = hundredths.pad_start(2, '0')
  prove decimal.is_plain(whole, 0) and decimal.is_plain(hundredths, 0)
  prove hundredths.char_count() == hundredths.size
  prove digits_value(places) == digits_value(hundredths)

  value_of_whole(whole)
  worth.plain_has_worth(text, 2)
}

proof fn parses_as_worth(text: [u8], count: Int) {
  require plain_worth(text) is not none, parsed_int(text) == count
  claim plain_worth(text) == Worth { units: count, places: 0 }

  value_of_whole(text)
}

proof fn value_of_whole(digits: [u8]) {
  require every digit in digits { '0' <= digit <= '9' }
  claim digits_value(digits) == value_of_digits(digits, 10)
}

// Shows that an amount's Parts are a Wording of its text.

part of amount

pub spec fn Word.is_prefix(self, dictionary: Dictionary) -> Bool {
  @start.leads_to(@end)
    and @start.index() < @end.index()
    and dictionary.prefix(@start.chars_to(@end)) == @currency
}

pub spec fn Word.is_suffix(self, dictionary: Dictionary) -> Bool {
  @start.leads_to(@end)
    and @start.index() < @end.index()
    and dictionary.suffix(@start.chars_to(@end)) == @currency
}

spec fn are_spaced(end: Cursor, next: Cursor) -> Bool {
  end.leads_to(next) and is_spaces(end.chars_to(next))
}

spec fn Hundredths.follows(self, suffix: Word, dictionary: Dictionary) -> Bool {
  are_spaced(suffix.end, @numeral_start)
    and @numeral_start.leads_to(@numeral_end)
    and @numeral_start.index() < @numeral_end.index()
    and are_spaced(@numeral_end, @word_start)
    and @word_start.leads_to(@end)
    and dictionary.is_hundredths(@word_start.chars_to(@end), suffix.currency.code)
}

spec fn Parts.prefix_start(self) -> Cursor { @prefix?.start else @numeral_start }
spec fn Parts.prefix_end(self) -> Cursor { @prefix?.end else @numeral_start }

// Returns true if the parts up to the numeral's end are what they say.
spec fn Parts.has_lead(self, dictionary: Dictionary) -> Bool {
  outer = @start.chars_to(@prefix_start())
  inner = @prefix_end().chars_to(@numeral_start)
  has_sign = match @sign {
    none => outer.size == 0 and is_spaces(inner)
    some(sign) => not sign.is_clear
      or (is_minus(outer) and is_spaces(inner))
      or (outer.size == 0 and is_spaced_minus(inner))
  }

  @start.leads_to(@prefix_start())
    and @prefix_end().leads_to(@numeral_start)
    and @numeral_start.leads_to(@numeral_end)
    and has_sign
    and if @prefix is some(word) { word.is_prefix(dictionary) }
}

// Returns true if nothing after the numeral has been read yet.
spec fn Parts.is_begun(self, dictionary: Dictionary) -> Bool {
  @has_lead(dictionary) and @suffix is none and @hundredths is none
}

spec fn Parts.has_tail(self, dictionary: Dictionary) -> Bool {
  suffix = @suffix else return @hundredths is none
  are_spaced(@numeral_end, suffix.start)
    and suffix.is_suffix(dictionary)
    and if @hundredths is some(hundredths) { hundredths.follows(suffix, dictionary) }
}

spec fn Parts.wording(self) -> Wording {
  suffix_start = @suffix?.start else @numeral_end
  suffix_end = @suffix?.end else @numeral_end
  hundredths = @hundredths else Hundredths {
    numeral_start: suffix_end,
    numeral_end: suffix_end,
    word_start: suffix_end,
    end: suffix_end,
  }

  Wording {
    sign: @start.chars_to(@prefix_start()),
    prefix: @prefix_start().chars_to(@prefix_end()),
    prefix_gap: @prefix_end().chars_to(@numeral_start),
    numeral: @numeral_start.chars_to(@numeral_end),
    suffix_gap: @numeral_end.chars_to(suffix_start),
    suffix: suffix_start.chars_to(suffix_end),
    hundredths_gap: suffix_end.chars_to(hundredths.numeral_start),
    hundredths: hundredths.numeral_start.chars_to(hundredths.numeral_end),
    hundredths_word_gap: hundredths.numeral_end.chars_to(hundredths.word_start),
    hundredths_word: hundredths.word_start.chars_to(hundredths.end),
  }
}

spec fn Parts.is_converted_to(self, figure: Figure) -> Bool {
  :amount(amount) = figure.outcome else return false
  plain = figure.plain else return false
  minus = amount_meaning.minus_of(amount)
  digits = amount_meaning.digits_of(amount)
  has_numerals = @numeral_start.leads_to(@numeral_end)
    and if @hundredths is some(hundredths) {
      hundredths.numeral_start.leads_to(hundredths.numeral_end)
        and hundredths.numeral_start.index() < hundredths.numeral_end.index()
    }

  figure.start == @start.at
    and figure.end == @end().at
    and figure.heading is none
    and (@prefix is not none or @suffix is not none)
    and (if @prefix is some(word) { word.currency.code == amount.currency })
    and (if @suffix is some(word) { word.currency.code == amount.currency })
    and (minus.size > 0) == (@sign is not none)
    and plain.bytes == minus + spelled(@prefix) + digits + spelled(@suffix)
    and if has_numerals { @wording().numeral.size > 0 and @wording().has_value(digits) }
}

spec fn spelled(word: Word?) -> [u8] {
  if word is some(found) { found.currency.word.bytes } else { [] }
}

proof fn parts_are_amount(parts: Parts, figure: Figure, dictionary: Dictionary) {
  require parts.has_lead(dictionary), parts.has_tail(dictionary), parts.is_converted_to(figure)
  require if parts.sign is some(sign) { sign.is_clear }
  claim is_right_amount(figure, parts.start.text, dictionary)

  wording = parts.wording()
  prove parts.start.leads_to(parts.end())
  bytes_between(parts.start, parts.end())
  prove wording.chars() == parts.start.chars_to(parts.end())
  if figure.outcome is :amount(amount) and figure.plain is some(plain) {
    prove wording.has_currency(amount.currency, dictionary)
    prove wording.means(amount, dictionary)
    prove wording.plain_form(amount, dictionary) == plain.bytes
    amount_meaning.wording_is_amount(wording, amount, dictionary)
  }
}

// Returns true if a stop has arrived after all of the parts.
pub spec fn Parts.is_enclosed(self) -> Bool {
  @numeral_start.leads_to(@numeral_end)
    and is_enclosed(@numeral_end)
    and is_enclosed(@prefix?.end)
    and is_enclosed(@suffix?.end)
    and is_enclosed(@hundredths?.end)
}

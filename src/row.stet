// A word such as USD may stand on either side of its number. Between two numbers it could belong to
// either, so only the ends of their row can tell: USD 1 USD 2, or 1 USD 2 USD.

part of amount

// A row that isn't `is_clear` can be read in two ways.
type Row { end: Size, is_clear: Bool, spare_word: Size? }

// Returns the row that begins with `first`.
fn read_row(first: Parts, dictionary: Dictionary) -> Row fails NeedMore {
  claim if first.is_enclosed() and first.is_begun(dictionary) and dictionary.is_unstopped() {
    succeeds and ends_by_stop(first.start, result.end)
  }

  (last, has_signed_word) = last_in_row(first, dictionary)
  var ending = if first.prefix is none {
    last.with_suffix(dictionary)
  } else {
    last.with_ending(dictionary)
  }

  if ending.suffix is none and last.prefix is some(word) {
    ending.hundredths = hundredths_after(word, dictionary)  // As in 1 USD 50セント.
  }

  ends_in_currency = ending.suffix is not none or ending.hundredths is not none
  is_clear = match first.prefix {
    some(_) => not ends_in_currency
    // A word can't belong to the number before it across a sign, as in 1 △USD 2 USD.
    none => ends_in_currency and not has_signed_word
  }

  // The last numeral may run on into a date, as in 1,500、2023年4月, which mustn't lose its year.
  end = date_at(last.numeral_start, dictionary)?.end else ending.end().at
  Row { end, is_clear, spare_word: ending.spare_word() }
}

// Returns a row's last number, and whether any word after `first` has a sign before it.
fn last_in_row(first: Parts, dictionary: Dictionary) -> (Parts, Bool) fails NeedMore {
  claim if succeeds and first.is_begun(dictionary) {
    result.0.is_begun(dictionary) and result.0.start.text == first.start.text
  }

  claim if first.is_enclosed() and dictionary.is_unstopped() { succeeds and result.0.is_enclosed() }

  var last = first, has_signed_word = false
  while next_in_row(last.numeral_end, dictionary) is some(next) {
    invariant if first.is_begun(dictionary) {
      last.is_begun(dictionary) and last.start.text == first.start.text
    }

    invariant if first.is_enclosed() and dictionary.is_unstopped() { last.is_enclosed() }

    if next.prefix is some(word) and word.start.at > next.start.at { has_signed_word = true }
    last = next
  }

  (last, has_signed_word)
}

// Returns where a row's last number ends, given a place inside it that a NeedMore has named.
pub fn rest_of_row(inside: Cursor, dictionary: Dictionary) -> Cursor fails NeedMore {
  claim if is_enclosed(inside) and dictionary.is_unstopped() { succeeds }

  var cursor = inside
  while next_in_row(cursor, dictionary) is some(next) {
    invariant if is_enclosed(inside) and dictionary.is_unstopped() { is_enclosed(cursor) }

    cursor = next.numeral_end
  }

  cursor
}

// Returns the number that's joined to the one that ends at `numeral_end`, with the word between
// them as its prefix.
fn next_in_row(numeral_end: Cursor, dictionary: Dictionary) -> Parts? fails NeedMore {
  find_next(numeral_end, dictionary) catch need { fail NeedMore.rest_of_row(numeral_end.at, need) }
}

fn find_next(numeral_end: Cursor, dictionary: Dictionary) -> Parts? fails NeedMore {
  claim if succeeds and result is some(next) {
    numeral_end.leads_to(next.start) and next.is_begun(dictionary)
  }

  claim if is_enclosed(numeral_end) and dictionary.is_unstopped() {
    succeeds and (if result is some(next) { next.is_enclosed() })
  }

  start = numeral_end.skip_spaces()
  preceding: Preceding = if start.at == numeral_end.at { :money } else { :nothing }
  word_start = sign_at(start, preceding)?.end else start
  if start.text_to(word_start).has('\t') { return none }  // A tab begins another cell.

  prefix = try prefix_at(word_start, dictionary)
  suffix = try suffix_at(word_start, dictionary)
  if prefix.end.at != suffix.end.at { return none }

  next = try find_numeral(start, preceding, dictionary)
  if next.is_date_or_name(dictionary) { none } else { next }
}

// The numeral 1,500、2023 ends in a year, but it begins with a number.
fn Parts.is_date_or_name(self, dictionary: Dictionary) -> Bool fails NeedMore {
  (number.is_unbroken(@numeral()) and date_at(@numeral_start, dictionary) is not none)
    or is_exempt(@numeral_start, @numeral_end, dictionary.exempt_words)
}

// Reads an amount, which is a numeral with a currency before or after it, and perhaps a sign.

part proofs/amount, row, stray

import ./amount_meaning { Wording, is_amount, is_minus, is_spaced_minus, with_unit }
import ./cell_meaning { is_scaled_date }
import ./characters { is_vague_mark }
import ./cursor { Cursor, NeedMore, bytes_between, read_whole }
import ./date { date_at, is_surely_year }
import ./doubts
import ./exemptions { is_exempt }
import ./figure { Amount, Figure }
import ./flag { Flag }
import ./folded { folded, is_spaces }
import ./number
import ./numeral { after_numeral }
import ./pair
import ./sign { Preceding, Sign, cell_minus_at, is_after_number, sign_at }
import ./stops { ends_by_stop, is_enclosed, is_unstopped }
import ./tables { Currency, Dictionary }
import ./trail { Trail }
import ./unit_rules { Setting }
import ./words { splits_latin_word }

// The pieces of something that's shaped like an amount. To be one, it needs a prefix or a suffix.
pub data Parts {
  start: Cursor,
  sign: Sign?,
  prefix: Word?,
  numeral_start: Cursor,
  numeral_end: Cursor,
  suffix: Word? = none,
  hundredths: Hundredths? = none,
  // The next amount's prefix marks where this one ends, as in USD1USD2.
  is_before_prefix: Bool = false,
}

// The 45銭 of 123円45銭.
pub data Hundredths { numeral_start: Cursor, numeral_end: Cursor, word_start: Cursor, end: Cursor }

pub data Word { start: Cursor, end: Cursor, row: Size, currency: read Currency }

// Returns true if `figure` is flagged, or is the amount that's written where it lies in `text`.
pub spec fn is_right_amount(figure: Figure, text: Str, dictionary: Dictionary) -> Bool {
  plain = figure.plain else return true
  figure.outcome is :amount(amount)
    and text.slice(figure.start, figure.end) is some(original)
    and is_amount(with_unit(folded(original), figure.heading), plain, amount, dictionary)
    and not is_scaled_date(folded(original), figure.heading)
}

// Returns the amount that begins at `start`, if there is one. `trail` and `setting` say how the
// text before it ends. `clear_row_end` is where the last row that was found clear ends, which saves
// reading it again for each of its amounts.
pub fn amount_at(
  start: Cursor,
  trail: Trail,
  setting: Setting,
  edit clear_row_end: Size,
  dictionary: Dictionary,
) -> Figure? fails NeedMore {
  claim if is_enclosed(start) and dictionary.is_unstopped() {
    succeeds and if result is some(figure) { ends_by_stop(start, figure.end) }
  }

  claim if succeeds and result is some(figure) { is_right_amount(figure, start.text, dictionary) }
  claim if succeeds { result?.heading is none }

  var parts = try find_numeral(start, trail.last_figure, dictionary)
  if doubts.footnote(parts, dictionary) is some(flagged) { return flagged }

  // A row that was found clear doesn't have to be waited for.
  is_judged = start.at < clear_row_end
  next = if is_judged {
    find_next(parts.numeral_end, dictionary)
  } else {
    next_in_row(parts.numeral_end, dictionary)
  }

  is_in_row = next is not none
  if is_in_row and not is_judged {
    row = read_row(parts, dictionary)
    if not row.is_clear {
      return Figure {
        ..Figure.flagged(start.at, row.end, :unclear_edge),
        spare_word: row.spare_word,
      }
    }

    clear_row_end = row.end
  }

  if is_in_row and parts.prefix is not none {
    parts.is_before_prefix = true
  } else {
    parts = parts.with_ending(dictionary)
  }

  if not parts.has_currency(dictionary) { return stray_word_figure(parts, dictionary) }
  parts.figure(trail, setting, dictionary)
}

// Returns the amount that all of the parts make, or else flags them.
fn Parts.figure(self, trail: Trail, setting: Setting, dictionary: Dictionary) -> Figure
    fails NeedMore {
  spec is_whole = @has_lead(dictionary) and @has_tail(dictionary)
  claim if is_whole and @is_enclosed() and dictionary.is_unstopped() {
    succeeds and ends_by_stop(@start, result.end)
  }

  claim if succeeds and is_whole { is_right_amount(result, @start.text, dictionary) }
  claim if succeeds { result.heading is none }

  if doubts.range_of_hundredths(self, dictionary) is some(flagged) { return flagged }
  if doubts.strongest(self, trail, dictionary) is some(flag) { return @flagged(flag) }

  figure = @convert() catch Flag(flag) { return @flagged(flag) }
  proof if is_whole { parts_are_amount(self, figure, dictionary) }
  if unit_rules.in_place_of_amount(self, setting, dictionary) is some(flag) {
    @flagged(flag)
  } else {
    figure
  }
}

// Returns the amount that's the whole of `text`, if that's one number with a suffix, perhaps after
// a minus and spaces. Nothing stands around it to cast doubt.
pub fn whole_amount(text: Str, dictionary: Dictionary) -> Figure? {
  claim if result is some(figure) {
    figure.outcome is :amount(amount)
      and figure.plain is some(plain)
      and is_amount(folded(text), plain, amount, dictionary)
  }

  read_whole(text, start => {
    parts = try signed_parts(start, dictionary)
    if parts.suffix is none or parts.end().at < text.size { return none }
    figure = parts.convert() catch _ { return none }
    proof parts_are_amount(parts, figure, dictionary)
    some(figure)
  })
}

fn signed_parts(start: Cursor, dictionary: Dictionary) -> Parts? fails NeedMore {
  claim if succeeds and result is some(parts) {
    parts.start == start
      and parts.has_lead(dictionary)
      and parts.has_tail(dictionary)
      and if parts.sign is some(sign) { sign.is_clear }
  }

  sign = cell_minus_at(start)
  numeral_start = sign?.end else start
  numeral_end = try after_numeral(numeral_start)
  Parts { start, sign, prefix: none, numeral_start, numeral_end }.with_suffix(dictionary)
}

// Finds a numeral, with any sign and prefix before it.
fn find_numeral(start: Cursor, preceding: Preceding, dictionary: Dictionary) -> Parts?
    fails NeedMore {
  claim if is_enclosed(start) and dictionary.is_unstopped() {
    succeeds and is_enclosed(result?.numeral_end)
  }

  claim if succeeds and result is some(parts) {
    parts.start == start and parts.is_begun(dictionary)
  }

  var sign = sign_at(start, preceding)
  var numeral_start = sign?.end else start
  prefix = prefix_at(numeral_start, dictionary)
  if prefix is some(word) {
    numeral_start = word.end.skip_spaces()

    // The sign may come after the prefix, as in ¥△100. The plain form moves it to the front.
    if sign_at(numeral_start, :nothing) is some(inner) {
      can_move = sign is none and not is_after_number(start, preceding)
      sign = Sign { end: inner.end, is_clear: inner.is_clear and can_move }
      numeral_start = inner.end
    }
  }

  Parts { start, sign, prefix, numeral_start, numeral_end: try after_numeral(numeral_start) }
}

// An amount with a prefix may end before a second figure, as in $5及び3万円.
fn Parts.with_ending(self, dictionary: Dictionary) -> Parts fails NeedMore {
  claim if @is_enclosed() and dictionary.is_unstopped() { succeeds and result.is_enclosed() }
  claim if succeeds and @is_begun(dictionary) {
    result.start == @start and result.has_lead(dictionary) and result.has_tail(dictionary)
  }

  if @prefix is some(word)
      and pair.first_end(@numeral_start, @numeral_end, word.currency.code, dictionary)
        is some(end) {
    return Parts { ..self, numeral_end: end }
  }

  @with_suffix(dictionary)
}

fn Parts.with_suffix(self, dictionary: Dictionary) -> Parts fails NeedMore {
  claim if @is_enclosed() and dictionary.is_unstopped() { succeeds and result.is_enclosed() }
  claim if succeeds and @is_begun(dictionary) {
    result.start == @start and result.has_lead(dictionary) and result.has_tail(dictionary)
  }

  suffix = suffix_at(@numeral_end.skip_spaces(), dictionary) else return self
  Parts { ..self, suffix, hundredths: hundredths_after(suffix, dictionary) }
}

// A table's heading may put a currency before a date, as in USD 2023年4月.
fn Parts.has_currency(self, dictionary: Dictionary) -> Bool fails NeedMore {
  @suffix is not none
    or (@prefix is not none and not is_surely_year(@numeral_start, @numeral_end, dictionary))
}

pub fn prefix_at(start: Cursor, dictionary: Dictionary) -> Word? fails NeedMore {
  claim if is_enclosed(start) and dictionary.is_unstopped() {
    succeeds and is_enclosed(result?.end)
  }

  claim if succeeds and result is some(word) { word.start == start and word.is_prefix(dictionary) }

  found = try dictionary.prefixes.longest_at(start)
  if splits_latin_word(start) { return none }
  Word { start, end: found.end, row: found.row, currency: dictionary.currencies[found.row] }
}

pub fn suffix_at(start: Cursor, dictionary: Dictionary) -> Word? fails NeedMore {
  claim if is_enclosed(start) and dictionary.is_unstopped() {
    succeeds and is_enclosed(result?.end)
  }

  claim if succeeds and result is some(word) { word.start == start and word.is_suffix(dictionary) }

  found = try dictionary.suffixes.longest_at(start)
  if splits_latin_word(found.end) { return none }
  Word { start, end: found.end, row: found.row, currency: dictionary.currencies[found.row] }
}

pub fn hundredths_after(suffix: Word, dictionary: Dictionary) -> Hundredths? fails NeedMore {
  claim if is_enclosed(suffix.end) and dictionary.is_unstopped() {
    succeeds and is_enclosed(result?.end)
  }

  claim if succeeds and result is some(hundredths) { hundredths.follows(suffix, dictionary) }

  words = try dictionary.hundredths.get(suffix.currency.code)
  numeral_start = suffix.end.skip_spaces()
  numeral_end = try after_numeral(numeral_start)
  word_start = numeral_end.skip_spaces()
  found = try words.longest_at(word_start)
  if splits_latin_word(found.end) { return none }
  Hundredths { numeral_start, numeral_end, word_start, end: found.end }
}

pub fn Parts.end(self) -> Cursor { @hundredths?.end else @suffix?.end else @numeral_end }

pub fn Parts.numeral(self) -> Str { @numeral_start.text_to(@numeral_end) }

fn Parts.flagged(self, flag: Flag) -> Figure {
  Figure { ..Figure.flagged(@start.at, @end().at, flag), spare_word: @spare_word() }
}

// A suffix that contradicts its prefix, or repeats it, may begin the next amount. The second CNY of
// CNY ¥1,000 CNY ¥2,000 does.
fn Parts.spare_word(self) -> Size? {
  (prefix, suffix) = (try @prefix, try @suffix)
  is_spare = prefix.currency.code != suffix.currency.code
    or prefix.currency.word.starts_with(suffix.currency.word)
  if is_spare and @hundredths is none { suffix.row } else { none }
}

pub fn Parts.first_word(self) -> Word {
  @prefix else @suffix else panic("an amount has a currency")
}

fn Parts.currency_code(self) -> Text fails Flag {
  word = @first_word()
  if @suffix is some(suffix) and suffix.currency.code != word.currency.code {
    fail Flag.two_currencies
  }

  word.currency.code
}

fn Parts.convert(self) -> Figure fails Flag {
  claim if succeeds { @is_converted_to(result) }

  var digits = number.amount_value(@numeral())
  if @hundredths is some(hundredths) {
    digits =
      number.with_hundredths(digits, hundredths.numeral_start.text_to(hundredths.numeral_end))
  }

  minus = if @sign is none { "" } else { "-" }
  Figure {
    start: @start.at,
    end: @end().at,
    outcome: :amount(Amount { value: "{minus}{digits}", currency: @currency_code() }),
    plain: "{minus}{spelling(@prefix)}{digits}{spelling(@suffix)}",
    spare_word: @spare_word(),
  }
}

fn spelling(word: Word?) -> Text {
  if word is some(found) { found.currency.word } else { "" }
}

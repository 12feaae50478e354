// A dual year is written in both calendars, with the second in brackets, as in 令和5（2023）年 or
// 2023年（令和5年）. It's read as its era's year is, and the Western year has to agree with that.

part of date

// `name` is the era's. Both fields end where the whole year does, after its closing bracket and its
// last 年.
type DualYear { name_start: Cursor, name: Match, in_era: Field, western: Field }

// An opening bracket. If it follows a 年, the last 年 is inside it too.
type Bracket { end: Cursor, follows_marker: Bool }

// Returns the date that begins with `year`, at `start`.
fn dual_date(start: Cursor, year: DualYear, dictionary: Dictionary) -> Figure fails NeedMore {
  claim if is_enclosed(year.in_era.end)
      and start.leads_to(year.in_era.end)
      and dictionary.is_unstopped() {
    succeeds and ends_by_stop(start, result.end)
  }

  claim if succeeds and year.is_written_at(start, dictionary) {
    is_right_date(result, start.text, dictionary)
  }

  claim if succeeds { result.heading is none }

  fields = fields_from_year(year.in_era)
  if fields.flagged_in_context(start, dictionary, is_dual: true) is some(flagged) { return flagged }

  figure = date_figure(start, fields.end(), () => {
    western_year = count_value(year.western.numeral())
    date = fields.in_era(dictionary.eras[year.name.row])
    if date.year != western_year { fail Flag.no_such_date }
    date
  })

  proof if year.is_written_at(start, dictionary) {
    dual_is_date(year, fields, start, figure, dictionary)
  }

  figure
}

// Returns the Western year, if it's in brackets after the numeral of an era's year.
fn western_in_brackets(era_numeral_end: Cursor) -> Field? fails NeedMore {
  claim if is_enclosed(era_numeral_end) { succeeds and is_enclosed(result?.end) }
  claim if succeeds and result is some(field) {
    is_bracketed(era_numeral_end, field.start, field.numeral_end, field.end)
  }

  bracket = try bracket_after(era_numeral_end)
  start = bracket.end.skip_spaces()
  prove is_opening(era_numeral_end.chars_to(start), bracket.follows_marker)
  numeral_end = try after_numeral(start)
  if not is_western_year(start.text_to(numeral_end)) { return none }
  Field { start, numeral_end, end: try bracket.close(numeral_end) }
}

// Returns the dual year, if the numeral at `start` is a Western year with an era's in brackets.
// A numeral that only ends in one, as 2021〜2023 does, is taken too, so that it's flagged whole.
fn with_era_in_brackets(start: Cursor, numeral_end: Cursor, dictionary: Dictionary) -> DualYear?
    fails NeedMore {
  claim if is_enclosed(numeral_end) and dictionary.is_unstopped() {
    succeeds and is_enclosed(result?.in_era.end)
  }

  claim if succeeds and result is some(year) and start.leads_to(numeral_end) {
    year.is_written_at(start, dictionary)
  }

  bracket = try bracket_after(numeral_end)
  if not ends_in_western_year(start.text_to(numeral_end)) { return none }

  name_start = bracket.end.skip_spaces()
  prove is_opening(numeral_end.chars_to(name_start), bracket.follows_marker)
  name = try dictionary.era_names.longest_at(name_start)
  era_start = name.end.skip_spaces()
  era_end = try after_era_numeral(era_start)
  if not is_era_year(era_start.text_to(era_end)) { return none }

  end = try bracket.close(era_end)
  DualYear {
    name_start,
    name,
    in_era: Field { start: era_start, numeral_end: era_end, end },
    western: Field { start, numeral_end, end },
  }
}

fn bracket_after(numeral_end: Cursor) -> Bracket? fails NeedMore {
  claim if is_enclosed(numeral_end) { succeeds and is_enclosed(result?.end) }
  claim if succeeds and result is some(bracket) { bracket.follows(numeral_end) }

  marker_end = after_mark(numeral_end, '年')
  end = try after_mark(marker_end else numeral_end, '(')
  Bracket { end, follows_marker: marker_end is not none }
}

// Returns where the whole year ends, if the brackets hold no more than it.
fn Bracket.close(self, numeral_end: Cursor) -> Cursor? fails NeedMore {
  claim if is_enclosed(numeral_end) { succeeds and is_enclosed(result) }
  claim if succeeds and result is some(end) {
    numeral_end.leads_to(end) and is_closing(numeral_end.chars_to(end), @follows_marker)
  }

  (first, last) = if @follows_marker { ('年', ')') } else { (')', '年') }
  after_mark(try after_mark(numeral_end, first), last)
}

// Steps over any spaces, and then `mark`.
fn after_mark(start: Cursor, mark: Char) -> Cursor? fails NeedMore {
  claim if is_enclosed(start) and mark is '年' | '(' | ')' { succeeds and is_enclosed(result) }
  claim if succeeds and result is some(end) and mark is '年' | '(' | ')' {
    start.leads_to(end) and unspaced(start.chars_to(end)) == [mark]
  }

  at_mark = start.skip_spaces()
  if at_mark.char() == mark { at_mark.next() } else { none }
}

// A range such as 4〜5 is more than a year.
fn is_era_year(numeral: Str) -> Bool { numeral == "元" or is_unbroken(numeral) }

// Its four digits may be written with units, as in 二千二十三.
fn is_western_year(numeral: Str) -> Bool {
  is_four_digits(numeral)
    or (numeral.chars.any(is_unit)
      and 1000 <= (count_value(numeral) catch _ { return false }) <= 9999)
}

fn ends_in_western_year(numeral: Str) -> Bool {
  chars = numeral.char_list().map(fold)
  is_arabic = chars.last() is some('0'..='9')
  edge = chars.find_last_where(char => not is_numeral(char) or char.is_digit() != is_arabic)
  is_western_year(numeral)
    or (edge is some(at) and is_western_year(Text.from_chars(chars[at + 1..])))
}

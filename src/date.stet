// Reads a date that's written with 年, 月 and 日, or in an era's short form, such as R5.4.1.

part dual_year, proofs/date, proofs/dual_year

import time
import ./calendar { Date, Span }
import ./characters { fold, is_kanji, is_kanji_digit, is_katakana, is_latin, is_numeral, is_unit }
import ./cursor { Cursor, NeedMore, bytes_between }
import ./date_meaning {
  DualWording, Piece, Wording, are_brackets, is_closing, is_date, is_opening, plain_date, unspaced,
}
import ./figure { Figure }
import ./flag { Flag }
import ./folded { folded, is_spaces }
import ./number { count_value, is_unbroken }
import ./numeral { after_link, after_numeral, rest_of_numeral }
import ./pair
import ./stops { ends_by_stop, is_enclosed }
import ./tables { Dictionary }
import ./words { Match, splits_latin_word }
import ./worth { is_worth }

const min_western_year = 1000

// A later year with no era is counted in another way, as the Thai year 2566 is.
const max_western_year = 2199

// A numeral and the marker after it, such as 十二月.
type Field { start: Cursor, numeral_end: Cursor, end: Cursor }

// The fields of something that's shaped like a date. It has a year, a month or both.
type Fields { year: Field?, month: Field?, day: Field? }

// Returns true if `figure` is flagged, or is the date that's written where it lies in `text`.
pub spec fn is_right_date(figure: Figure, text: Str, dictionary: Dictionary) -> Bool {
  plain = figure.plain else return true
  figure.outcome is :date(date)
    and text.slice(figure.start, figure.end) is some(original)
    and is_date(folded(original), plain, date, dictionary)
}

// Returns the date that begins at `start`, if there is one.
pub fn date_at(start: Cursor, dictionary: Dictionary) -> Figure? fails NeedMore {
  claim if is_enclosed(start) and dictionary.is_unstopped() {
    succeeds and if result is some(figure) { ends_by_stop(start, figure.end) }
  }

  claim if succeeds and result is some(figure) { is_right_date(figure, start.text, dictionary) }
  claim if succeeds { result?.heading is none }

  era_date_at(start, dictionary) else western_date_at(start, dictionary)
}

fn era_date_at(start: Cursor, dictionary: Dictionary) -> Figure? fails NeedMore {
  claim if is_enclosed(start) and dictionary.is_unstopped() {
    succeeds and if result is some(figure) { ends_by_stop(start, figure.end) }
  }

  claim if succeeds and result is some(figure) { is_right_date(figure, start.text, dictionary) }
  claim if succeeds { result?.heading is none }

  name = try dictionary.era_names.longest_at(start)
  if splits_latin_word(start) { return none }

  year_start = name.end.skip_spaces()
  numeral_end = try after_era_numeral(year_start)
  if is_era_year(year_start.text_to(numeral_end))
      and western_in_brackets(numeral_end) is some(western) {
    in_era = Field { start: year_start, numeral_end, end: western.end }
    return dual_date(start, DualYear { name_start: start, name, in_era, western }, dictionary)
  }

  fields = if pair.first_end(year_start, numeral_end, none, dictionary) is some(first_end)
      and short_form_fields(year_start, first_end) is some(first) {
    first
  } else if marked(year_start, numeral_end, '年') is some(year) {
    fields_from_year(year)
  } else {
    try short_form_fields(year_start, numeral_end)
  }

  if fields.flagged_in_context(start, dictionary, is_dual: false) is some(flagged) {
    return flagged
  }

  figure = date_figure(start, fields.end(), () => fields.in_era(dictionary.eras[name.row]))
  proof fields_are_date(fields, start, name.end, figure, dictionary)
  figure
}

// Returns the flagged figure, if what's around an era's date at `start` casts doubt on it.
fn Fields.flagged_in_context(self, start: Cursor, dictionary: Dictionary, is_dual: Bool) -> Figure?
    fails NeedMore {
  claim if is_enclosed(@end()) and start.leads_to(@end()) and dictionary.is_unstopped() {
    succeeds and if result is some(figure) { ends_by_stop(start, figure.end) }
  }

  claim if succeeds and result is some(figure) { figure.plain is none and figure.heading is none }

  end = @end()
  is_in_name = @month is none and may_end_name(start)
  if is_in_name or would_join_number(start) or @may_end_in_word() {
    return Figure.flagged(start.at, end.at, :unclear_edge)
  }

  // 年台 is a common slip for 年代, but the 台 of 令和5年台風 begins a word.
  if @month is none and (end.char() is '代' | '間' or (end.char() == '台' and @has_round_year())) {
    return Figure.flagged(start.at, end.next().at, :span_of_years)
  }

  if after_date_sharing_era(end, dictionary, is_dual, has_month: @month is not none)
      is some(range_end) {
    return Figure.flagged(start.at, range_end.at, :range)
  }

  none
}

// An era's first year is written 元, which the short form follows with more, as in R元.5.1.
fn after_era_numeral(start: Cursor) -> Cursor? fails NeedMore {
  if start.char() == '元' { rest_of_numeral(start.next()) } else { after_numeral(start) }
}

// Splits a numeral such as 5.4.1 or 5/4/1. One with fewer parts, or with hyphens, is as likely to
// be a product's code. The day gets all that's left, so that a range such as 5.4.1〜3 is flagged.
fn short_form_fields(start: Cursor, end: Cursor) -> Fields? fails NeedMore {
  claim if is_enclosed(end) and start.leads_to(end) { succeeds and is_enclosed(result?.day?.end) }

  claim if succeeds and result is some(fields) and start.leads_to(end) {
    fields.are_short(start) and fields.year?.start == start
  }

  if is_latin(end.char()) { return none }

  first = try separator_before(start, end)
  second = try separator_before(first.next(), end)
  proof if start.leads_to(end) { bytes_between(second, end) }
  Fields {
    year: Field { start, numeral_end: first, end: first.next() },
    month: Field { start: first.next(), numeral_end: second, end: second.next() },
    day: Field { start: second.next(), numeral_end: end, end },
  }
}

fn separator_before(start: Cursor, end: Cursor) -> Cursor? fails NeedMore {
  claim if start.text == end.text { succeeds }
  claim if succeeds and result is some(found) {
    start.leads_to(found)
      and found.at < end.at
      and found.chars().get(found.index()) is some('.' | '/')
  }

  var cursor = start
  while cursor.at < end.at {
    if cursor.char() is '.' | '/' { return cursor }
    cursor = cursor.next()
  }

  none
}

const year_parts: List<Text> = ["上期", "下期", "上半期", "下半期", "春", "夏", "秋", "冬"]

const period_words: List<Text> = [
  "期末", "期", "末日", "末", "分", "(月)", "(火)", "(水)", "(木)", "(金)", "(土)", "(日)",
]

// Between a fuller date and a year alone, these lead to a term, as in 令和5年4月1日より1年.
const weak_links: List<Text> = ["より", ", ", ","]

const duration_words: List<Text> = ["間", "ぶり", "連続", "以内", "後", "前", "目"]

// The 5年 of 令和3年〜5年 would lose its meaning if the era went. Returns the end of such a date,
// if there's one after the date that ends at `first_end`.
fn after_date_sharing_era(
  first_end: Cursor,
  dictionary: Dictionary,
  is_dual: Bool,
  has_month: Bool,
) -> Cursor? fails NeedMore {
  claim if is_enclosed(first_end) and dictionary.is_unstopped() { succeeds and is_enclosed(result) }
  claim if succeeds and result is some(end) { first_end.leads_to(end) }

  link = after_period(first_end)
  firm_link_end = after_link(link)
  link_end = try (firm_link_end else link.after_any(weak_links))
  start = link_end.after("同") else link_end
  numeral_end = try after_numeral(start)
  if with_era_in_brackets(start, numeral_end, dictionary) is not none { return none }

  // After a dual year, a short one may have brackets too, as in 令和3（2021）年〜5（2023）年.
  year = if is_dual and western_in_brackets(numeral_end) is some(western) {
    Field { start, numeral_end, end: western.end }
  } else {
    try marked(start, numeral_end, '年')
  }

  if is_four_digits(year.numeral()) or year.end.after_any(duration_words) is not none {
    return none
  }

  second = fields_from_year(year)
  if firm_link_end is none and has_month and second.month is none { none } else { second.end() }
}

// Steps over any words that narrow a date down, such as the 度上期末 of 令和5年度上期末.
fn after_period(date_end: Cursor) -> Cursor fails NeedMore {
  claim if is_enclosed(date_end) { succeeds and is_enclosed(result) }
  claim if succeeds { date_end.leads_to(result) }

  year_end = date_end.after("度") else date_end
  part_end = year_end.after_any(year_parts) else after_quarter(year_end) else year_end
  part_end.after_any(period_words) else part_end
}

fn after_quarter(start: Cursor) -> Cursor? fails NeedMore {
  number = try start.after("第")
  if is_numeral(number.char()) { number.next().after("四半期") } else { none }
}

// An era's name turns into digits, which mustn't seem to be the rest of a number before them. The
// full-width point of a numbered list, as in １．令和5年, is no such risk.
fn would_join_number(start: Cursor) -> Bool {
  before = start.previous_char()
  characters.ends_number(before)
    or is_kanji_digit(before)
    or (start.text[..start.at].ends_with(".") and is_numeral(start.previous().previous_char()))
}

// An era's letter may end a product's name, as in プランS 3年契約 or Type-H 10年保証.
fn may_end_name(start: Cursor) -> Bool fails NeedMore {
  before = start.previous_char()
  is_joined = before is '-' | '_' and is_latin(start.previous().previous_char())
  is_latin(start.char()) and (is_katakana(before) or is_joined)
}

pub fn western_date_at(start: Cursor, dictionary: Dictionary) -> Figure? fails NeedMore {
  claim if is_enclosed(start) and dictionary.is_unstopped() {
    succeeds and if result is some(figure) { ends_by_stop(start, figure.end) }
  }

  claim if succeeds and result is some(figure) { is_right_date(figure, start.text, dictionary) }
  claim if succeeds { result?.heading is none }

  numeral_end = try after_numeral(start)
  if with_era_in_brackets(start, numeral_end, dictionary) is some(year) {
    return dual_date(start, year, dictionary)
  }

  fields = if marked(start, numeral_end, '年') is some(year) {
    fields_from_year(year)
  } else {
    month = try marked(start, numeral_end, '月')
    Fields { year: none, month, day: field_after(month, '日') }
  }

  if not fields.is_date_without_era(start) { return none }
  figure = date_figure(start, fields.end(), () => fields.without_era())
  proof fields_are_date(fields, start, start, figure, dictionary)
  figure
}

// Returns the flagged figure, if a fiscal year that lacks its era begins at `start`, as 4年度 does.
// 第2年度 and 3年度目 only count years, but the 目 of 4年度目標 begins a word. `numeral_end` is
// that of any numeral at `start`.
pub fn short_fiscal_year_at(start: Cursor, numeral_end: Cursor?) -> Figure? fails NeedMore {
  claim if is_enclosed(start)
      and is_enclosed(numeral_end)
      and (if numeral_end is some(end) { start.leads_to(end) }) {
    succeeds and if result is some(figure) { ends_by_stop(start, figure.end) }
  }

  claim if succeeds and result is some(figure) { figure.plain is none }

  year_end = if start.char() == '元' { start.next() } else { try numeral_end }
  year = try marked(start, year_end, '年')
  word_end = try year.end.after("度")

  before = if start.previous_char() == ' ' { start.previous() } else { start }
  is_count =
    before.previous_char() == '第' or (word_end.char() == '目' and word_end.after("目標") is none)
  if is_count or not ends_in_short_year(year.numeral()) { return none }
  Figure.flagged(start.at, year.end.at, :missing_era)
}

// A numeral may be a range or a list, such as 3〜5. But the 023 of 2,023 is no year.
fn ends_in_short_year(numeral: Str) -> Bool {
  chars = numeral.char_list().map(fold)
  last = chars[(chars.find_last_where(char => not is_numeral(char)) else -1) + 1..]
  if last is ['0', _, _] and last.size < chars.size { return false }
  numeral == "元" or (count_value(Text.from_chars(last)) catch _ { return false }) < 100
}

// Returns true if the numeral at `start` can only be a year, as a month or an era's year follows
// it.
pub fn is_surely_year(start: Cursor, numeral_end: Cursor, dictionary: Dictionary) -> Bool
    fails NeedMore {
  if with_era_in_brackets(start, numeral_end, dictionary) is not none { return true }
  year = marked(start, numeral_end, '年') else return false
  field_after(year, '月') is not none
}

fn marked(start: Cursor, numeral_end: Cursor, marker: Char) -> Field? fails NeedMore {
  claim if is_enclosed(numeral_end) and marker is '年' | '月' | '日' {
    succeeds and is_enclosed(result?.end)
  }

  claim if succeeds and result is some(field) and start.leads_to(numeral_end) and marker != '\n' {
    field.start == start and is_marked_after(field, start, marker)
  }

  at_marker = numeral_end.skip_spaces()
  if at_marker.char() != marker { return none }
  Field { start, numeral_end, end: at_marker.next() }
}

// A date ends before a range or a list, so that the year of 令和5年4〜6月 is still converted.
fn field_after(previous: Field, marker: Char) -> Field? fails NeedMore {
  claim if is_enclosed(previous.end) and marker is '月' | '日' {
    succeeds and is_enclosed(result?.end)
  }

  claim if succeeds and marker != '\n' { is_marked_after(result, previous.end, marker) }

  start = previous.end.skip_spaces()
  field = try marked(start, try after_numeral(start), marker)
  if is_unbroken(field.numeral()) { field } else { none }
}

fn fields_from_year(year: Field) -> Fields fails NeedMore {
  month = field_after(year, '月') else return Fields { year, month: none, day: none }
  Fields { year, month, day: field_after(month, '日') }
}

fn Field.numeral(self) -> Str { @start.text_to(@numeral_end) }

fn Fields.end(self) -> Cursor {
  (@day else @month else @year else panic("a date has a field")).end
}

fn Fields.has_round_year(self) -> Bool {
  year = value_of(@year) catch _ { return false }
  year is some(count) and count % 10 == 0
}

// No 日 closes a short form, so its day may take the 十 of R5.4.2十勝支店.
fn Fields.may_end_in_word(self) -> Bool fails NeedMore {
  day = @day else return false
  last = day.end.previous_char()
  if last.is_digit() or not is_numeral(last) { return false }

  next = day.end.char()
  is_kanji(next) or is_katakana(next) or day.numeral().chars.any(char => fold(char).is_digit())
}

// Two fields make a date. One alone is more often a length of time or a name, as 三年 and 五月 are.
fn Fields.is_date_without_era(self, start: Cursor) -> Bool {
  match (@year, @month, @day) {
    (some(year), none, _) => is_four_digits(year.numeral())
      or (start.previous_char() == '同' and is_unbroken(year.numeral()))
    (none, some(month), none) => is_month_in_digits(start.text_to(month.end))
    else => true
  }
}

fn is_four_digits(numeral: Str) -> Bool {
  numeral.char_count() == 4
    and (numeral.chars.all(char => fold(char).is_digit()) or numeral.chars.all(is_kanji_digit))
}

fn is_month_in_digits(month: Str) -> Bool {
  month.char_list().map(fold) is ['1'..='9', '月'] | ['0', '1'..='9', '月'] | ['1', '0'..='2', '月']
}

fn Fields.in_era(self, era: Span) -> Date fails Flag {
  claim if succeeds { @mean_in_era(result, era) }

  year = @year else panic("an era's date has a year")
  era_year = if year.numeral() == "元" { 1 } else { count_value(year.numeral()) }

  // 令和2023年 is a Western year with an era's name before it, and doesn't mean the year 4041.
  if era_year >= min_western_year { fail Flag.outside_era }
  calendar.western_date(era, era_year, value_of(@month), value_of(@day))
}

fn Fields.without_era(self) -> Date fails Flag {
  claim if succeeds { @mean_without_era(result) }

  date = Date { year: value_of(@year), month: value_of(@month), day: value_of(@day) }
  if date.year is some(year) and not (min_western_year <= year <= max_western_year) {
    fail Flag.missing_era
  }

  if date.first_day() is none { fail Flag.no_such_date }
  date
}

fn value_of(field: Field?) -> Int? fails Flag { count_value((try field).numeral()) }

fn date_figure(start: Cursor, end: Cursor, read_date: fn() -> Date fails Flag) -> Figure {
  date = read_date() catch flag { return Figure.flagged(start.at, end.at, flag) }
  Figure { start: start.at, end: end.at, outcome: :date(date), plain: plain_form(date) }
}

fn plain_form(date: Date) -> Text {
  claim result.bytes == plain_date(date)

  var text = ""
  if date.year is some(year) { text.add("{year}年") }
  if date.month is some(month) { text.add("{month}月") }
  if date.day is some(day) { text.add("{day}日") }
  text
}

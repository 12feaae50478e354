// Shows that a date's Fields are a Wording of its text.

part of date

// Returns true if the field comes next after `previous`, with at most spaces between.
spec fn Field.follows(self, previous: Cursor) -> Bool {
  previous.leads_to(@start)
    and is_spaces(previous.chars_to(@start))
    and @start.leads_to(@numeral_end)
    and @numeral_end.leads_to(@end)
}

spec fn piece_of(field: Field?, previous: Cursor) -> Piece {
  found = field else return Piece {}
  Piece {
    gap: previous.chars_to(found.start),
    numeral: found.start.chars_to(found.numeral_end),
    marker: found.numeral_end.chars_to(found.end),
  }
}

spec fn is_marked_after(field: Field?, previous: Cursor, marker: Char) -> Bool {
  found = field else return true
  found.follows(previous)
    and found.numeral_end.index() < found.end.index()
    and piece_of(field, previous).is_marked(marker)
}

// `from` is where the era's name ends, or where the date begins if it has none.
spec fn Fields.wording(self, era: [Char], from: Cursor) -> Wording {
  year_end = @year?.end else from
  month_end = @month?.end else year_end
  Wording {
    era,
    year: piece_of(@year, from),
    month: piece_of(@month, year_end),
    day: piece_of(@day, month_end),
  }
}

spec fn Fields.are_marked(self, from: Cursor) -> Bool {
  year_end = @year?.end else from
  is_marked_after(@year, from, '年')
    and is_marked_after(@month, year_end, '月')
    and is_marked_after(@day, @month?.end else year_end, '日')
    and (@month is not none or (@year is not none and @day is none))
}

spec fn Fields.are_short(self, from: Cursor) -> Bool {
  @year is some(year)
    and @month is some(month)
    and @day is some(day)
    and year.follows(from)
    and month.follows(year.end)
    and day.follows(month.end)
    and year.numeral_end.chars_to(year.end) is ['.' | '/']
    and month.numeral_end.chars_to(month.end) is ['.' | '/']
    and day.numeral_end.index() == day.end.index()
}

spec fn has_count(field: Field?, count: Int?) -> Bool {
  found = field else return count is none
  numeral = found.start.chars_to(found.numeral_end)
  count is some(number)
    and if found.start.leads_to(found.numeral_end) {
      numeral.size > 0 and is_worth(numeral, number)
    }
}

spec fn Fields.mean_without_era(self, date: Date) -> Bool {
  has_count(@year, date.year)
    and has_count(@month, date.month)
    and has_count(@day, date.day)
    and date_meaning.is_western(date)
    and any real: time.Date { date.covers(real) }
}

spec fn Fields.mean_in_era(self, date: Date, era: Span) -> Bool {
  field = @year else return false
  year = date.year else return false
  count = year - era.first_day.year + 1
  is_first = count == 1
    and if field.start.leads_to(field.numeral_end) {
      field.start.chars_to(field.numeral_end) is ['元']
    }

  (is_first or has_count(field, count))
    and has_count(@month, date.month)
    and has_count(@day, date.day)
    and any real: time.Date { era.has(real) and date.covers(real) }
}

// The era's name runs from `start` to `from`.
proof fn fields_are_date(
  fields: Fields,
  start: Cursor,
  from: Cursor,
  figure: Figure,
  dictionary: Dictionary,
) {
  require start.leads_to(from)

  spec name = start.chars_to(from)

  require fields.are_marked(from) or (name.size > 0 and fields.are_short(from))
  require figure.start == start.at and figure.end == fields.end().at
  require if figure.plain is some(plain) {
    figure.outcome is :date(date)
      and plain.bytes == plain_date(date)
      and if name.size == 0 {
        fields.mean_without_era(date)
      } else {
        dictionary.era(name) is some(era) and fields.mean_in_era(date, era)
      }
  }

  claim is_right_date(figure, start.text, dictionary)

  wording = fields.wording(name, from)
  prove start.leads_to(fields.end())
  bytes_between(start, fields.end())
  prove wording.chars() == start.chars_to(fields.end())
  if figure.outcome is :date(date) {
    prove wording.has_markers() or wording.is_short_form()
    prove wording.means(date, dictionary)
    date_meaning.wording_is_date(wording, date, dictionary)
  }
}

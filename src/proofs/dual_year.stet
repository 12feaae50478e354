// Shows that a date with a DualYear is a DualWording of its text.

part of date

spec fn Bracket.follows(self, numeral_end: Cursor) -> Bool {
  numeral_end.leads_to(@end) and is_opening(numeral_end.chars_to(@end), @follows_marker)
}

// Returns true if the text from `from` to `to` is in brackets that follow `first_end`, and the year
// ends at `end`.
spec fn is_bracketed(first_end: Cursor, from: Cursor, to: Cursor, end: Cursor) -> Bool {
  first_end.leads_to(from)
    and from.leads_to(to)
    and to.leads_to(end)
    and are_brackets(first_end.chars_to(from), to.chars_to(end))
}

spec fn DualYear.is_written_at(self, start: Cursor, dictionary: Dictionary) -> Bool {
  name = @name_start.chars_to(@name.end)
  name.size > 0
    and dictionary.era_names.row_of(name) == @name.row
    and @in_era.follows(@name.end)
    and @western.start.leads_to(@western.numeral_end)
    and (@is_era_first(start) or @is_western_first(start))
}

spec fn DualYear.is_era_first(self, start: Cursor) -> Bool {
  @name_start == start
    and is_bracketed(@in_era.numeral_end, @western.start, @western.numeral_end, @in_era.end)
}

spec fn DualYear.is_western_first(self, start: Cursor) -> Bool {
  @western.start == start
    and is_bracketed(@western.numeral_end, @name_start, @in_era.numeral_end, @in_era.end)
}

spec fn DualYear.wording(self, start: Cursor, fields: Fields) -> DualWording {
  is_era_first = @is_era_first(start)
  (first_end, from, to) = if is_era_first {
    (@in_era.numeral_end, @western.start, @western.numeral_end)
  } else {
    (@western.numeral_end, @name_start, @in_era.numeral_end)
  }

  DualWording {
    era: @name_start.chars_to(@name.end),
    era_year: Piece {
      gap: @name.end.chars_to(@in_era.start),
      numeral: @in_era.start.chars_to(@in_era.numeral_end),
    },
    western_year: @western.start.chars_to(@western.numeral_end),
    is_era_first,
    opening: first_end.chars_to(from),
    closing: to.chars_to(@in_era.end),
    month: piece_of(fields.month, @in_era.end),
    day: piece_of(fields.day, fields.month?.end else @in_era.end),
  }
}

proof fn dual_is_date(
  year: DualYear,
  fields: Fields,
  start: Cursor,
  figure: Figure,
  dictionary: Dictionary,
) {
  require year.is_written_at(start, dictionary) and fields.year == year.in_era
  require is_marked_after(fields.month, year.in_era.end, '月')
  require if fields.month is some(month) {
    is_marked_after(fields.day, month.end, '日')
  } else {
    fields.day is none
  }

  require figure.start == start.at and figure.end == fields.end().at
  require if figure.plain is some(plain) {
    figure.outcome is :date(date)
      and plain.bytes == plain_date(date)
      and has_count(year.western, date.year)
      and dictionary.eras.get(year.name.row) is some(era)
      and fields.mean_in_era(date, era)
  }

  claim is_right_date(figure, start.text, dictionary)

  wording = year.wording(start, fields)
  prove start.leads_to(fields.end())
  bytes_between(start, fields.end())
  prove wording.year_chars() == start.chars_to(year.in_era.end)
  prove wording.chars() == start.chars_to(fields.end())
  if figure.outcome is :date(date) {
    prove wording.has_form()
    prove wording.means(date, dictionary)
    date_meaning.dual_wording_is_date(wording, date, dictionary)
  }
}

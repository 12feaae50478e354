// Checks dates, and turns the years of an era into Western years.

import time
import ./flag { Flag }

// As much of a Gregorian date as was written.
pub data Date { year: Int? = none, month: Int? = none, day: Int? = none }

// The days of an era. One that has no `last_day` hasn't ended.
pub data Span { first_day: time.Date, last_day: time.Date? }

// Before this year, Japan's months were lunar, and didn't line up with the Gregorian ones.
const first_gregorian_year = 1873

const any_leap_year = 2000

// Returns true if `day` is one of the days that `date` stands for.
pub spec fn Date.covers(self, day: time.Date) -> Bool {
  (@year is none or @year == day.year)
    and (@month is none or @month == day.month)
    and (@day is none or @day == day.day)
}

spec fn ordinal(day: time.Date) -> Int { day.year * 10_000 + day.month * 100 + day.day }

pub spec fn Span.has(self, day: time.Date) -> Bool {
  ordinal(@first_day) <= ordinal(day)
    and if @last_day is some(last) { ordinal(day) <= ordinal(last) }
}

// Returns the first day that `date` stands for, or none if there's no such day.
pub fn Date.first_day(self) -> time.Date? {
  claim if result is some(first) { @covers(first) }
  claim if result is none {
    every day: time.Date { not @covers(day) }
  }

  time.Date.of(@year else any_leap_year, @month else 1, @day else 1)
}

// Returns the Western form of a date whose year counts from the start of `era`.
pub fn western_date(era: Span, era_year: Int, month: Int?, day: Int?) -> Date fails Flag {
  require day is none or month is not none

  // The era's first year is year 1, and the month and the day stay as they were.
  spec western_year = era.first_day.year + era_year - 1
  claim if succeeds { result.year is some(year) and year == western_year }
  claim if succeeds { result.month == month and result.day == day }

  // No date is made up, and none is moved to the wrong calendar.
  claim if succeeds {
    any real: time.Date { era.has(real) and result.covers(real) }
  }

  claim if succeeds { month is none or western_year >= 1873 }

  // Every other real date is accepted.
  claim every real: time.Date {
    if era.has(real) and real.year == western_year and Date { month, day }.covers(real) {
      succeeds or (month is not none and western_year < 1873)
    }
  }

  if era_year < 1 { fail Flag.outside_era }
  year = era_year.checked_add(era.first_day.year - 1) else fail Flag.no_such_date
  if month is not none and year < first_gregorian_year { fail Flag.lunar_calendar }

  date = Date { year, month, day }
  first = date.first_day() else fail Flag.no_such_date

  // An era may begin partway through the year or the month.
  earliest = if first < era.first_day { era.first_day } else { first }
  is_in_date = earliest.year == year
    and earliest.month == (month else earliest.month)
    and earliest.day == (day else earliest.day)
  if not is_in_date or (era.last_day is some(last) and last < earliest) { fail Flag.outside_era }

  date
}

fn span(first_day: Str, last_day: Str) -> Span {
  Span {
    first_day: time.Date.parse(first_day) else panic("a bad first day"),
    last_day: time.Date.parse(last_day),
  }
}

const meiji = span("1868-01-25", "1912-07-29")
const heisei = span("1989-01-08", "2019-04-30")
const reiwa = span("2019-05-01", "")

test "an era's first and last days are in it, and those beside them aren't" {
  expect western_date(heisei, 1, 1, 8) == Date { year: 1989, month: 1, day: 8 }
  expect western_date(heisei, 31, 4, 30) == Date { year: 2019, month: 4, day: 30 }
  expect western_date(heisei, 1, 1, 7) fails :outside_era
  expect western_date(heisei, 31, 5, 1) fails :outside_era
}

test "a year or a month is in an era if any of its days is" {
  expect western_date(heisei, 1, 1, none) == Date { year: 1989, month: 1 }
  expect western_date(heisei, 31, none, none) == Date { year: 2019 }
  expect western_date(reiwa, 1, 4, none) fails :outside_era
  expect western_date(heisei, each(0, 32), none, none) fails :outside_era
}

test "a date has to exist" {
  expect western_date(reiwa, 6, 2, 29) succeeds
  expect western_date(reiwa, 5, 2, 29) fails :no_such_date
  expect western_date(reiwa, 5, each(0, 13), none) fails :no_such_date
  expect western_date(reiwa, each(9000, Int.max_value()), none, none) fails :no_such_date
  expect Date { month: 2, day: 29 }.first_day() is not none
}

test "months before 1873 were lunar" {
  expect western_date(meiji, 5, 12, 2) fails :lunar_calendar
  expect western_date(meiji, 5, none, none) == Date { year: 1872 }
  expect western_date(meiji, 6, 1, 1) == Date { year: 1873, month: 1, day: 1 }
}

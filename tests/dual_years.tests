// Years that are written both ways, as in 令和5（2023）年.

import time
import /figures { Normalizer }
import /src/calendar { Date }
import /src/samples {
  converted, flagged, is_left_alone, normalize, outcome_of, read_sheet, sample_tables,
}
import /src/tables { Currency, Tables }
import ./years { in_any_digits, in_any_numerals }

fn originals(text: Str) -> List<Text> { normalize(text).records.map(record => record.original) }

// Returns the plain form of a text that has one record, of all of it.
fn whole_date(text: Str) -> Text {
  expect originals(text) == [text]
  converted(text)
}

test whole_date {
  "令和5（2023）年４月１日"           => "2023年4月1日"
  "令和5年（2023年）4月1日"           => "2023年4月1日"
  "昭和60 （ 1985 ） 年"              => "1985年"
  "令和 元 年　（ ２０１９ 年 ) 5 月" => "2019年5月"
  "令和五年（二千二十三年）"          => "2023年"
  "明治5（1872）年"                   => "1872年"
  "２０２３（令和５）年４月"          => "2023年4月"
  "二〇二三（令和五）年四月一日"      => "2023年4月1日"
  "二千二十三（令和五）年四月"        => "2023年4月"
  "2023(R5)年"                        => "2023年"
  "2023年（令和5年）4月1日"           => "2023年4月1日"
  "2019（令和元）年10月1日"           => "2019年10月1日"
}

test "a year and its brackets are one date with the month and the day" {
  text = "契約日は令和5（2023）年4月1日です"
  expect converted(text) == "契約日は2023年4月1日です"
  expect originals(text) == ["令和5（2023）年4月1日"]
  expect outcome_of(each(text, "令和5年（2023年）4月1日", "2023年（令和5年）4月1日"))
    == :date(Date { year: 2023, month: 4, day: 1 })
}

test "a space or a 度 after a dual year stays" {
  expect converted("平成10年（1998年） 設立") == "1998年 設立"

  fiscal = "令和5（2023）年度の売上は3億円"
  expect converted(fiscal) == "2023年度の売上は300000000円"
  expect originals(fiscal) == ["令和5（2023）年", "3億円"]
  expect normalize(fiscal).records[0].outcome == :date(Date { year: 2023 })
}

test "each end of a range of dual years is a date" {
  range = "令和3（2021）年4月〜令和5（2023）年3月"
  expect converted(range) == "2021年4月〜2023年3月"
  expect originals(range) == ["令和3（2021）年4月", "令和5（2023）年3月"]
}

test flagged {
  "令和5（2024）年４月１日"  => ("令和5（2024）年４月１日", :no_such_date)
  "令和5年（２５６６年）"    => ("令和5年（２５６６年）", :no_such_date)
  "令和5（2023）年2月29日"   => ("令和5（2023）年2月29日", :no_such_date)
  "平成31（2019）年5月1日"   => ("平成31（2019）年5月1日", :outside_era)
  "平成35（2023）年"         => ("平成35（2023）年", :outside_era)
  "明治5（1872）年12月2日"   => ("明治5（1872）年12月2日", :lunar_calendar)
  "令和十十（2023）年"       => ("令和十十（2023）年", :malformed_number)
  "昭和50年（1975年）代"     => ("昭和50年（1975年）代", :span_of_years)
  "令和3（2021）年〜5年"     => ("令和3（2021）年〜5年", :range)
  "3令和5（2023）年"         => ("令和5（2023）年", :unclear_edge)
  "2023年（令和4年）"        => ("2023年（令和4年）", :no_such_date)
  "2019（令和元）年4月"      => ("2019（令和元）年4月", :outside_era)
  "2021（令和3）年度から5年" => ("2021（令和3）年度から5年", :range)
}

// These brackets are no part of a date.
test converted {
  "令和5年度（2024年3月期）" => "2023年度（2024年3月期）"
  "令和5年度（2023年）"      => "2023年度（2023年）"
  "令和5年4月（2023年）"     => "2023年4月（2023年）"
  "令和5年（2023年4月）"     => "2023年（2023年4月）"
  "令和5年（2023年度）"      => "2023年（2023年度）"
  "令和5年（2023）"          => "2023年（2023）"
  "令和5年（3年）"           => "2023年（3年）"
  "令和5年\t（2023年）"      => "2023年\t（2023年）"
  "2023年（令和4年は赤字）"  => "2023年（2022年は赤字）"
  "2023年度（令和5年度）"    => "2023年度（2023年度）"
  "2023年4月1日（令和5年）"  => "2023年4月1日（2023年）"
  "3年（令和5年）"           => "3年（2023年）"
}

test "what only looks like a dual year has no record" {
  expect is_left_alone(each("第5（2023）号", "令和5（2023）", "令和5（2023年）", "令和5[2023]年"))
  expect is_left_alone(each("令和5（23）年", "令和5（02023）年", "令和3〜5（2023）年"))
  expect is_left_alone(each("2023（令和5）", "2023（令和4・5）年", "1832（天保3）年", "23（R5）年"))
}

test "a currency before a dual year doesn't make it an amount" {
  year = each("2023（令和5）年", "2023年（令和5年）")
  rest = each("", "度", "4月")
  expect converted("USD {year}{rest}") == "USD 2023年{rest}"
  expect converted("1,500 USD {year}{rest}") == "1500USD 2023年{rest}"
  expect converted("$5万及び{year}{rest}") == "$50000及び2023年{rest}"
}

test "a Western year that ends a longer numeral is flagged with it" {
  figure =
    each("2021〜2023（令和5）年４月", "1,500、2023年（令和5年）", "二〇二二・二〇二三（R5）年")
  expect flagged(each("", "$") + figure) == (figure, :range)
  expect flagged("統一2023年（令和5年）") == ("一2023年（令和5年）", :unclear_edge)
}

test "an era stays for a short year that has brackets of its own" {
  range = each("令和3（2021）年〜5（2023）年", "令和3年（2021年）4月から同5年（２０２３年）３月")
  expect flagged(range + "まで") == (range, :range)
}

test "a short year with brackets isn't linked to a year that's written only one way" {
  expect converted("令和3年〜5（2023）年") == "2021年〜5（2023）年"
}

test "a dual year needs no era from the date before it" {
  first = each("令和三年", "二千二十一年（令和三年）")
  expect converted("{first}から二千二十三年（令和五年）") == "2021年から2023年"
}

test "a hyphen after a dual year may be no minus" {
  year = each("令和5（2023）年", "2023（令和5）年", "令和5年(2023年 )", "2023年（令和5年）")
  amount = each("-", "－") + each("5万円", "¥5万")
  output = normalize(year + amount)
  expect output.text == "2023年{amount}"
  expect output.records[1].outcome == :flagged(:unclear_sign)
  expect converted("{year}△5万円、{year} -5万円") == "2023年-50000円、2023年 -50000円"
}

test "a hyphen after a dual year that's flagged may be no minus" {
  text = "令和5年（2024年）-5万円"
  expect read_sheet(text) == (text, "令和5年（2024年）=no_such_date -5万円=unclear_sign")
}

test "a hyphen may be no minus after a wrapped or exempt currency that ends as a dual year does" {
  var tables = Tables { ..sample_tables(), exempt_words: ["百円(年)"] }
  tables.currencies.push(Currency { word: "円(年)", code: "JPY", position: :suffix })
  text = each("1億⏎円(年)", "百円(年)") + "-2億円"
  expect read_sheet(text, tables).1.ends_with("-2億円=unclear_sign")
}

test "a hyphen is a minus after a bracket that isn't a dual year's" {
  expect converted("損益（令和5年）-5万円") == "損益（2023年）-50000円"
}

test "a dual year is held until its ending is clear, and no longer" {
  var normalizer = Normalizer(sample_tables())
  expect normalizer.push("設立は2023年（令和5年） ").text == "設立は"
  expect normalizer.push("4月です").text == "2023年4月です"
  expect normalizer.push("2023年（令和4年は").text == "2023年（2022年は"
  expect normalizer.push("第5（").text == "第5（"
}

// An underscore stands for a place where spaces may be.
const forms: List<Text> = ["E_(_W_)_年", "W_(_E_)_年", "E_年_(_W_年_)", "W_年_(_E_年_)"]

type Gap = Int where 0 <= it <= 2

// How a writer sets out the brackets.
data Layout { gaps: [Gap; 5], opens_wide: Bool, closes_wide: Bool }

fn Layout.in_any_form(self, era_year: Str, western_year: Str) -> Text {
  var text = ""
  for index, piece in each(forms).split('_').list() {
    if index > 0 { text.add(["", " ", "\u{3000} "][@gaps[index - 1]]) }
    text.add(match piece {
      "E" => era_year
      "W" => western_year
      "(" if @opens_wide => "（"
      ")" if @closes_wide => "）"
      else => piece
    })
  }

  text
}

// This model knows each era by the year that it's counted from, and by its first and last days.
table Era | word: Str | year_zero: Int | first: Str   | last: Str {
  taisho  | "大正"    | 1911           | "1912-07-30" | "1926-12-24"
  showa   | "昭和"    | 1925           | "1926-12-25" | "1989-01-07"
  heisei  | "Ｈ"      | 1988           | "1989-01-08" | "2019-04-30"
  reiwa   | "㋿"      | 2018           | "2019-05-01" | "9999-12-31"
}

type EarlyYear = Int where 1 <= it <= 15

test "each form of a dual year is one date in any numerals and layout" (
  era: Era,
  count: EarlyYear,
  layout: Layout,
) {
  year = era.year_zero + count
  numeral = if count == 1 and each(true, false) { "元" } else { in_any_numerals(count) }
  expect whole_date(layout.in_any_form(era.word + numeral, in_any_digits(year))) == "{year}年"
}

type EraYear = Int where 1 <= it <= 65
type DayOfYear = Int where 0 <= it <= 364

test "a date is converted just if its years agree and it was in its era" (
  era: Era,
  drawn: EraYear,
  days: DayOfYear,
  layout: Layout,
) {
  count = each(drawn, 1, 15, 31, 64)
  year = era.year_zero + count
  day = time.Date { year, month: 1, day: 1 }.plus_days(days) else panic("in range")
  slip = each(0, -1, 1, 543)
  rest = "{day.month}月{day.day}日"
  text = layout.in_any_form("{era.word}{count}", "{year + slip}") + rest
  if slip == 0 and era.first <= "{day}" <= era.last {
    expect whole_date(text) == "{year}年{rest}"
  } else {
    expect flagged(text).0 == text
  }
}

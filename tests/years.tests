// Writes years that don't say which Western year they are, and expects a flag on each.

import /src/samples { converted, flagged, is_left_alone, normalize }

const kanji_digits = "〇一二三四五六七八九"

fn in_digits(number: Int, digits: Str) -> Text {
  Text.from_chars("{number}".bytes.map(digit => digits.char_list()[Int(digit - '0')]))
}

pub fn in_any_digits(number: Int) -> Text {
  in_digits(number, each("0123456789", "０１２３４５６７８９", kanji_digits))
}

// A number below 100 may also be written with 十.
pub fn in_any_numerals(number: Int) -> Text {
  if number < 10 or each(true, false) { return in_any_digits(number) }
  tens = if number < 20 { "" } else { in_digits(number / 10, kanji_digits) }
  ones = if number % 10 == 0 { "" } else { in_digits(number % 10, kanji_digits) }
  "{tens}十{ones}"
}

type ShortYear = Int where 1 <= it <= 99

test "a short fiscal year is flagged wherever it stands" (number: ShortYear) {
  year = each(in_any_numerals(number), "元", "3〜{number}", "{number} ") + "年"
  before = each("", "令和3年度 ", "令和3年度\t", "令和3年度予算と", "令和3年度、4年度、", "天保")
  output = normalize("{before}{year}度の")
  expect output.text.ends_with("{year}度の")
  expect output.records.last()?.original == year
  expect output.records.last()?.outcome is some(:flagged(:missing_era))
}

test "a short fiscal year that's linked to an era's year is flagged with it" (number: ShortYear) {
  range = "令和3年度{each("〜", "、", "及び")}{in_any_numerals(number)}年"
  expect flagged(range + "度") == (range, :range)
}

test "an ordinal, a length of time or a longer number is left alone" (number: ShortYear) {
  short = in_any_numerals(number)
  expect is_left_alone(
    each(
      each("第", "第 ", "第1〜") + short + "年度",
      short + each("年度目", "年", "年間", "度"),
      each("{number + 99}", "2,0{number.zero_pad(2)}", "百") + "年度",
    )
  )
}

type WesternYear = Int where 1000 <= it <= 2199
type LateYear = Int where 2200 <= it <= 9999

// The Thai year 2567 had a 29 February, so no Western calendar can judge such a date.
test "a date with a late year and no era is flagged" (year: LateYear) {
  date = in_any_digits(year) + each("年", "年4月", "年４月１日", "年2月29日")
  expect flagged(each("", "仏暦", "皇紀") + date) == (date, :missing_era)
}

test "a year from 1000 to 2199 with no era is a Western one" (year: WesternYear) {
  rest = each("年", "年度", "年4月1日")
  expect converted(in_any_digits(year) + rest) == "{year}{rest}"
}

test "an era's year before 台 is a decade just if it's a multiple of ten" {
  number = each(1..=63)
  year = "昭和{in_any_numerals(number)}年"
  text = year + "台" + each("", "の", "風")
  if number % 10 == 0 {
    expect flagged(text) == (year + "台", :span_of_years)
  } else {
    expect converted(text) == text.replace(year, "{1925 + number}年")
  }
}

test "a first year or a month before 台 is no decade" {
  expect converted("令和元年台風19号") == "2019年台風19号"
  expect converted("平成30年9月台風") == "2018年9月台風"
}

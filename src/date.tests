import time
import ./samples { converted, flagged, is_left_alone, normalize, outcome_of }

test converted {
  "令和５年４月１日付"     => "2023年4月1日付"
  "平成三十一年四月三十日" => "2019年4月30日"
  "令和元年五月一日"       => "2019年5月1日"
  "昭和六四年一月七日"     => "1989年1月7日"
  "令和 6 年  2 月 29 日"  => "2024年2月29日"
  "平成廿五年度"           => "2013年度"
  "Ｈ３０年０３月期"       => "2018年3月期"
  "㋿2年"                  => "2020年"
  "改正平成20年"           => "改正2008年"
  "令和5年4〜6月"          => "2023年4〜6月"
  "令和5年3万円"           => "2023年30000円"
  "令和5年△3万円"          => "2023年-30000円"
  "二〇二三年一二月二三日" => "2023年12月23日"
  "二千二十三年四月"       => "2023年4月"
  "２０２３年度"           => "2023年度"
  "同年二月二十九日"       => "同年2月29日"
  "USD ２０２３年４月１日" => "USD 2023年4月1日"
  "¥R5.4.1"                => "¥2023年4月1日"
  "４．平成元年"           => "４．1989年"
  "二〇二三年度"           => "2023年度"
  "No.令和5年"             => "No.2023年"
  "１２月期"               => "12月期"
}

test "a record has the fields that were written" {
  expect outcome_of("令和5年4月1日") == :date(Date { year: 2023, month: 4, day: 1 })
  expect outcome_of("四月一日") == :date(Date { month: 4, day: 1 })
  expect outcome_of("平成元年") == :date(Date { year: 1989 })
}

test "names, lengths of time and plain dates are left alone" {
  names = [
    "四日市", "五月雨", "三日月", "明治大学", "昭和一桁", "大正製薬", "MONTH３年", "３ 月次報告",
  ]
  lengths = ["三年", "１０年間", "二千年の歴史", "３ヶ月", "５日", "同３〜５年", "１３月"]
  expect is_left_alone(
    each(names.list() + lengths.list() + ["2023年4月1日", "２０２３\u{ff0f}４\u{ff0f}１"])
  )
}

test flagged {
  "令和5年2月29日"             => ("令和5年2月29日", :no_such_date)
  "２０２３年１３月"           => ("２０２３年１３月", :no_such_date)
  "四月三十一日"               => ("四月三十一日", :no_such_date)
  "令和99999999999999999999年" => ("令和99999999999999999999年", :no_such_date)
  "平成３１年５月１日"         => ("平成３１年５月１日", :outside_era)
  "令和２０２３年"             => ("令和２０２３年", :outside_era)
  "明治百五十年"               => ("明治百五十年", :outside_era)
  "明治五年十二月二日"         => ("明治五年十二月二日", :lunar_calendar)
  "２３年４月１日"             => ("２３年４月１日", :missing_era)
  "天保三年四月"               => ("三年四月", :missing_era)
  "同２５年に退任"             => ("２５年", :missing_era)
  "令和5年十十月"              => ("令和5年十十月", :malformed_number)
  "令和３〜５年"               => ("令和３〜５年", :range)
  "3令和5年"                   => ("令和5年", :unclear_edge)
  "五令和5年"                  => ("令和5年", :unclear_edge)
  "令和１．０年"               => ("令和１．０年", :range)
  "1.令和5年"                  => ("令和5年", :unclear_edge)
}

type Days = Int where 0 <= it <= 60_000

// This model knows the eras by the year that each is counted from.
test "any day since 1873 reads back from its era's form" (days: Days) {
  day = time.Date { year: 1873, month: 1, day: 1 }.plus_days(days) else panic("in range")
  iso = "{day}"
  (era, year_zero) = if iso >= "2019-05-01" {
    ("令和", 2018)
  } else if iso >= "1989-01-08" {
    ("平成", 1988)
  } else if iso >= "1926-12-25" {
    ("昭和", 1925)
  } else if iso >= "1912-07-30" {
    ("大正", 1911)
  } else {
    ("明治", 1867)
  }

  month_and_day = "{day.month}月{day.day}日"
  expect converted("{era}{day.year - year_zero}年{month_and_day}") == "{day.year}年{month_and_day}"
}

test "a decade of an era isn't a Western decade" {
  expect flagged("昭和５０年代に") == ("昭和５０年代", :span_of_years)
  expect flagged("平成三十年間") == ("平成三十年間", :span_of_years)
}

test "an era stays if a later year relies on it" {
  range =
    each("令和３年〜５年", "令和3年度から同5年", "令和3年4月1日 - ５年３月３１日", "平成元年、二年")
  expect flagged(range + "まで") == (range, :range)
}

test "an era goes if what follows doesn't rely on it" {
  expect converted("平成30年〜令和5年") == "2018年〜2023年"
  expect converted("令和3年〜２０２３年") == "2021年〜2023年"
  expect converted("令和3年4月1日から5年間") == "2021年4月1日から5年間"
  expect converted("令和5年、3年ぶりに") == "2023年、3年ぶりに"
  expect converted("令和5年4月〜６月") == "2023年4月〜6月"
}

test "an era's short form is written out" {
  expect converted(each("R5.4.1", "Ｒ５．４．１", "R05/04/01", "令5.4.1")) == "2023年4月1日"
  expect converted("R元.5.1〜R2.3.31") == "2019年5月1日〜2020年3月31日"
  expect flagged("H31.5.1") == ("H31.5.1", :outside_era)
  expect flagged("R5.4.1〜5.4.30") == ("R5.4.1〜5.4.30", :range)
  expect flagged("R5..4") == ("R5..4", :malformed_number)
  expect is_left_alone(each("H2.5", "H2-3-4", "VER5.4.1", "R5.4.1b", "令和元"))
}

test "half of a pair of years isn't converted" {
  expect flagged("令和5年度及び6年度") == ("令和5年度及び6年", :range)
  expect converted("令和5年度及び令和6年度") == "2023年度及び2024年度"
}

test "an era stays past any word for a part of its year" {
  range = "令和3年{each("度末", "度", "期末", "期", "末日", "末", "分")}から5年"
  expect flagged(range) == (range, :range)
}

test "a length of time doesn't share the era before it" {
  length = "、5年" + each("間", "ぶり", "連続", "以内", "後", "前", "目")
  expect converted("令和3年{length}") == "2021年{length}"
}

test "a short date doesn't take its day from the next word" {
  expect flagged("R5.4.2十勝支店") == ("R5.4.2十", :unclear_edge)
}

test "a product's letter isn't an era" {
  expect flagged("プランS 3年契約") == ("S 3年", :unclear_edge)
}

test "an era stays for a year after a comma, or after a half-year" {
  range = each("令和5年，6年", "令和5年度上期〜6年")
  expect flagged(range + "度") == (range, :range)
}

test "a fiscal year doesn't lose its era without a flag" {
  headings = normalize("令和3年度 4年度 5年度")
  expect headings.text == "2021年度 4年度 5年度"
  expect headings.records.map(record => record.original) == ["令和3年", "4年", "5年"]
  expect headings.records.map(record => record.outcome)
    == [:date(Date { year: 2021 }), :flagged(:missing_era), :flagged(:missing_era)]

  first = normalize("平成30年度 元年度")
  expect first.text == "2018年度 元年度"
  expect first.records.map(record => record.original) == ["平成30年", "元年"]
  expect first.records[1].outcome == :flagged(:missing_era)
}

test "a count of fiscal years needs no era" {
  expect is_left_alone(each("第２年度", "3年度目", "初年度"))
}

test "a fiscal year's target needs an era" {
  output = normalize("令和3年度目標 4年度目標")
  expect output.text == "2021年度目標 4年度目標"
  expect output.records.map(record => record.original) == ["令和3年", "4年"]
  expect output.records[1].outcome == :flagged(:missing_era)
  expect is_left_alone("第4年度目標")
}

test "a Thai year isn't a Western one" {
  expect flagged("仏暦２５６６年４月１日") == ("２５６６年４月１日", :missing_era)
  expect flagged("2566年4月1日") == ("2566年4月1日", :missing_era)
  expect flagged("２２００年") == ("２２００年", :missing_era)
  expect converted("２１９９年") == "2199年"
}

test "a misspelled decade isn't one year" {
  expect flagged("昭和五十年台の") == ("昭和五十年台", :span_of_years)
  expect converted("令和5年台風7号") == "2023年台風7号"
}

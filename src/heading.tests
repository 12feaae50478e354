import ./samples {
  amounts_in, converted, flagged, is_left_alone, normalize, read_sheet, sample_tables,
}
import ./tables { Tables }

test "a heading stays as written, and its unit is flagged if it has a scale" {
  unit = each("千", "万", "百万", "千万", "億", "十億", "兆") + each("円", "米ドル", " ＵＳＤ")
  text = "（単位：{unit}）" + each("", "\n", "\r\n")
  expect flagged(text) == (unit, :unit_heading)
  expect normalize(text, Tables { ..sample_tables(), label_words: [] }) == normalize(text)
}

test "a heading with no scale has no record" { expect is_left_alone("（単位：円）\n") }

test "a heading may have spaces and brackets, and text in its line's first cell" {
  (open, close) =
    each(("", ""), ("(", ")"), ("（ ", "　）"), ("【", "】"), ("［", "］"), ("＜", "＞"))
  heading =
    open + each("単位", "金額単位", "単　位", "金 額  単 位") + each(":", " ： ") + "千万円" + close
  text = each("", "損益計算書", "計画\t", "\t \t ") + heading + each("", " \t\t\n")
  expect flagged(text) == ("千万円", :unit_heading)
}

test "a unit with a scale is flagged in what's nearly a heading, and no table is read" {
  line = each(
    each("単位：千万円です", "単位： 千万円です", "（単位：千万円、％）", "（単位：千万円）\t注"),
    each("単位：千万円）", "（単位：千万円］"),
    each("科目\t金額（単位：千万円）", "科目\t注\t単位：千万円", "科目\t（単位：千万円"),
  )

  unit = each("千万円", "億円", "百万円")
  expect flagged(line.replace("千万円", unit) + each("", "\n甲\t1")) == (unit, :unit_heading)
}

test "only a scaled unit that's straight after 単位 and a colon is flagged for being there" {
  text = each("単位 千万円", "単位：\t千万円", "単\t位：千万円", "資本金は千万円です")
  expect converted(text) == text.replace("千万円", "10000000円")
  expect converted("取引単位：5千万円") == "取引単位：50000000円"
  expect is_left_alone("（単位：円、％）")
}

test "a unit after 単位 and a colon keeps its currency from a number after it" {
  expect flagged("単位：千USD 1,500") == ("千USD", :unit_heading)
}

test "a dash straight after a flagged unit is punctuation" {
  expect normalize("単位：百万円-5万円").text == "単位：百万円-50000円"
  expect read_sheet("単位：千US$-5万円") == ("単位：千US$-50000円", "千US$=unit_heading 5万円=JPY")
  expect amounts_in("単位：千US$-5万円") == ["50000 JPY"]
}

test "an exempt unit has no record" {
  tables = Tables { ..sample_tables(), exempt_words: ["千万円"] }
  expect normalize("単位：千万円" + each("", "、％"), tables).records == []
}

test "a prefix and a scale are a unit, though they make no heading" {
  expect flagged("（単位：US$百万）\n売上高\t1,500") == ("US$百万", :unit_heading)
  expect flagged("（単位：千US$）") == ("千US$", :unit_heading)
  expect flagged("売上高 USD百万") == ("USD百万", :unit_heading)
}

test "a prefix and a numeral that's more than a scale are an amount" {
  expect converted("US$1百万") == "US$1000000"
  expect converted("¥千五百") == "¥1500"
}

test "a prefix and a scale are an amount if they have a sign or a suffix" {
  expect converted("△US$百万、¥▲千、$百万ドル") == "-US$1000000、-¥1000、$1000000ドル"
  expect converted("単位：¥千五百") == "単位：¥1500"
}

test "in prose, a prefix and a scale that would be no amount aren't flagged as a unit" {
  expect is_left_alone(
    each("売上高 千US$", "（千US$建て）", "［千US$］", "甲\t千US$\t", "（千EUROPE）")
  )
  expect normalize("単位：円\n千US$\n単位：千EUROPE").records == []
  expect flagged("計 ¥万") == ("¥万", :malformed_number)
  expect flagged("（HK$百万）") == ("$百万", :unclear_edge)
  expect flagged("△（US$百万）") == ("△（US$百万", :unclear_sign)
}

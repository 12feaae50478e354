import ./figure { Heading }
import ./samples { normalize, read_sheet, records_in, sample_tables, with_blanks }
import ./tables { Tables }

const statement = "損益計算書（単位：百万円）⏎⏎科目→令和4年度→令和5年度⏎売上高→12,345→１３，５７９⏎営業損益→－→△ 58⏎"

test "a table's number cells are converted by its heading, and only once" {
  plain = "損益計算書（単位：百万円）⏎⏎科目→2022年度→2023年度⏎売上高→12345000000円→13579000000円⏎営業損益→－→-58000000円⏎"
  expect read_sheet(statement)
    == (plain, "百万円=unit_heading 令和4年=date 令和5年=date 12,345=JPY １３，５７９=JPY △ 58=JPY")
  expect read_sheet(plain) == (plain, "百万円=unit_heading")
}

test "a converted cell's record gives its heading's unit and offset" {
  heading = some(Heading { unit: "百万円", offset: 27 })
  expect normalize(with_blanks(statement)).records.map(record => record.heading)
    == [none, none, none, heading, heading, heading]
}

test "a heading needs no brackets or scale" {
  expect read_sheet("単位：億円⏎計→1.5")
    == ("単位：億円⏎計→150000000円", "億円=unit_heading 1.5=JPY")
  expect read_sheet("計画→（金額単位：円）⏎計→-1200")
    == ("計画→（金額単位：円）⏎計→-1200円", "-1200=JPY")
}

test "a first cell, or one with its own currency, isn't scaled" {
  text = "→→(単位:千米ドル)→⏎1→北米→1,750.5→0→3万円"
  expect read_sheet(text)
    == (
      "→→(単位:千米ドル)→⏎1→北米→1750500米ドル→0米ドル→30000円",
      "千米ドル=unit_heading 1,750.5=USD 0=USD 3万円=JPY",
    )
  expect normalize(with_blanks(text, "\n")).records.last()?.heading is none
}

// Where a table begins and ends.

test "no table is read while there are no label words" {
  expect read_sheet(statement, Tables { ..sample_tables(), label_words: [] })
    == (
      statement.replace("令和4", "2022").replace("令和5", "2023"),
      "百万円=unit_heading 令和4年=date 令和5年=date",
    )
}

test "a table isn't read if its heading has no plain unit or isn't alone, or it has no tabs" {
  text = each(
    each("（単位：千円、％）", "（単位：千バーツ）", "科目→金額（単位：千円）") + "⏎甲→1",
    "（単位：千円）⏎甲 1",
  )

  (plain, records) = read_sheet(text)
  expect plain == text and not records.contains("1=")
}

test "a table ends at a blank line, a line with no tab or any 単位" {
  ending = each("→→⏎", "⏎", " ⏎", "注⏎", "（単位：千株）→⏎", "丙→百株単位⏎", "単位")
  expect records_in("甲→1⏎{ending}乙→2") == "1=JPY"
  expect records_in("甲→1→単位→2") == "1=JPY"
  expect records_in("注⏎乙→2") == ""
}

test "the next heading begins a table of its own" {
  expect read_sheet("（単位：千円）⏎甲→1⏎（単位：百万円）⏎ →⏎乙→2").0
    == "（単位：千円）⏎甲→1000円⏎（単位：百万円）⏎ →⏎乙→2000000円"
}

test "a heading that's spaced out still ends a table, and begins its own" {
  expect read_sheet("（単位：千円）⏎甲→1⏎（単　位：百万円）→⏎乙→2").0
    == "（単位：千円）⏎甲→1000円⏎（単　位：百万円）→⏎乙→2000000円"
  expect read_sheet("（金 額 単 位：千万円）⏎甲→1").0 == "（金 額 単 位：千万円）⏎甲→10000000円"
}

// How a number cell and the figures beside it bear on each other.

test "a cell after a sign is unclear, if they're on one line" {
  sign = each("△", "▼ ", "マイナス", "ﾏｲﾅｽ", "増減は▲", "△約", "△（")
  expect records_in("{sign}→{each("", " → ")}40→5") == "40=unclear_cell 5=JPY"
  expect records_in("甲→{sign}⏎→40") == "40=JPY"
  expect records_in("甲→−→40") == "40=JPY"
}

test "a number cell casts doubt on an amount that may be the rest of it" {
  expect records_in("甲→(1)→百万円の") == "(1)=unclear_cell 百万円=unclear_edge"
  expect records_in("甲→1⏎2万円→") == "1=JPY 2万円=unclear_edge"
}

test "a number cell that ends in a sign or a thousands comma casts doubt on the next amount" {
  (lead, amount) = each(("", "3万円"), ("", "△3万円"), ("約", "3万円"), ("（およそ ", "¥3万"))
  cell = each("5▲", "5±", "5△(", "5Δ", "5マイナス")
  expect records_in("甲→{cell}→{lead}{amount}") == "{cell}=unclear_cell {amount}=unclear_sign"
  expect records_in("甲→5▲→売上3万円") == "5▲=unclear_cell 3万円=JPY"
  expect records_in("甲→1,⏎234万円→5") == "1,=unclear_cell 234万円=unclear_edge 5=JPY"
}

test "a figure ends before a number cell, and may still take in any other" {
  expect records_in("甲→¥△ → →40 (1)→5") == "¥△=unclear_sign 40 (1)=unclear_cell 5=JPY"
  expect records_in("甲→△→40円→5") == "△→40円=unclear_sign 5=JPY"
}

test "a line break and a tab within a figure still count" {
  expect records_in("甲→→比率→1億⏎2万円→3→4") == "1億⏎2万円=unclear_edge 3=JPY 4=other_unit"
  expect records_in("甲→→比率⏎△→1円→2") == "△→1円=unclear_sign 2=other_unit"
}

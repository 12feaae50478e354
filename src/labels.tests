import ./samples { read_sheet, records_in, sample_tables }
import ./tables { Tables }

test "a cell that isn't in the heading's unit is flagged" {
  rows = "科目→金額→構成比⏎利益率→5.0%→1.5⏎売上→1,200→45.2⏎従業員数→30⏎北米（USD）→7⏎単体（円）→9⏎国内（千円）→8"
  expect read_sheet("（単位：千円）⏎{rows}").0
    == "（単位：千円）⏎" + rows.replace("1,200", "1200000円").replace("8", "8000円")
  expect records_in(rows)
    == "1.5=other_unit 1,200=JPY 45.2=other_unit 30=other_unit 7=other_unit 9=other_unit 千円=unit_heading 8=JPY"
}

test "a marked cell is flagged other_unit, even if it may be a date or has an odd sign" {
  expect records_in("利益率→2023.3→Δ1.5") == "2023.3=other_unit Δ1.5=other_unit"
}

test "a mark reaches just the cells to its right and below it" {
  mark = each(
    each(sample_tables().label_words),
    each("（％）", "5 %", "ｘ比y", "円", " ¥ ", "米ドル", "US$", "北米（ ＵＳＤ ）", "(注)(JPY)計"),
  )

  expect records_in("甲→1→2→3⏎乙→4→{mark}→→(5)⏎丙→6⏎丁→7→8→9")
    == "1=JPY 2=JPY 3=JPY 4=JPY (5)=other_unit 6=JPY 7=JPY 8=other_unit 9=JPY"
}

test "a mark in another table, or on the heading's line, doesn't count" {
  expect records_in("甲→比率⏎利益率の表（単位：円）⏎乙→1") == "1=JPY"
}

test "a number cell's label word marks other cells, and not itself" {
  tables = Tables { ..sample_tables(), label_words: ["#"] }
  expect records_in("甲→#1→2", tables) == "#1=unclear_cell 2=other_unit"
}

test "what only looks like a mark is none" {
  cell = each(
    "5%",
    "５％",
    "円建て",
    "（円建て）",
    "北米［USD］",
    "(USD",
    "銭",
    "（千 JPY）",
    "千日本円",
  )
  expect records_in("甲→{cell}→1⏎乙→2").ends_with("1=JPY 2=JPY")
  expect read_sheet("単位：円⏎¥→（JPY）→1").1 == "1=JPY"
}

// Units that mark cells.

test "a unit differs in its scale or its currency" {
  unit = each("万円", "百万円", "千ドル", "千 USD")
  expect records_in("{each(unit, "国内（{unit}）")}→1").ends_with(" 1=other_unit")
}

test "a unit that's written with a prefix is flagged, and marks cells if it differs" {
  labels = "（単位：百万円）⏎科目→本社→北米（千US$）→欧州（EUR 百万）→USD千→国内（¥百万）⏎"
  flags =
    ["百万円", "千US$", "EUR 百万", "USD千", "¥百万"].map(unit => "{unit}=unit_heading").join(" ")
  expect read_sheet("{labels}売上高→1→2→3→4→5")
    == (
      "{labels}売上高→1000000円→2→3→4→5000000円",
      "{flags} 1=JPY 2=other_unit 3=other_unit 4=other_unit 5=JPY",
    )
}

test "a unit is compared with the heading's by its scale and its currency, however it's written" {
  rows = "（単位：千円）⏎（千万ドル）→1⏎（万 €）→2⏎（ EUR ）→3⏎"
  expect read_sheet("{rows}（千 ¥）→4⏎（JPY千）→5")
    == (
      "{rows}（千 ¥）→4000円⏎（JPY千）→5000円",
      "千円=unit_heading 千万ドル=unit_heading 1=other_unit 万 €=unit_heading 2=other_unit 3=other_unit 千 ¥=unit_heading 4=JPY JPY千=unit_heading 5=JPY",
    )
}

test "on a line with no tab, a lone unit is flagged only if it would be an amount" {
  expect read_sheet("単位：円⏎千万円⏎") == ("単位：円⏎千万円⏎", "千万円=unit_heading")
  expect read_sheet("単位：円⏎千万US$⏎") == ("単位：円⏎千万US$⏎", "")
  expect read_sheet("単位：円⏎千万US$→1")
    == ("単位：円⏎千万US$→1", "千万US$=unit_heading 1=other_unit")
}

test "a stray carriage return doesn't make a later cell its line's first" {
  expect records_in("→␍千万US$") == "千万US$=unit_heading"
}

test "a unit that marks cells isn't rewritten, so it still marks them in a second push" {
  cell = each("千万円", " 千万円 ", "海外（千万円）", "( 千万円 )の")
  text = "（単位：千円）⏎{each("", "甲→")}{cell}→5"
  expect read_sheet(text) == (text, "千円=unit_heading 千万円=unit_heading 5=other_unit")
  expect records_in("千万円の→賞金千万円→(千万円超)→5") == "千万円=JPY 千万円=JPY 千万円=JPY 5=JPY"
}

// Label words.

test "a label word within an exempt word is no mark, and one that only overlaps it is" {
  tables = Tables { ..sample_tables(), exempt_words: ["日比谷", "日本人"] }
  expect records_in("日比谷店→1⏎日本人数→2⏎日比谷比→3", tables) == "1=JPY 2=other_unit 3=other_unit"
}

test "a label word that's spaced out still marks cells" {
  text = "（単位：千円）⏎品名→数　量→金　額⏎鋼材→100→1,500⏎従 業 員 数→7→8"
  expect read_sheet(text)
    == (
      text.replace("1,500", "1500000円"),
      "千円=unit_heading 100=other_unit 1,500=JPY 7=other_unit 8=other_unit",
    )
}

test "the spaces that a label word is listed with make no difference" {
  tables = Tables { ..sample_tables(), label_words: [each("per share", "数　量")] }
  expect records_in("{each("per share 数　量", "pershare 数量", "per  sha re 数 量")}→1", tables)
    == "1=other_unit"
}

test "a tab or a line break parts a label word or 単位" {
  expect records_in("数→量→1⏎単→位→2⏎甲→数⏎量→3→単⏎位→4") == "1=JPY 2=JPY 3=JPY 4=JPY"
}

test "a currency or an exempt word that's spaced out isn't found" {
  tables = Tables { ..sample_tables(), exempt_words: ["日比谷"] }
  expect records_in("北米（ド ル）→1⏎日 比 谷→2", tables) == "1=JPY 2=other_unit"
}

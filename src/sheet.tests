import ./figure { Heading }
import ./samples { normalize, sample_tables, with_blanks }
import ./tables { Tables }

fn shown(text: Str, line_break: Str) -> Text { text.replace("\t", "→").replace(line_break, "⏎") }

// Returns the normalized text, and each record as its wording and its flag or currency.
fn read(text: Str, tables: Tables = sample_tables()) -> (Text, Text) {
  line_break = each("\n", "\r\n")
  output = normalize(with_blanks(text, line_break), tables)
  records = output.records.map(record => match record.outcome {
    :amount(amount) => "{record.original}={amount.currency}"
    :date(_) => "{record.original}=date"
    :flagged(flag) => "{record.original}={flag.name}"
  })

  (shown(output.text, line_break), shown(records.join(" "), line_break))
}

const statement = "損益計算書（単位：百万円）⏎⏎科目→令和4年度→令和5年度⏎売上高→12,345→１３，５７９⏎営業損益→－→△ 58⏎"

test "a table's number cells are converted by its heading, and only once" {
  plain = "損益計算書（単位：百万円）⏎⏎科目→2022年度→2023年度⏎売上高→12345000000円→13579000000円⏎営業損益→－→-58000000円⏎"
  expect read(statement)
    == (plain, "百万円=unit_heading 令和4年=date 令和5年=date 12,345=JPY １３，５７９=JPY △ 58=JPY")
  expect read(plain) == (plain, "百万円=unit_heading")
}

test "a converted cell's record gives its heading's unit and offset" {
  heading = some(Heading { unit: "百万円", offset: 27 })
  expect normalize(with_blanks(statement)).records.map(record => record.heading)
    == [none, none, none, heading, heading, heading]
}

test "no table is read while there are no label words" {
  expect read(statement, Tables { ..sample_tables(), label_words: [] })
    == (
      statement.replace("令和4", "2022").replace("令和5", "2023"),
      "百万円=unit_heading 令和4年=date 令和5年=date",
    )
}

test "a first cell, or one with its own currency, isn't scaled" {
  text = "→→(単位:千米ドル)→⏎1→北米→1,750.5→0→3万円"
  expect read(text)
    == (
      "→→(単位:千米ドル)→⏎1→北米→1750500米ドル→0米ドル→30000円",
      "千米ドル=unit_heading 1,750.5=USD 0=USD 3万円=JPY",
    )
  expect normalize(with_blanks(text, "\n")).records.last()?.heading is none
}

test "a heading needs no brackets or scale" {
  expect read("単位：億円⏎計→1.5") == ("単位：億円⏎計→150000000円", "億円=unit_heading 1.5=JPY")
  expect read("計画→（金額単位：円）⏎計→-1200") == ("計画→（金額単位：円）⏎計→-1200円", "-1200=JPY")
}

test "a cell that isn't clearly one amount is flagged" {
  text = "（単位：千円）⏎計→2023→2,023→(120)→1,23→▼5→※1 650→△→40"
  flags = ["(120)", "1,23", "▼5", "※1 650", "40"].map(cell => "{cell}=unclear_cell").join(" ")
  expect read(text)
    == (text.replace("2,023", "2023000円"), "千円=unit_heading 2023=unclear_cell 2,023=JPY {flags}")
}

// Returns the records after the heading's, for some rows in thousands of yen.
fn records_in(rows: Str, tables: Tables = sample_tables()) -> Text {
  read("（単位：千円）⏎{rows}", tables).1.trim_prefix("千円=unit_heading").trim()
}

test "a table ends at a blank line, a line with no tab or any 単位" {
  ending = each("→→⏎", "⏎", " ⏎", "注⏎", "（単位：千株）→⏎", "丙→百株単位⏎", "単位")
  expect records_in("甲→1⏎{ending}乙→2") == "1=JPY"
  expect records_in("甲→1→単位→2") == "1=JPY"
  expect records_in("注⏎乙→2") == ""
}

test "the next heading begins a table of its own" {
  expect read("（単位：千円）⏎甲→1⏎（単位：百万円）⏎ →⏎乙→2").0
    == "（単位：千円）⏎甲→1000円⏎（単位：百万円）⏎ →⏎乙→2000000円"
}

test "a table isn't read if its heading has no plain unit or isn't alone, or it has no tabs" {
  text = each(
    each("（単位：千円、％）", "（単位：千バーツ）", "科目→金額（単位：千円）") + "⏎甲→1",
    "（単位：千円）⏎甲 1",
  )

  (plain, records) = read(text)
  expect plain == text and not records.contains("1=")
}

test "a cell's spaces stay, and a minus may have some after it" {
  sign = each("△", "▲", "-", "－", "−") + each("", " \u{3000}")
  expect read("単位：円⏎甲→ {sign}1.50　→") == ("単位：円⏎甲→ -1.50円　→", "{sign}1.50=JPY")
}

test "a cell may be a year if it's just four digits from 1900 to 2199" {
  year = each("1900", "２１９９")
  expect records_in("甲→{year}") == "{year}=unclear_cell"
  number = each("1899", "2200", "△2023", "2023.0", "12023")
  expect records_in("甲→{number}") == "{number}=JPY"
}

test "a year and a month with a point between may be a date" {
  dates = "（単位：百万円）⏎科目→2023.3→２０２４．０３→2024.12⏎"
  expect read("{dates}売上高→1,000→1,100→1,200")
    == (
      "{dates}売上高→1000000000円→1100000000円→1200000000円",
      "百万円=unit_heading 2023.3=unclear_cell ２０２４．０３=unclear_cell 2024.12=unclear_cell 1,000=JPY 1,100=JPY 1,200=JPY",
    )
}

test "a cell of six or eight digits may be a date, even if the month lacks that day" {
  dates = "（単位：千円）⏎甲社→20230401→202304→20230231→"
  expect read("{dates}1,100")
    == (
      "{dates}1100000円",
      "千円=unit_heading 20230401=unclear_cell 202304=unclear_cell 20230231=unclear_cell 1,100=JPY",
    )
}

test "a cell that's only nearly a date is an amount" {
  expect read("（単位：千円）⏎計→2,023.3→△2023.3→2023.13→2023.0→202313→20230432→23.3").0
    == "（単位：千円）⏎計→2023300円→-2023300円→2023130円→2023000円→202313000円→20230432000円→23300円"
}

test "a number cell with anything but one well-formed number is unclear" {
  cell = each("007", ".5", "5.", "1 234", "1 2", "3〜5", "+5", "△△5", "5△", "–5", "2023/4/1", "£5")
  expect records_in("甲→{cell}⏎") == "{cell}=unclear_cell"
}

test "a cell after a sign is unclear, if they're on one line" {
  sign = each("△", "▼ ", "マイナス", "ﾏｲﾅｽ", "増減は▲", "△約", "△（")
  expect records_in("{sign}→{each("", " → ")}40→5") == "40=unclear_cell 5=JPY"
  expect records_in("甲→{sign}⏎→40") == "40=JPY"
  expect records_in("甲→−→40") == "40=JPY"
}

test "a cell with wording, or any currency but one prefix, is no number cell" {
  expect records_in(
    "甲→{each("5%", "５ ％", "5千", "5a", "δ5", "5ｹ", "5〇", "$$5", "USD $5", "5 €", "－")}"
  ) == ""
}

test "a cell with a sign that's a letter or kana is flagged" {
  text = "（単位：千円）⏎計→Δ58→ー58→マイナス 58→ー→5→ルート7"
  expect read(text)
    == (
      text.replace("→5→", "→5000円→"),
      "千円=unit_heading Δ58=unclear_cell ー58=unclear_cell マイナス 58=unclear_cell 5=JPY",
    )
}

test "a marked cell is flagged other_unit, even if it may be a date or has an odd sign" {
  expect records_in("利益率→2023.3→Δ1.5") == "2023.3=other_unit Δ1.5=other_unit"
}

test "an exempt cell has no record, and one that overlaps an exempt word is flagged" {
  tables = Tables { ..sample_tables(), exempt_words: ["109", "7-11"] }
  expect records_in("甲→109→7-11→1,109→19", tables) == "1,109=overlaps_exempt_word 19=JPY"
}

test "a cell is judged at its first 。 after a digit" {
  expect records_in("甲→1。→。→※。 2→3。です→注。4→5")
    == "1。=unclear_cell 2=unclear_cell 3。=unclear_cell 5=JPY"
  expect records_in("甲→マイナス。1→Δ。2→マイ。3→マイ。ナス4→注マイナス。5")
    == "1=unclear_cell 2=unclear_cell"
}

test "a number cell casts doubt on an amount that may be the rest of it" {
  expect records_in("甲→(1)→百万円の") == "(1)=unclear_cell 百万円=unclear_edge"
  expect records_in("甲→1⏎2万円→") == "1=JPY 2万円=unclear_edge"
}

test "a cell that isn't in the heading's unit is flagged" {
  rows = "科目→金額→構成比⏎利益率→5.0%→1.5⏎売上→1,200→45.2⏎従業員数→30⏎北米（USD）→7⏎単体（円）→9⏎国内（千円）→8"
  expect read("（単位：千円）⏎{rows}").0
    == "（単位：千円）⏎" + rows.replace("1,200", "1200000円").replace("8", "8000円")
  expect records_in(rows)
    == "1.5=other_unit 1,200=JPY 45.2=other_unit 30=other_unit 7=other_unit 9=other_unit 千円=unit_heading 8=JPY"
}

test "a mark reaches just the cells to its right and below it" {
  mark = each(
    each(sample_tables().label_words),
    each("（％）", "5 %", "ｘ比y", "円", " ¥ ", "米ドル", "US$", "北米（ ＵＳＤ ）", "(注)(JPY)計"),
  )

  expect records_in("甲→1→2→3⏎乙→4→{mark}→→(5)⏎丙→6⏎丁→7→8→9")
    == "1=JPY 2=JPY 3=JPY 4=JPY (5)=other_unit 6=JPY 7=JPY 8=other_unit 9=JPY"
}

test "a unit differs in its scale or its currency" {
  unit = each("万円", "百万円", "千ドル", "千 USD")
  expect records_in("{each(unit, "国内（{unit}）")}→1").ends_with(" 1=other_unit")
}

test "what only looks like a mark is none" {
  cell = each(
    "5%",
    "５％",
    "円建て",
    "（円建て）",
    "北米［USD］",
    "(USD",
    "銭",
    "（千 JPY）",
    "千日本円",
  )
  expect records_in("甲→{cell}→1⏎乙→2").ends_with("1=JPY 2=JPY")
  expect read("単位：円⏎¥→（JPY）→1").1 == "1=JPY"
}

test "a label word within an exempt word is no mark, and one that only overlaps it is" {
  tables = Tables { ..sample_tables(), exempt_words: ["日比谷", "日本人"] }
  expect records_in("日比谷店→1⏎日本人数→2⏎日比谷比→3", tables) == "1=JPY 2=other_unit 3=other_unit"
}

test "a number cell's label word marks other cells, and not itself" {
  tables = Tables { ..sample_tables(), label_words: ["#"] }
  expect records_in("甲→#1→2", tables) == "#1=unclear_cell 2=other_unit"
}

test "a mark in another table, or on the heading's line, doesn't count" {
  expect records_in("甲→比率⏎利益率の表（単位：円）⏎乙→1") == "1=JPY"
}

test "a number cell that ends in a sign or a thousands comma casts doubt on the next amount" {
  (lead, amount) = each(("", "3万円"), ("", "△3万円"), ("約", "3万円"), ("（およそ ", "¥3万"))
  cell = each("5▲", "5±", "5△(", "5Δ", "5マイナス")
  expect records_in("甲→{cell}→{lead}{amount}") == "{cell}=unclear_cell {amount}=unclear_sign"
  expect records_in("甲→5▲→売上3万円") == "5▲=unclear_cell 3万円=JPY"
  expect records_in("甲→1,⏎234万円→5") == "1,=unclear_cell 234万円=unclear_edge 5=JPY"
}

test "a figure ends before a number cell, and may still take in any other" {
  expect records_in("甲→¥△ → →40 (1)→5") == "¥△=unclear_sign 40 (1)=unclear_cell 5=JPY"
  expect records_in("甲→△→40円→5") == "△→40円=unclear_sign 5=JPY"
}

test "a line break and a tab within a figure still count" {
  expect records_in("甲→→比率→1億⏎2万円→3→4") == "1億⏎2万円=unclear_edge 3=JPY 4=other_unit"
  expect records_in("甲→→比率⏎△→1円→2") == "△→1円=unclear_sign 2=other_unit"
}

test "a unit that marks cells isn't rewritten, so it still marks them in a second push" {
  cell = each("千万円", " 千万円 ", "海外（千万円）", "( 千万円 )の")
  text = "（単位：千円）⏎{each("", "甲→")}{cell}→5"
  expect read(text) == (text, "千円=unit_heading 千万円=unit_heading 5=other_unit")
  expect records_in("千万円の→賞金千万円→(千万円超)→5") == "千万円=JPY 千万円=JPY 千万円=JPY 5=JPY"
}

test "a cell with a prefix may or may not have its table's scale" {
  sales = "（単位：千ドル）⏎売上高→$1,500→△US$ 20→$(30)→$1500⏎"
  flags = ["$1,500", "△US$ 20", "$(30)", "$1500"].map(cell => "{cell}=unclear_cell").join(" ")
  expect read("{sales}原価→1,000→2→3→4")
    == (
      "{sales}原価→1000000ドル→2000ドル→3000ドル→4000ドル",
      "千ドル=unit_heading {flags} 1,000=USD 2=USD 3=USD 4=USD",
    )
}

test "a marked cell with a prefix is flagged other_unit, and one with wording is prose" {
  expect read("（単位：千ドル）⏎単価→$15⏎備考→$1.5百万→1,500ドル→約$2,000")
    == (
      "（単位：千ドル）⏎単価→$15⏎備考→$1500000→1500ドル→約$2000",
      "千ドル=unit_heading $15=other_unit $1.5百万=USD 1,500ドル=USD $2,000=USD",
    )
}

test "a prefix and a number are read as prose is in a first cell, or under no scale" {
  expect read("（単位：ドル）⏎売上高→$1,500") == ("（単位：ドル）⏎売上高→$1500", "$1,500=USD")
  expect records_in("$1,500→2") == "$1,500=USD 2=JPY"
}

test "a cell with a prefix has one record, even after a sign or with a 。 in it" {
  expect records_in("甲→△→US$ 40→5") == "△=unclear_sign US$ 40=unclear_cell 5=JPY"
  expect records_in("甲→$1。→※。$2→US$。3→※。USD。。4→ドル。5→USD。EUR。6")
    == "$1。=unclear_cell $2=unclear_cell 3=unclear_cell 4=unclear_cell"
  expect read("単位：円⏎甲→US$。3").1 == ""
}

test "a unit that's written with a prefix is flagged, and marks cells if it differs" {
  labels = "（単位：百万円）⏎科目→本社→北米（千US$）→欧州（EUR 百万）→USD千→国内（¥百万）⏎"
  flags =
    ["百万円", "千US$", "EUR 百万", "USD千", "¥百万"].map(unit => "{unit}=unit_heading").join(" ")
  expect read("{labels}売上高→1→2→3→4→5")
    == (
      "{labels}売上高→1000000円→2→3→4→5000000円",
      "{flags} 1=JPY 2=other_unit 3=other_unit 4=other_unit 5=JPY",
    )
}

test "a label word that's spaced out still marks cells" {
  text = "（単位：千円）⏎品名→数　量→金　額⏎鋼材→100→1,500⏎従 業 員 数→7→8"
  expect read(text)
    == (
      text.replace("1,500", "1500000円"),
      "千円=unit_heading 100=other_unit 1,500=JPY 7=other_unit 8=other_unit",
    )
}

test "a heading that's spaced out still ends a table, and begins its own" {
  expect read("（単位：千円）⏎甲→1⏎（単　位：百万円）→⏎乙→2").0
    == "（単位：千円）⏎甲→1000円⏎（単　位：百万円）→⏎乙→2000000円"
  expect read("（金 額 単 位：千万円）⏎甲→1").0 == "（金 額 単 位：千万円）⏎甲→10000000円"
}

test "a tab or a line break parts a label word or 単位" {
  expect records_in("数→量→1⏎単→位→2⏎甲→数⏎量→3→単⏎位→4") == "1=JPY 2=JPY 3=JPY 4=JPY"
}

test "a currency or an exempt word that's spaced out isn't found" {
  tables = Tables { ..sample_tables(), exempt_words: ["日比谷"] }
  expect records_in("北米（ド ル）→1⏎日 比 谷→2", tables) == "1=JPY 2=other_unit"
}

test "the spaces that a label word is listed with make no difference" {
  tables = Tables { ..sample_tables(), label_words: [each("per share", "数　量")] }
  expect records_in("{each("per share 数　量", "pershare 数量", "per  sha re 数 量")}→1", tables)
    == "1=other_unit"
}

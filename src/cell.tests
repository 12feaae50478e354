import ./samples { read_sheet, records_in, sample_tables }
import ./tables { Tables }

test "a cell's spaces stay, and a minus may have some after it" {
  sign = each("△", "▲", "-", "－", "−") + each("", " \u{3000}")
  expect read_sheet("単位：円⏎甲→ {sign}1.50　→") == ("単位：円⏎甲→ -1.50円　→", "{sign}1.50=JPY")
}

test "a cell that isn't clearly one amount is flagged" {
  text = "（単位：千円）⏎計→2023→2,023→(120)→1,23→▼5→※1 650→△→40"
  flags = ["(120)", "1,23", "▼5", "※1 650", "40"].map(cell => "{cell}=unclear_cell").join(" ")
  expect read_sheet(text)
    == (text.replace("2,023", "2023000円"), "千円=unit_heading 2023=unclear_cell 2,023=JPY {flags}")
}

test "a number cell with anything but one well-formed number is unclear" {
  cell = each("007", ".5", "5.", "1 234", "1 2", "3〜5", "+5", "△△5", "5△", "–5", "2023/4/1", "£5")
  expect records_in("甲→{cell}⏎") == "{cell}=unclear_cell"
}

test "a cell with wording, or any currency but one prefix, is no number cell" {
  expect records_in(
    "甲→{each("5%", "５ ％", "5千", "5a", "δ5", "5ｹ", "5〇", "$$5", "USD $5", "5 €", "－")}"
  ) == ""
}

test "a cell with a sign that's a letter or kana is flagged" {
  text = "（単位：千円）⏎計→Δ58→ー58→マイナス 58→ー→5→ルート7"
  expect read_sheet(text)
    == (
      text.replace("→5→", "→5000円→"),
      "千円=unit_heading Δ58=unclear_cell ー58=unclear_cell マイナス 58=unclear_cell 5=JPY",
    )
}

test "an exempt cell has no record, and one that overlaps an exempt word is flagged" {
  tables = Tables { ..sample_tables(), exempt_words: ["109", "7-11"] }
  expect records_in("甲→109→7-11→1,109→19", tables) == "1,109=overlaps_exempt_word 19=JPY"
}

// Cells that may be dates.

test "a cell may be a year if it's just four digits from 1900 to 2199" {
  year = each("1900", "２１９９")
  expect records_in("甲→{year}") == "{year}=unclear_cell"
  number = each("1899", "2200", "△2023", "2023.0", "12023")
  expect records_in("甲→{number}") == "{number}=JPY"
}

test "a year and a month with a point between may be a date" {
  dates = "（単位：百万円）⏎科目→2023.3→２０２４．０３→2024.12⏎"
  expect read_sheet("{dates}売上高→1,000→1,100→1,200")
    == (
      "{dates}売上高→1000000000円→1100000000円→1200000000円",
      "百万円=unit_heading 2023.3=unclear_cell ２０２４．０３=unclear_cell 2024.12=unclear_cell 1,000=JPY 1,100=JPY 1,200=JPY",
    )
}

test "a cell of six or eight digits may be a date, even if the month lacks that day" {
  dates = "（単位：千円）⏎甲社→20230401→202304→20230231→"
  expect read_sheet("{dates}1,100")
    == (
      "{dates}1100000円",
      "千円=unit_heading 20230401=unclear_cell 202304=unclear_cell 20230231=unclear_cell 1,100=JPY",
    )
}

test "a cell that's only nearly a date is an amount" {
  expect read_sheet("（単位：千円）⏎計→2,023.3→△2023.3→2023.13→2023.0→202313→20230432→23.3").0
    == "（単位：千円）⏎計→2023300円→-2023300円→2023130円→2023000円→202313000円→20230432000円→23300円"
}

// Cells with a prefix.

test "a cell with a prefix may or may not have its table's scale" {
  sales = "（単位：千ドル）⏎売上高→$1,500→△US$ 20→$(30)→$1500⏎"
  flags = ["$1,500", "△US$ 20", "$(30)", "$1500"].map(cell => "{cell}=unclear_cell").join(" ")
  expect read_sheet("{sales}原価→1,000→2→3→4")
    == (
      "{sales}原価→1000000ドル→2000ドル→3000ドル→4000ドル",
      "千ドル=unit_heading {flags} 1,000=USD 2=USD 3=USD 4=USD",
    )
}

test "a marked cell with a prefix is flagged other_unit, and one with wording is prose" {
  expect read_sheet("（単位：千ドル）⏎単価→$15⏎備考→$1.5百万→1,500ドル→約$2,000")
    == (
      "（単位：千ドル）⏎単価→$15⏎備考→$1500000→1500ドル→約$2000",
      "千ドル=unit_heading $15=other_unit $1.5百万=USD 1,500ドル=USD $2,000=USD",
    )
}

test "a prefix and a number are read as prose is in a first cell, or under no scale" {
  expect read_sheet("（単位：ドル）⏎売上高→$1,500") == ("（単位：ドル）⏎売上高→$1500", "$1,500=USD")
  expect records_in("$1,500→2") == "$1,500=USD 2=JPY"
}

// Cells with a 。 in them.

test "a cell is judged at its first 。 after a digit" {
  expect records_in("甲→1。→。→※。 2→3。です→注。4→5")
    == "1。=unclear_cell 2=unclear_cell 3。=unclear_cell 5=JPY"
  expect records_in("甲→マイナス。1→Δ。2→マイ。3→マイ。ナス4→注マイナス。5")
    == "1=unclear_cell 2=unclear_cell"
}

test "a cell with a prefix has one record, even after a sign or with a 。 in it" {
  expect records_in("甲→△→US$ 40→5") == "△=unclear_sign US$ 40=unclear_cell 5=JPY"
  expect records_in("甲→$1。→※。$2→US$。3→※。USD。。4→ドル。5→USD。EUR。6")
    == "$1。=unclear_cell $2=unclear_cell 3=unclear_cell 4=unclear_cell"
  expect read_sheet("単位：円⏎甲→US$。3").1 == ""
}

test "a sign and a prefix may come before a number cell's 。, and wording may not" {
  cells = "（単位：千円）⏎甲→マイナス$。5→$マイナス。6→$注。7→"
  expect read_sheet("{cells}8")
    == ("{cells}8000円", "千円=unit_heading 5=unclear_cell 6=unclear_cell 8=JPY")
}

test "a currency's symbol before a 。 counts only if there's wording beside it or after it" {
  expect read_sheet("単位：円⏎甲→$。5").1 == "5=unclear_cell"
  expect records_in("甲→$。$。5→USD。$。6→$。USD。7→$USD。8") == "5=unclear_cell 6=unclear_cell"
}

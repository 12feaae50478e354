// Tables and helpers that the tests share.

import ./cursor { Cursor }
import ./figure { Figure, Outcome }
import ./flag { Flag }
import ./output { Offsets, Output }
import ./scanner
import ./tables { Currency, Dictionary, Era, Position, Tables }
import ./trail { Trail }

fn rows(code: Str, position: Position, words: Str) -> List<Currency> {
  words.words().map(word => Currency { word, code, position })
}

fn eras(names: Str, first_day: Str, last_day: Str) -> List<Era> {
  names.words().map(name => Era { name, first_day, last_day })
}

pub fn sample_tables() -> Tables {
  Tables {
    eras: eras("明治", "1868-01-25", "1912-07-29")
      + eras("大正", "1912-07-30", "1926-12-24")
      + eras("昭和 S", "1926-12-25", "1989-01-07")
      + eras("平成 H", "1989-01-08", "2019-04-30")
      + eras("令和 令 R ㋿", "2019-05-01", ""),
    exempt_words: "百円ショップ 100円ショップ 関東一円 昭和三十年会 一元化 万一 万が一 均一 四日市 株式会社むかしむかしの十円".words()
      .map(word => Text(word)),
    label_words: "% 率 比 員数 人数 件数 株式数 数量 当たり 単価 番号 コード 注記".words()
      .map(word => Text(word)),
    currencies: rows("JPY", :prefix, "¥ JPY")
      + rows("JPY", :suffix, "円 圓 日本円 JPY")
      + rows("USD", :prefix, "$ US$ USD")
      + rows("USD", :suffix, "ドル 米ドル USD")
      + rows("EUR", :prefix, "€ EUR")
      + rows("EUR", :suffix, "ユーロ EUR")
      + rows("JPY", :hundredths, "銭")
      + rows("USD", :hundredths, "セント")
      + rows("EUR", :hundredths, "セント")
      + rows("CNY", :prefix, "CNY")
      + rows("CNY", :suffix, "元 人民元 CNY"),
  }
}

// Blanks are hard to see in a test, so _ may stand for a space, → for a tab, ⏎ for a line break and
// ␍ for a carriage return.
pub fn with_blanks(text: Str, line_break: Str = "\n") -> Text {
  text.replace("_", " ").replace("→", "\t").replace("⏎", line_break).replace("␍", "\r")
}

// Unlike the records, these include the figures that are already plain.
pub fn figures_in(text: Str, dictionary: Dictionary) -> List<Figure> {
  scanner.scan(Cursor { text, at: 0, is_complete: true }, Trail {}, dictionary).figures
}

pub fn normalize(text: Str, tables: Tables = sample_tables()) -> Output {
  output.rewrite(text, 0, figures_in(text, Dictionary(tables)), Offsets {})
}

pub fn append(edit all: Output, next: Output) {
  all.text.add(next.text)
  all.records.extend(next.records)
}

// Returns the normalized text, which must have no flags.
pub fn converted(text: Str) -> Text {
  result = normalize(text)
  expect result.records.filter(record => record.outcome is :flagged(_)) == []
  result.text
}

// Returns the outcome of the text's only record.
pub fn outcome_of(text: Str) -> Outcome {
  [record] = normalize(text).records else panic("{text} doesn't have exactly one record")
  record.outcome
}

// Returns the wording and the flag of the text's only record. The text must be unchanged.
pub fn flagged(text: Str) -> (Text, Flag) {
  result = normalize(text)
  expect result.text == text
  :flagged(flag) = outcome_of(text) else panic("{text} isn't flagged")
  (result.records[0].original, flag)
}

pub fn is_left_alone(text: Str) -> Bool { normalize(text) == Output { text } }

// Returns each amount that's recorded, written as "-1500 USD".
pub fn amounts_in(text: Str) -> List<Text> {
  normalize(text).records.filter_map(record => {
    :amount(amount) = record.outcome else return none
    "{amount.value} {amount.currency}"
  })
}

// Returns the normalized text, and each record as its wording and its flag or currency. Tabs and
// line breaks are written as → and ⏎, and both kinds of line break are tried.
pub fn read_sheet(text: Str, tables: Tables = sample_tables()) -> (Text, Text) {
  line_break = each("\n", "\r\n")
  output = normalize(with_blanks(text, line_break), tables)
  records = output.records.map(record => match record.outcome {
    :amount(amount) => "{record.original}={amount.currency}"
    :date(_) => "{record.original}=date"
    :flagged(flag) => "{record.original}={flag.name}"
  })

  (shown(output.text, line_break), shown(records.join(" "), line_break))
}

fn shown(text: Str, line_break: Str) -> Text { text.replace("\t", "→").replace(line_break, "⏎") }

// Returns the records after the heading's, for some rows in thousands of yen.
pub fn records_in(rows: Str, tables: Tables = sample_tables()) -> Text {
  read_sheet("（単位：千円）⏎{rows}", tables).1.trim_prefix("千円=unit_heading").trim()
}

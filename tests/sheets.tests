// Compares the reading of tables with a slow model of the rules, which splits a whole text into its
// lines and cells. The model knows just the sample tables, and no cell with a 。.

import random
import unicode
import /src/characters { fold }
import /src/figure { Heading }
import /src/output { Record }
import /src/samples { normalize, sample_tables }
import /src/tables { Position, Tables }
import ./writing { pick }

// `text` is folded, and `original` isn't. Both leave out the spaces around the cell.
data Cell { offset: Int, original: Text, text: Text }

data Unit { zeros: Int, word: Text, code: Text }

// What a number cell's record says. `result` is a flag's name, or a replacement and its code.
data Reading { offset: Int, original: Text, result: Text, heading: Heading? = none }

const known = sample_tables()

const scales: List<(Text, Int)> = [
  ("", 0),
  ("千", 3),
  ("万", 4),
  ("百万", 6),
  ("千万", 7),
  ("億", 8),
  ("十億", 9),
  ("兆", 12),
]

fn narrow(text: Str) -> Text { Text.from_chars(text.chars.map(fold)) }

fn unspaced(text: Str) -> Text { text.replace(" ", "") }

fn lines_of(text: Str) -> List<List<Cell>> {
  var lines = List<List<Cell>>(), line_start = 0
  for line in text.split('\n') {
    var cells = List<Cell>(), at = line_start
    for raw in line.trim_suffix("\r").split('\t') {
      original = unicode.trim(raw)
      offset = at + (raw.find_bytes(original) else 0)
      cells.push(Cell { offset, original, text: narrow(original) })
      at += raw.size + 1
    }

    lines.push(cells)
    line_start += line.size + 1
  }

  lines
}

fn unit_of(text: Str, position: Position = :suffix) -> Unit? {
  for (scale, zeros) in scales {
    before_scale = if position == :prefix { text.strip_suffix(scale) } else { none }
    word = (text.strip_prefix(scale) else before_scale else continue).trim()
    if known.currencies.first_where(row => row.word == word and row.position == position)
        is some(row) {
      return Unit { zeros, word, code: row.code }
    }
  }

  none
}

fn heading_of(line: [Cell]) -> (Heading, Unit)? {
  column = try line.find_last_where(cell => not cell.text.is_empty())
  if line[..column].count(cell => not cell.text.is_empty()) > min(line[0].text.size, 1) {
    return none
  }

  cell = line[column]
  (before, rest) = cell.text.cut_last(':')
  lead = unspaced(before)
  other = (try lead.strip_suffix("単位")).trim_suffix("金額")
  (other_text, after) = if (try rest).ends_with(")") {
    (try other.strip_suffix("("), (try rest).trim_suffix(")"))
  } else {
    (other, try rest)
  }

  if column > 0 and not other_text.is_empty() { return none }
  unit = try unit_of(after.trim())

  chars = cell.original.char_list()
  first = before.char_count() + 1 + (after.size - after.trim_start().size)
  offset = cell.offset + Text.from_chars(chars[..first]).size
  wording = Text.from_chars(chars[first..first + after.trim().char_count()])
  (Heading { unit: wording, offset }, unit)
}

fn has_digit(text: Str) -> Bool { text.chars.any(char => char.is_digit()) }

fn is_bare_number(text: Str) -> Bool {
  var rest = copy text
  for sign in "マイナス ﾏｲﾅｽ Δ ー ｰ".words() { rest = rest.replace(sign, "_") }

  has_digit(text)
    and not rest.chars.any(char => unicode.is_letter(char) or char == '%')
    and not known.currencies.any(currency => text.contains(currency.word))
}

const prefixes = known.currencies.filter(row => row.position == :prefix).map(row => row.word)

fn Cell.is_number(self, unit: Unit) -> Bool {
  is_bare_number(@text)
    or (unit.zeros > 0 and prefixes.any(prefix => {
      (before, some(after)) = @text.cut_text(prefix) else return false
      not has_digit(before) and is_bare_number("{before}_{after}")
    }))
}

fn Cell.marks(self, unit: Unit) -> Bool {
  var rest = @text.replace("日比谷", "_")
  for digit in 0..10 { rest = rest.replace("{digit}%", "_") }
  if known.label_words.any(word => unspaced(rest).contains(word)) { return true }

  var names = [@text].list()
  for at, part in @text.split('(').list() {
    if at > 0 and part.has(')') { names.push(part.cut(')').0.trim()) }
  }

  names.any(name => [Position.prefix, :suffix].any(position => {
    unit_of(name, position) is some(other) and (other.zeros, other.code) != (unit.zeros, unit.code)
  }))
}

fn are_digits(text: Str) -> Bool {
  not text.is_empty() and text.bytes.all(byte => byte.is_digit())
}

fn may_be_date(cell: Str) -> Bool {
  year = cell.first_bytes(4)
  if not (are_digits(year) and year.size == 4 and "1900" <= year <= "2199") { return false }

  rest = cell[4..]
  for month in 1..=12 {
    padded = month.zero_pad(2)
    if ["", ".{month}", ".{padded}", padded].any(ending => rest == ending) { return true }
    for day in 1..=31 {
      if rest == padded + day.zero_pad(2) { return true }
    }
  }

  false
}

// Moves the point of a well-formed number.
fn scaled(cell: Str, zeros: Int) -> Text? {
  signless = ["△", "▲", "-", "−"].filter_map(sign => cell.strip_prefix(sign)).first()
  (whole, fraction) = (signless else cell).trim().cut('.')
  groups = whole.split(',').list()
  if not groups.all(are_digits) or not are_digits(fraction else "0") { return none }
  if groups.size > 1 and (groups[0].size > 3 or groups[1..].any(group => group.size != 3)) {
    return none
  }

  if whole.size > 1 and whole.starts_with("0") { return none }

  places = (fraction else "").pad_end(zeros, '0')
  digits = (groups.join("") + places[..zeros]).trim_start_chars("0").pad_start(1, '0')
  minus = if signless is none { "" } else { "-" }
  if places.size > zeros { "{minus}{digits}.{places[zeros..]}" } else { minus + digits }
}

// `rows` are the table's lines, down to the cell's own.
fn reading(rows: [List<Cell>], column: Int, heading: Heading, unit: Unit) -> Reading {
  row = rows[rows.size - 1]
  cell = row[column]
  above = rows[..rows.size - 1].filter(line => line.size > column).map(line => line[column])
  flagged = Reading { offset: cell.offset, original: cell.original, result: "other_unit" }
  if (row[..column] + above).any(other => other.marks(unit)) { return flagged }

  left = row[..column].map(other => other.text).join("")
  before = left.replace("約", "").replace("(", "").replace(" ", "")
  is_unclear = ["△", "▲", "▼", "Δ", "マイナス", "ﾏｲﾅｽ"].any(sign => before.ends_with(sign))
    or may_be_date(cell.text)
  if not is_unclear and scaled(cell.text, unit.zeros) is some(value) {
    Reading { ..flagged, result: "{value}{unit.word} {value} {unit.code}", heading }
  } else {
    Reading { ..flagged, result: "unclear_cell" }
  }
}

fn model(text: Str) -> List<Reading> {
  lines = lines_of(text)
  var readings = List<Reading>()
  for at, line in lines {
    (heading, unit) = heading_of(line) else continue
    var rows = List<List<Cell>>()
    for row in lines[at + 1..] {
      is_blank = row.all(cell => cell.text.is_empty())
      if is_blank and rows.is_empty() { continue }
      if is_blank or row.size == 1 { break }

      rows.push(row)
      end = row.find_where(cell => unspaced(cell.text).contains("単位"))
      for column in 1..(end else row.size) {
        if row[column].is_number(unit) { readings.push(reading(rows, column, heading, unit)) }
      }

      if end is not none { break }
    }
  }

  readings
}

const headings = "（単位：千円） 表_単位:百万_ＵＳＤ_ 計画→(_金額単位_:_億ドル)→ →→単位:円 単位:千万円 甲→乙→単位:兆円 →額(単位:万円) (単位:千円、%) (単位:千万円、%) →(金_額_単__位:万円) (単位:US$百万) 単位:千¥ 甲→額(単位:_千万_USD)→1"

const numbers = "1 0 ２３ 1,234 1.5 0.0120 △7 -_8 −9 Δ58 ー58 ﾏｲﾅｽ_5 2023 2,023 12345678901234567890 $1,500 △US$_20"

const scraps = "1 5 , . _ _ △ ▼ - ± ( ) ( ) ※ % 率 日比谷 甲 円 千円 万 億 千万円 USD ¥ $ US$ 3万円 234万円 マイナス ﾏｲﾅｽ マイ ナス Δ ー ｰ 約 令和5年 年 (千円) (ドル) (¥千) (百万_US$) €千万 数 量 数_量 日_比谷 単 位 単位"

// Each part is often just inside or just outside what a date may have.
fn near_date(edit rng: random.Rng) -> Text {
  year = pick(edit rng, "1899 1900 2023 2023 ２０２４ 2199 2200 2,023 △2023 23")
  month = rng.below(14).zero_pad(rng.below(2) + 1)
  day = if rng.below(3) == 0 { rng.below(33).zero_pad(2) } else { "" }
  year + (if rng.below(2) == 0 { pick(edit rng, ". ．") } else { "" }) + month + day
}

fn any_cell(edit rng: random.Rng) -> Text {
  if rng.below(2) == 0 { return pick(edit rng, numbers) }
  if rng.below(6) == 0 { return near_date(edit rng) }

  var cell = ""
  for _ in 0..rng.below(4) { cell.add(pick(edit rng, scraps)) }
  cell
}

pub fn any_sheets(seed: u64) -> List<Text> {
  var rng = random.new(seed), sheets = List<Text>()
  for _ in 0..10 {
    var lines = List<Text>()
    for at in 0..rng.below(8) + 2 {
      var cells = List<Text>()
      for _ in 0..rng.below(6) + 1 { cells.push(any_cell(edit rng)) }
      lines.push(
        if at == 0 or rng.below(8) == 0 { pick(edit rng, headings) } else { cells.join("\t") }
      )
    }

    sheets.push(lines.join(if rng.below(2) == 0 { "\n" } else { "\r\n" }))
  }

  sheets
}

const labeled = Tables { ..known, exempt_words: ["日比谷"] }

fn Record.reading(self) -> Reading {
  result: Text = match @outcome {
    :amount(amount) => "{@replacement} {amount.value} {amount.currency}"
    :date(_) => @replacement
    :flagged(flag) => flag.name
  }

  Reading { offset: @offsets.input, original: @original, result, heading: @heading }
}

fn Reading.overlaps(self, other: Reading) -> Bool {
  @offset < other.offset + other.original.size and other.offset < @offset + @original.size
}

test "each number cell gets the model's record, and nothing else gets a cell's" (seed: u64) {
  for text in any_sheets(seed) {
    cells = model(text)
    readings = normalize(text, labeled).records.map(record => record.reading())
    found = readings.filter(reading => {
      reading.heading is not none
        or reading.result is "other_unit" | "unclear_cell"
        or cells.any(cell => cell.overlaps(reading))
    })

    expect (text, found) == (text, cells)
  }
}

test "reading a table rewrites nothing else that wouldn't be, and loses no record" (seed: u64) {
  for text in any_sheets(seed) {
    unread =
      normalize(text, Tables { ..labeled, label_words: [] }).records.map(record => record.reading())
    records = normalize(text, labeled).records
    rewrites =
      records.filter(record => record.heading is none and record.outcome is not :flagged(_))
    added = rewrites.filter(record => not unread.has(record.reading()))
    lost = unread.filter(other => not records.any(record => record.reading().overlaps(other)))
    expect (text, added, lost) == (text, [], [])
  }
}

test "a second push scales nothing" (seed: u64) {
  for text in any_sheets(seed) {
    again = normalize(normalize(text).text)
    expect (text, again.records.filter(record => record.heading is not none)) == (text, [])
  }
}

test "under a scale, a prefix and a number are flagged and never an amount" (seed: u64) {
  var rng = random.new(seed)
  for prefix in prefixes + ["￥", "ＵＳ＄"] {
    heading =
      "（単位：{pick(edit rng, "千 万 百万 千万 億 十億 兆")}{pick(edit rng, "円 ドル EUR")}）\n"
    before = "{heading}甲\t{any_cell(edit rng).replace("単位", "")}\t"
    number = pick(edit rng, "0 5 1500 1,500 １．５ 2023 △5 (30) 12345678901234567890")
    cell = pick(edit rng, "# △# -# (# #_ ▲_#_").replace("#", prefix) + number
    text = before + cell + pick(edit rng, "→ →5 →百万 _→円").repeat(rng.below(2))
    place = Reading { offset: before.size, original: cell, result: "" }
    found = normalize(text).records.filter(record => record.reading().overlaps(place))
    expect (text, found.map(record => (record.original, record.outcome is :flagged(_))))
      == (text, [(cell, true)])
  }
}

fn spaced_out(edit rng: random.Rng, word: Str) -> Text {
  var text = ""
  for char in word.chars {
    if not text.is_empty() {
      text.add(pick(edit rng, "_ \u{3000} \u{a0} \u{2003} \u{200b}").repeat(rng.below(3)))
    }

    text.push_char(char)
  }

  text
}

fn results_of(text: Str) -> List<(Text, Text)> {
  normalize(text).records.map(record => (record.original, record.reading().result))
}

test "spaces within a label word, 単位 or 金額単位 change no record" (seed: u64) {
  var rng = random.new(seed)
  for sheet in any_sheets(seed) {
    label = known.label_words[rng.below(known.label_words.size)]
    text = sheet.replace("率", label) + "\n（注）２　百万円単位で表示"
    var spaced = copy text
    for word in [label[..], "金額単位", "単位"] {
      spaced = spaced.replace(word, spaced_out(edit rng, word))
    }

    expect (spaced, results_of(spaced)) == (spaced, results_of(text))
  }
}

test "each number that's near a date gets the model's record" {
  var endings = List<Text>()
  for month in 0..20 {
    endings.extend(["{month}", ".{month}", ".0{month}", month.zero_pad(2)])
    for day in 0..42 { endings.push(month.zero_pad(2) + day.zero_pad(2)) }
  }

  year = each("1899", "1900", "２０２３", "2199", "2200")
  text = "単位:千円\n" + endings.map(ending => "\t{year}{ending}\n").join("")
  expect normalize(text).records[1..].map(record => record.reading()) == model(text)
}

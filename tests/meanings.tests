// Writes out figures whose meaning is known, in each of the ways that a report might, and expects
// the records to say what the writer meant, or else to flag the figure.

import /src/flag { Flag }
import /src/samples { amounts_in, converted, flagged }
import ./writing { Blank, in_width, written_blanks }

type Code = usd | jpy | eur
type Side = before | after
type Gap = Int where 0 <= it <= 3
type Thousands = Int where 1 <= it <= 99_999

// An amount, and how its writer sets it out.
data Money { thousands: Thousands, code: Code, is_negative: Bool, in_kanji_units: Bool, gap: Gap }

fn spaces(count: Gap) -> Text { Text.from_chars([' ', '\u{3000}', ' '][..count]) }

fn Money.word(self) -> Text { @code.name.upper_ascii() }

// It's never in plain form, so that it always gets a record.
fn Money.numeral(self) -> Text {
  if @in_kanji_units { "{@thousands.with_commas()}千" } else { (@thousands * 1000).with_commas() }
}

fn Money.written(self, side: Side) -> Text {
  sign = if @is_negative { "△" } else { "" }
  match side {
    :before => "{@word()}{spaces(@gap)}{sign}{@numeral()}"
    :after => "{sign}{@numeral()}{spaces(@gap)}{@word()}"
  }
}

fn Money.meaning(self) -> Text {
  "{if @is_negative { "-" } else { "" }}{@thousands * 1000} {@word()}"
}

type Row = List<Money> where 1 <= it.size <= 6

fn written_row(row: Row, side: Side) -> Text { row.map(money => money.written(side)).join("  ") }

test "each amount in a row keeps its own currency and sign" (row: Row, side: Side) {
  (before, after) =
    each(("", ""), ("合計 ", " です"), ("令和5年4月1日 ", ""), ("R5.4.1  ", ""), ("", "\t12"))

  expect amounts_in(before + written_row(row, side) + after) == row.map(money => money.meaning())
}

test "a date after a row doesn't take its last currency" (row: Row) {
  date = each("2023年4月1日", "2023年度", "4月1日", "令和5年", "R5.4.1")
  expect amounts_in("{written_row(row, :after)} {date}") == row.map(money => money.meaning())
}

test "a row with a number or a currency to spare is flagged whole" (row: Row, count: u16) {
  text = each(
    "{count} {written_row(row, :before)}",
    "{written_row(row, :after)} {count}",
    "USD {count} {written_row(row, :before)} EUR",
    "¥{count} {written_row(row, :before)}円",
  )

  expect flagged(text) == (text, :unclear_edge)
}

type NoteNumber = Int where 0 <= it <= 99

test "a numbered note on a table's scale has no amount" (
  note: NoteNumber,
  is_wide: Bool,
  gap: Gap,
) {
  scale = each("千", "百万", "十億") + each("円", " 円", "米ドル", "USD")
  figure = "{in_width("{note}", is_wide)}{spaces(gap)} {scale}"
  text = each("", "（注）", "※") + figure + each("未満は切り捨て", "単位で表示")
  expect flagged(text) == (figure, :unclear_edge)
}

test "a spaced amount that can't be a numbered note is converted" (number: NoteNumber) {
  (unit, factor) = each(("千", 1000), ("百万", 1_000_000), ("十億", 1_000_000_000))
  expect amounts_in("{number} {unit}円の増加") == ["{number * factor} JPY"]
  expect amounts_in("{number}{unit}円未満") == ["{number * factor} JPY"]
  expect amounts_in("{number + 100} {unit}円未満") == ["{(number + 100) * factor} JPY"]
  expect amounts_in("1.5 {unit}円単位") == ["{factor * 3 / 2} JPY"]
  expect amounts_in("{number} 千万円未満") == ["{number * 10_000_000} JPY"]
}

type SpaceOrTab = Blank where it is :space | :wide_space | :tab

test "no blanks after a sign make its amount positive" (
  money: Money,
  side: Side,
  blanks: List<SpaceOrTab>,
) {
  sign = each("△", "▲", "▽", "▼", "マイナス")
  figure = sign + written_blanks(blanks) + Money { ..money, is_negative: false }.written(side)
  text = each("", "損益\t", "12\t") + figure
  if blanks.has(:tab) or sign is "▽" | "▼" {
    expect flagged(text) == (figure, :unclear_sign)
  } else {
    expect amounts_in(text) == [Money { ..money, is_negative: true }.meaning()]
  }
}

// Which of a word's letters are capitals.
type Capitals = [Bool; 9]

fn in_capitals(word: Str, capitals: Capitals) -> Text {
  var text = ""
  for index, letter in word.bytes {
    text.push_char(Char(if capitals[index] { letter.upper_ascii() } else { letter }))
  }

  text
}

test "an amount is never recorded without its English scale" (
  money: Money,
  side: Side,
  capitals: Capitals,
  is_wide: Bool,
) {
  scale = each("thousand million millions billion trillion mn bn k m mm b mil bil".words().list())
  figure = money.written(side)
  text = "{figure} {spaces(money.gap)}{in_width(in_capitals(scale, capitals), is_wide)}"
  expect flagged(text + each("", ".", "の増加")) == (figure, :unclear_edge)
}

test "an amount is never recorded without a scale that's set off or shortened" (
  money: Money,
  side: Side,
) {
  scale = each(
    each(" ", "\t", "-", " (", "（") + each("million", "Thousands", "bn", "crore", "lakhs"),
    " " + each("mln bln tn trn Mio. Mrd".words().list()),
    each("(", " （") + each("千", "万", "百万", "億") + ")",
  )

  expect amounts_in(money.written(side) + scale) == []
}

test "an amount with no suffix isn't recorded without the rest of its numeral" (money: Money) {
  gap = "  " + spaces(money.gap)
  expect amounts_in(money.written(:before) + gap + each("千", "万", "百万", "億ドル")) == []
  expect amounts_in("{money.word()}{money.thousands}億{gap}2,000万") == []
}

test "a note or a cell after an amount leaves it converted" (money: Money, side: Side) {
  note = each("（千円未満切捨て）", "（千葉）", " (M)", "-B", "\tB", "\t千葉", "  東京")
  figure = Money { ..money, in_kanji_units: false }.written(side)
  expect amounts_in(figure + note).first() == money.meaning()
}

test "an English word that isn't a scale leaves an amount converted" (
  money: Money,
  side: Side,
  capitals: Capitals,
) {
  word = each("mt cif kg mmbtu milk bill billing by b2b".words().list())
  expect amounts_in("{money.written(side)} {in_capitals(word, capitals)}") == [money.meaning()]
}

test "a word between a number and its currency gets them flagged" (money: Money) {
  (word, flag) = each(
    (each("余", "数", "何"), Flag.vague_number),
    (
      each("", " ") + each("million Billion thousand bn mn k M MM mln".words().list()),
      Flag.unclear_edge,
    ),
  )

  figure = money.numeral() + word + each(" {money.word()}", "円", "ドル")
  expect flagged("計{figure}です") == (figure, flag)
}

test "a currency after a number and a word may begin the next amount" (money: Money) {
  expect amounts_in("10 {each("M", "k", "余")} {money.written(:before)}") == [money.meaning()]
}

const conjunctions = "及び および 並びに ならびに もしくは 若しくは あるいは"

type EraYear = Int where 2 <= it <= 30

fn any_link(words: Str) -> Text {
  space = each("", " ")
  "{space}{each(words.words().list())}{space}"
}

test "two numbers that share a currency are flagged together" (first: Money, second: Money) {
  link = any_link("と または {conjunctions}")
  text = each(
    first.numeral() + link + second.written(:after),
    first.written(:before) + link + second.numeral(),
    "US$3{link}{second.thousands}億ドル",
  )

  expect flagged(text) == (text, :range)
}

test "two years that share an era are flagged together" (first: EraYear, second: EraYear) {
  link = any_link("と または {conjunctions}")
  text = "平成{first}{each("", "年", "年度", "年3月期", "年4月1日")}{link}{second}年"
  expect flagged(text) == (text, :range)
}

test "two years share an era across any part of a year, or a comma" (
  first: EraYear,
  second: EraYear,
) {
  part = each("上期 下期 上半期 下半期 第1四半期 第４四半期 第二四半期 上期末 春 秋".words().list())
  start = each(
    each("年", "年度") + part + each("〜", "から", "より"),
    each("年", "年度") + each(",", "，", ", ", "より"),
    "年4月1日" + each("（土）〜", "(月)から"),
  )

  text = "平成{first}{start}{second}年"
  expect flagged(text) == (text, :range)
}

test "after a comma or より, a date lends its era to a date and not to a term" (
  year: EraYear,
  term: EraYear,
) {
  rest = "年4月1日{each(",", "より")}{term}年"
  expect converted("平成{year}{rest}") == "{1988 + year}{rest}"
  expect flagged("平成{year}{rest}3月") == ("平成{year}{rest}3月", :range)
}

type Hundredths = Int where 0 <= it <= 99

test "two hundredths that share an amount are flagged together" (
  first: Hundredths,
  second: Hundredths,
) {
  (word, small) = each(("円", "銭"), ("ドル", "セント"))
  lead = "145{word}{first}{small}" + any_link("〜 ― - 、 / から ないし {conjunctions}")
  text = "{lead}{second}{small}"
  expect flagged(text) == (text, :range)
  expect amounts_in("{lead}146{word}{second}{small}").size == 2
}

// A last 千 may be shared, as in $3及び5千USD, or begin a word, as in ¥5千葉. So these have none.
fn complete_figures(money: Money, another: Str) -> List<Text> {
  plain = Money { ..money, in_kanji_units: false }
  dates: List<Text> = ["令和5年度", "２０２３年４月", "４月１日", "R5.4.1"]
  amounts: List<Text> = [plain.written(:before), plain.written(:after), another]
  dates + amounts
}

test "two complete figures convert as each does alone" (first: Money, second: Money) {
  set_time_limit(120s)

  link = any_link(conjunctions)
  rights = complete_figures(second, "5万元").map(right => (right, converted(right)))
  for left in complete_figures(first, "$1.5億") {
    plain_left = converted(left)
    for (right, plain_right) in rights {
      expect converted(left + link + right) == plain_left + link + plain_right
    }
  }
}

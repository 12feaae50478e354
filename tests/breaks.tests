// Breaks an amount apart as a page's layout might, and expects no piece to pass for an amount.

import /src/samples { amounts_in, converted, flagged, is_left_alone, normalize }
import ./writing { Blank, in_width, written_blanks }

type Group = Int where 1 <= it <= 9999
type SpaceOrBreak = Blank where it != :tab
type Gap = List<SpaceOrBreak> where 1 <= it.size <= 4

// A bar marks where the amount is broken.
fn check_break(figure: Str, gap: Gap) {
  whole = amounts_in("売上は{figure.replace("|", "")}となり")
  text = "売上は{figure.replace("|", written_blanks(gap))}となり"
  expect (text, amounts_in(text).filter(amount => not whole.has(amount))) == (text, [])
}

test "a break beside a unit gives the whole amount or none" (high: Group, low: Group, gap: Gap) {
  (first, second) = (high.with_commas(), low.with_commas())
  figure = each(
    "{first}|{each("千", "百万", "千万", "十億", "万", "億")}",
    "△{first}|百万",
    "{first}億|{second}万",
    "{first}|億{second}万",
    "{first}万|{second}",
    "3千|5百万",
    "三百二|十万",
  )

  check_break(figure + each("円", "ドル"), gap)
}

test "a break that leaves a number unfinished gives the whole amount or none" (
  high: Group,
  gap: Gap,
) {
  figure = each("{high}億3|456万", "{high}億3,4|56万", "1,2|34百万", "1,234,56|7千", "{high}〜|5億")
  check_break(figure + "円", gap)
}

test "a scale beside a number that's set apart or withheld is no amount" (count: Group) {
  number = each("{count.with_commas()}", "○○", "●", "X,XXX", "xx", "××", "＊＊", "□")
  text = each(number + "\t", "({number})", "（{number}） ", "[{number}]", "【{number}】")
  expect amounts_in("売上は{text}{each("千", "百万", "千万", "十億")}円となり") == []
}

test "an amount that can't be the rest of what's before it is converted" (gap: Gap) {
  (before, amount) = each(
    ("2023", "５万円"),
    ("1,234", "五万円"),
    ("万一", "５万円"),
    ("A,10,2", "1,500円"),
    ("注1,2", "５万円"),
    ("3万人", "千万円"),
    ("3万円", "千万円"),
    ("3万\t", "５万円"),
    ("3万", "¥５万"),
    ("3万", "\t△５万円"),
    ("(1)", "十万円"),
    ("●", "十万円"),
    ("〜", "５万円"),
  )

  text = before + written_blanks(gap) + amount
  may_be_wrapped = gap is [:line_feed | :crlf] and before is "2023" | "A,10,2" | "注1,2"
  if may_be_wrapped {
    expect flagged(text) == (amount, :unclear_edge)
  } else {
    expect converted(text) == converted(before) + written_blanks(gap) + converted(amount)
  }
}

test "no mark that may separate digits gives an amount from one side of it" (high: Group) {
  mark = each(", ， . ． 、 ､ ・ ･ · ‧ ∙ ' ＇ ’ ‘ ´ ‚ _ ＿".words().list())
  figure = each("{high}|234万円", "{high}|234|567 EUR", "USD {high}|234")
  meant = amounts_in(figure.replace("|", ",")) + amounts_in(figure.replace("|", "."))
  text = figure.replace("|", mark)
  expect (text, amounts_in(text).filter(amount => not meant.has(amount))) == (text, [])
}

test "a mark that may separate digits is punctuation beside an amount" {
  (before, after) = each(("'", "'"), ("‘", "’"), ("A_", "_B"), ("1円､", "､"), ("·", "·"))
  expect converted(before + each("¥５万", "５万円") + after).contains("50000")
}

fn any_line_break() -> Str { each("\n", "\r\n") }

test "a wrap anywhere in an amount's digits, or after its unit, gets a flag" (
  high: Group,
  is_wide: Bool,
) {
  digits = each("{high}", "{(high * 1000 + 234).with_commas()}", "{high}.25")
  numeral = in_width(digits, is_wide) + each("千", "百万", "億")
  (chars, line_break) = (numeral.char_list(), any_line_break())
  for at in 1..=chars.size {
    (head, tail) = (Text.from_chars(chars[..at]), Text.from_chars(chars[at..]))
    text = "損益は△{head}{line_break}{tail}円となり"
    outcomes = normalize(text).records.map(record => record.outcome)
    expect (text, outcomes is [:flagged(_)]) == (text, true)
  }
}

test "an amount that can't go on from a line's last digit is converted" {
  line_break = any_line_break()
  (line, next) = each(
    (each("12", "１２．"), each(line_break, " ", "\u{3000}", "\t", "△", "¥", "、") + "34万円"),
    (each("12", "12."), "三十四万円"),
    (each("12 ", "十二", "No.", "12..", "12。", ""), "34万円"),
  )

  expect converted(line + line_break + next) == line + line_break + converted(next)
}

test "any suffix that's wrapped from its unit is flagged" {
  numeral = each("1,234" + each("千", "百万", " 億", "兆", "京"), "三千", "五十", "12億3,456")
  suffix = each("円", "米ドル", "ＵＳＤ", "人民元")
  text = numeral + any_line_break() + suffix + each("", "となり", " 2023年4月")
  expect flagged(text) == (suffix, :unclear_edge)
}

test "a currency that can't have been wrapped from a unit is left alone" {
  line_break = any_line_break()
  text = each(
    each("1,234", "東京", "修正", "万一", "3万人", "3〜", "1億 ", "1億{line_break}")
      + line_break
      + "円",
    "1億{line_break}" + each(" 円", "¥", "EUROPE", "USD5", "銭"),
  )

  expect is_left_alone(text)
}

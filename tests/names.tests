// Puts figures beside ordinary words and names, and expects no record that the writer didn't mean.

import /src/calendar { Date }
import /src/characters { is_numeral }
import /src/samples { amounts_in, normalize }

type Day = Int where 1 <= it <= 28

fn dates_in(text: Str) -> List<Date> {
  normalize(text).records.filter_map(record => {
    :date(date) = record.outcome else return none
    date
  })
}

const names =
  "十勝支店 十六銀行 十八親和銀行 十ヶ所 三井物産 千葉支店 百五銀行 八十二銀行 廿日市 一部入金"

test "a name after a date never changes its day" (day: Day) {
  in_kanji = ["一", "二", "三"][day % 3]
  (date, meant) = each(
    ("R5.4.{day}", day),
    ("令和5/04/{day}", day),
    ("令和5年4月{day}日", day),
    ("令五.四.{in_kanji}", day % 3 + 1),
  )

  text = date + each("", " ") + each(names.words().list())
  wrong = dates_in(text).filter(found => found != Date { year: 2023, month: 4, day: meant })
  expect (text, wrong.size) == (text, 0)
}

type Years = Int where 2 <= it <= 30

test "a name that ends in an era's letter keeps it before a length of time" (years: Years) {
  name = each("プラン", "タイプ", "ﾌﾟﾗﾝ", "Type-", "TYPE_", "MONT") + each("S", "H", "Ｒ")
  text = name + each("", " ", "\u{3000}") + "{years}年" + each("", "契約", "保証")
  expect normalize(text).text == text
}

test "an era's letter counts where it begins a word or a fuller date" (years: Years) {
  text = each(
    each("", "は", "決算", "(", "プラン ", "2-", "H2年度/") + each("H{years}年度", "H {years} 年"),
    each("スタート", "Start-") + each("H{years}.4.1", "H{years}年4月", "平成{years}年"),
  )

  expect dates_in(text).last()?.year == 1988 + years
}

test "a length of time or a count after a currency isn't an amount" (count: Years) {
  counter = each(
    "年物 ヶ月物 ヵ月 か月 カ月 ケ月 箇月 ｶ月 ｹ月 週間 日 件 社 株 名 人 個 回 %".words().list()
  )
  expect amounts_in("{each("USD ", "EUR\u{3000}")}{count}{counter}") == []
}

test "an amount is converted before a word that isn't a counter" (count: Years) {
  word = each("から", "か", "カード払い", "相当", "規模", " 件名", "/人")
  expect amounts_in("USD {count}{word}") == ["{count} USD"]
}

// These are found by asking the reader of numerals, so one that it learns later is tried too.
fn numeral_chars() -> List<Char> {
  var found = List<Char>()
  for point in 0x80..0x30000 {
    if Char.of(u32(point)) is some(char) and is_numeral(char) { found.push(char) }
  }

  found
}

const first_chars = numeral_chars()

test "a word in kanji after a price and a space is never rewritten, whatever it begins with" {
  (price, meant) =
    each(("¥7,500", "7500 JPY"), ("△US$ 1.5", "-1.5 USD"), ("EUR 3 億 20", "300000020 EUR"))
  space = each(" ", "\u{3000}", "\u{a0}", "\u{200b}", "  ")
  for first in first_chars {
    for rest in ["博会場", "代支店", "候", "々", "𠮷"] {
      text = "{price}{space}{first}{rest}"
      expect (text, amounts_in(text).filter(amount => amount != meant)) == (text, [])
      expect normalize(text).text.ends_with("{space}{first}{rest}")
    }
  }
}

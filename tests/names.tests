// Puts figures beside ordinary words and names, and expects no record that the writer didn't mean.

import /src/calendar { Date }
import /src/samples { normalize }

type Day = Int where 1 <= it <= 28

fn dates_in(text: Str) -> List<Date> {
  normalize(text).records.filter_map(record => {
    :date(date) = record.outcome else return none
    date
  })
}

const names =
  "十勝支店 十六銀行 十八親和銀行 十ヶ所 三井物産 千葉支店 百五銀行 八十二銀行 廿日市 一部入金"

test "a name after a date never changes its day" (day: Day) {
  in_kanji = ["一", "二", "三"][day % 3]
  (date, meant) = each(
    ("R5.4.{day}", day),
    ("令和5/04/{day}", day),
    ("令和5年4月{day}日", day),
    ("令五.四.{in_kanji}", day % 3 + 1),
  )

  text = date + each("", " ") + each(names.words().list())
  wrong = dates_in(text).filter(found => found != Date { year: 2023, month: 4, day: meant })
  expect (text, wrong.size) == (text, 0)
}

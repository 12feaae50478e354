// Names a currency beside an amount, and expects no record in a currency that's in doubt.

import /src/figure { Amount, Outcome }
import /src/samples { amounts_in, flagged, normalize, sample_tables }
import /src/tables { Currency, Position, Tables }

type Thousands = Int where 1 <= it <= 99_999

fn any_word() -> Text { each(sample_tables().currencies).word }

fn any_prefix() -> Currency {
  each(sample_tables().currencies.filter(currency => currency.position == :prefix))
}

fn can_mean(word: Str, code: Str) -> Bool {
  sample_tables().currencies.any(currency => currency.word == word and currency.code == code)
}

test "a currency's word before a prefix has to agree with it" {
  (word, prefix) = (any_word(), any_prefix())
  (gap, sign) = each((" ", ""), ("\u{3000}  ", ""), (" ", "△"), ("", "▲ "), (" +", ""), (" - ", ""))
  amount = "{sign}{prefix.word}５万"
  text = "価格は{word}{gap}{amount}です"
  if can_mean(word, prefix.code) {
    expect amounts_in(text) == amounts_in(amount)
  } else {
    expect flagged(text) == (amount, :two_currencies)
  }
}

test "a currency that's alone in brackets after an amount has to agree with it" {
  (word, (open, close)) = (any_word(), each(("(", ")"), ("（", "）"), ("（ ", " )")))
  (amount, code) = each(("¥５万", "JPY"), ("△５万円", "JPY"), ("5ドル20セント", "USD"))
  text = amount + each("", " ", "\u{3000} ") + open + word + close
  if can_mean(word, code) {
    expect amounts_in(text) == amounts_in(amount)
  } else {
    expect flagged(text) == (amount, :two_currencies)
  }
}

test "no amount in a list of yuan is recorded as yen" (first: Thousands, second: Thousands) {
  // 人民元 would be the suffix of CNY 1,000, and so have a number of its own.
  (lead, prefix) = each(
    (each("CNY ¥", "$", "USD 1 EUR ", "¥1,2,"), each("CNY ¥", "人民元¥", "ＣＮＹ △￥")),
    (each("CNY ", "CNY 1 CNY "), each("CNY ¥", "ＣＮＹ △￥")),
  )

  yuan = "{prefix}{second},000"
  text = "{lead}{first},000{each(" ", "、", "\t", "\n")}{yuan}"
  expect (text, amounts_in(text).filter(amount => amount.ends_with("JPY"))) == (text, [])
}

test "a currency that has its own number, or stands further off, casts no doubt on an amount" {
  before = each(
    each(
      "1,000 CNY",
      "1,23 CNY",
      "5万人民元",
      "$5ドル",
      "5ドル20セント",
      "50セント",
      "100万余ドル",
    ),
    each("ハンドル", "ハードル", "パーセント", "AMATEUR", "EUROPE", "ドル建て", "CNY、", "CNY\n"),
  )

  expect amounts_in("{before} ¥５万").last() == "50000 JPY"
}

test "a currency in the next cell casts no doubt on an amount" {
  expect amounts_in("５万円\t(CNY)") == ["50000 JPY"]
}

test "a currency that isn't alone in its brackets casts no doubt on an amount" {
  note = each("（ドル換算）", "(500ドル)", "（ハンドル）", "(EUROPE)", "（ドル", "（）")
  expect amounts_in("５万円{note}").first() == "50000 JPY"
}

fn outcomes_with(text: Str, rows: [(Str, Str, Position)]) -> List<Outcome> {
  currencies = rows.map(((word, code, position)) => Currency { word, code, position })
  tables = Tables { currencies: sample_tables().currencies + currencies }
  normalize(text, tables).records.map(record => record.outcome)
}

fn thousand(currency: Str) -> Outcome { :amount(Amount { value: "1000", currency }) }

test "a prefix that the tables list whole wins over the two currencies in it" {
  rows = [("CNY ¥", "CNY", Position.prefix)]
  expect outcomes_with("CNY ¥1,000", rows) == [thousand("CNY")]
  expect not outcomes_with("CNY ¥1,000 CNY ¥1,000", rows).has(thousand("JPY"))
}

test "a word isn't taken for a shorter one that ends it" {
  rows = [("豪ドル", "AUD", Position.suffix), ("A$", "AUD", :prefix)]
  expect outcomes_with(each("豪ドル A$1,000", "A$ A$1,000"), rows) == [thousand("AUD")]
  expect outcomes_with("豪ドル $1,000", rows) == [:flagged(:two_currencies)]
}

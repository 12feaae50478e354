fn with_currencies(currencies: [Currency]) -> Dictionary { Dictionary(Tables { currencies }) }

test "a currency word that could never match is refused" {
  word = each("", " 円", "円\u{3000}", "円\r", "千円", "１ドル")
  expect with_currencies([Currency { word, code: "JPY", position: :suffix }]) fails :unusable_word(
    _
  )
}

test "a word may be listed twice, but not for two currencies" {
  yen = Currency { word: "¥", code: "JPY", position: :prefix }
  expect with_currencies([yen, Currency { ..yen, word: "￥" }]) succeeds
  expect with_currencies([
    yen,
    Currency { ..yen, word: "￥", code: "CNY" },
  ]) fails :conflicting_rows("￥")
}

fn with_eras(eras: [Era]) -> Dictionary { Dictionary(Tables { eras }) }

const heisei = Era { name: "H", first_day: "1989-01-08", last_day: "2019-04-30" }

test "an era needs a name, and real days in order" {
  expect with_eras([heisei, Era { name: "令和", first_day: "2019-05-01" }]) succeeds
  expect with_eras([Era { ..heisei, name: "" }]) fails :unusable_word("")
  expect with_eras([
    Era { ..heisei, first_day: each("", "1989/1/8", "1989-02-30") },
  ]) fails :bad_days("H")
  expect with_eras([Era { ..heisei, last_day: each("none", "1989-01-07") }]) fails :bad_days("H")
}

test "a name may be listed twice, but not for two eras" {
  expect with_eras([heisei, heisei]) succeeds
  expect with_eras([heisei, Era { name: "H", first_day: "1751-12-14" }]) fails :conflicting_rows(
    "H"
  )
}

test "an exempt word can't be empty" {
  expect Dictionary(Tables { exempt_words: ["一円", ""] }) fails :unusable_word("")
}

test "a label word is refused as an exempt word is" {
  word = each("", " 率", "率\u{3000}", "率\t比")
  expect Dictionary(Tables { label_words: ["%", word] }) fails :unusable_word(_)
  expect Dictionary(Tables { label_words: ["%", "％"] }) succeeds
}

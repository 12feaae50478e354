fn with_currencies(currencies: [Currency]) -> Dictionary { Dictionary(Tables { currencies }) }

test "a currency word that could never match is refused" {
  word = each("", " 円", "円\u{3000}", "円\r", "千円", "１ドル")
  expect with_currencies([Currency { word, code: "JPY", position: :suffix }]) fails :unusable_word(
    _
  )
}

test "a word may be listed twice, but not for two currencies" {
  yen = Currency { word: "¥", code: "JPY", position: :prefix }
  expect with_currencies([yen, Currency { ..yen, word: "￥" }]) succeeds
  expect with_currencies([
    yen,
    Currency { ..yen, word: "￥", code: "CNY" },
  ]) fails :conflicting_rows("￥")
}

fn sample() -> Words {
  var words = Words()
  for row, word in ["ドル", "ドル紙幣", "ＵＳ＄"] { _ = words.add(word, row) }
  words
}

fn row_at(text: Str, is_complete: Bool) -> Size? {
  sample().longest_at(Cursor { text, at: 0, is_complete })?.row
}

test row_at {
  "ドル紙幣で", true => 1
  "ドル紙で", true   => 0
  "ドル", true       => 0
  "ド", true         => none
  "US$", true        => 2
  "ドル紙幣", false  => 1
}

test "a word isn't chosen while a longer one may follow" {
  expect row_at(each("", "ド", "ドル", "ドル紙"), false) fails :character
}

test "a word that's added twice keeps its first row" {
  var words = sample()
  expect words.add("US$", 7) == 2
}

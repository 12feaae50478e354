test "a cursor folds what it reads, in both directions" {
  cursor = Cursor { text: "￥１万", at: 0, is_complete: true }
  expect cursor.char() == '¥' and cursor.previous_char() == '\n'
  expect cursor.after("¥1") is some(end) and cursor.text_to(end) == "￥１"
  expect cursor.next().next().previous().previous_char() == '¥'
  expect cursor.next().next().next().char() == '\n'
}

test "a cursor asks for more text only if that could change the answer" {
  cursor = Cursor { text: "か", at: 0, is_complete: false }
  expect cursor.after("から") fails :character
  expect cursor.after("ないし") is none
  expect Cursor {
    text: " \u{3000}",
    at: 0,
    is_complete: false,
  }.skip_spaces() fails :rest_of_spaces(4)
}

// Writes a sign in each way that a report might, and expects no record to get it wrong.

import unicode
import /src/cursor { Cursor }
import /src/flag { Flag }
import /src/samples { amounts_in, normalize }
import /src/sign { minus_word, narrow_minus_word, sign_at }
import ./jumbles { jumbles }

const minuses = "△ ▲ ▽ ▼ Δ ∆ ⊿ ▵ ▴ ▿ ▾ ◢ ∇ マイナス ﾏｲﾅｽ"

fn any_amount() -> Str { each("５万円", "1,234 USD", "¥５万", "百万円の") }

fn has_profit(text: Str) -> Bool { amounts_in(text).any(amount => not amount.starts_with("-")) }

test "no way to type a minus makes its amount positive" {
  minus = each("{minuses} - － − ‐ ‑ – — ― ﹣ ➖".words().list())
  filler = each("", "約", "およそ", "おおよそ", "金", "(", "（", "（約", "約 ")
  text = "損益 {minus}{filler}{any_amount()}"
  expect (text, has_profit(text)) == (text, false)
}

// The characters come from Unicode, and not from the library's own lists.
fn hiragana() -> List<Text> {
  var found: List<Text> = ["か\u{3099}"]  // A voiced one may be written as two characters.
  for point in 0x3000..0x3100 {
    char = Char.of(u32(point)) else continue
    if unicode.script(char) == :hiragana { found.push("{char}") }
  }

  found
}

test "no hiragana before a minus makes its amount positive" {
  minus = each("{minuses} - － − ‐ ‑ – — ― ﹣ ➖ ー ｰ".words().list())
  figure = minus + each("", "約") + any_amount()
  expect (figure, hiragana().filter(kana => has_profit("損益{kana}{figure}"))) == (figure, [])
}

test "a long vowel mark that ends a word in katakana leaves an amount positive" {
  figure = each("ー", "ｰ") + any_amount()
  endings = "ァ ヒ ガ カ\u{3099} ハ\u{309a} ヴ ン ヺ ｦ ﾋ ｶﾞ ﾊﾟ".words()
  expect (figure, endings.filter(ending => not has_profit(ending + figure))) == (figure, [])
}

// The blanks come from Unicode, and not from the library's own list.
fn blanks() -> List<Text> {
  var found: List<Text> = ["\t", "\n", "\r\n", " \n\u{3000}", "\u{200b}", "\u{2060}"]
  for point in 0..=0x3000 {
    if Char.of(u32(point)) is some(char) and unicode.category(char) == :space_separator {
      found.push("{char}")
    }
  }

  found
}

test "no kind of blank after a minus makes its amount positive" {
  (minus, amount) = (each(minuses.words().list()), any_amount())
  expect blanks().filter(blank => has_profit("損益{minus}{blank}{amount}")) == []
}

test "a sign that goes both ways gives no amount" {
  sign = each("±", "∓", "+-", "+/-", "＋\u{ff0f}－", "+/−", "プラスマイナス", "プラス・マイナス")
  expect amounts_in(sign + any_amount()) == []
}

test "a triangle that belongs to something else leaves an amount positive" {
  before = each("当期純利益又は純損失（△）　", "△1,234円\n", "△印\n", "△\n計 ", "△/")
  expect has_profit(before + any_amount())
}

test "a triangle after an amount gets it flagged, whatever follows" {
  amount = each("５万円", "100円", "1,234 USD", "¥５万", "$5", "△５万円", "1円23銭")
  rest = each("", "。", "\n", "5%", "２万円", " ¥２万", "USD 2")
  text = amount + each("△", "▲", "▽", "▼") + rest
  output = normalize(text)
  expect output.text == text

  // 1,234 USD△5 is a row with a number to spare, which is flagged whole.
  flag = if amount == "1,234 USD" and rest == "5%" { Flag.unclear_edge } else { Flag.unclear_sign }
  expect output.records[0].outcome == :flagged(flag)
}

test "a space or a bracket parts an amount from a triangle after it" {
  text = "５万円" + each(" ", "\u{3000}", "\t", "\n", "(", "（", "）") + each("△", "▲", "▽", "▼")
  expect amounts_in(text) == ["50000 JPY"]
}

// These are found by asking the reader of signs, so one that it learns later is tried too.
fn known_signs() -> List<Text> {
  var found: List<Text> = [minus_word, narrow_minus_word]
  for point in 0..0x20000 {
    text = "{Char.of(u32(point)) else continue}"
    if sign_at(Cursor { text, at: 0, is_complete: true }, :nothing) is not none { found.push(text) }
  }

  found
}

// Returns the records for some rows of a table, apart from its heading's.
fn cell_records(rows: Str) -> List<(Text, Text)> {
  normalize("単位：円\n甲\t{rows}").records.filter_map(record => match record.outcome {
    :amount(amount) if record.heading is not none => (record.original, amount.value)
    :flagged(flag) if flag is :unclear_cell | :other_unit => (record.original, Text(flag.name))
    else => none
  })
}

test "a cell with anything that prose takes for a sign is a loss, or is flagged" {
  signs = known_signs()
  expect minuses.words().all(minus => signs.has(minus))

  for sign in signs {
    is_minus = "△ ▲ - － −".words().has(sign)
    for cell in ["{sign}58", "{sign} 58"] {
      expect cell_records(cell) == [(cell, if is_minus { "-58" } else { "unclear_cell" })]
    }

    for cell in ["58{sign}", "5{sign}8", "({sign}58)", "{sign}{sign}58"] {
      expect cell_records(cell) == [(cell, "unclear_cell")]
    }
  }
}

fn with_marks_for_letters(text: Str) -> Text {
  text
    .replace("マイナス", "⊿")
    .replace("ﾏｲﾅｽ", "⊿")
    .replace("Δ", "⊿")
    .replace("ー", "–")
    .replace("ｰ", "–")
}

test "a sign that's a letter or kana counts in a table as any other mark does" (seed: u64) {
  for rows in jumbles(seed, "→ → 1 58 _ 。 。 ( 率 マイナス マイ ナス ﾏｲﾅｽ ﾅｽ Δ ー ｰ") {
    found = cell_records(rows).map(((cell, result)) => (with_marks_for_letters(cell), result))
    expect (rows, found) == (rows, cell_records(with_marks_for_letters(rows)))
  }
}

// Writes a sign in each way that a report might, and expects no record to get it wrong.

import unicode
import /src/flag { Flag }
import /src/samples { amounts_in, normalize }

const minuses = "△ ▲ ▽ ▼ Δ ∆ ⊿ ▵ ▴ ▿ ▾ ◢ ∇ マイナス ﾏｲﾅｽ"

fn any_amount() -> Str { each("５万円", "1,234 USD", "¥５万", "百万円の") }

fn has_profit(text: Str) -> Bool { amounts_in(text).any(amount => not amount.starts_with("-")) }

test "no way to type a minus makes its amount positive" {
  minus = each("{minuses} - － − ‐ ‑ – — ― ﹣ ➖".words().list())
  filler = each("", "約", "およそ", "おおよそ", "金", "(", "（", "（約", "約 ")
  text = "損益 {minus}{filler}{any_amount()}"
  expect (text, has_profit(text)) == (text, false)
}

// The blanks come from Unicode, and not from the library's own list.
fn blanks() -> List<Text> {
  var found: List<Text> = ["\t", "\n", "\r\n", " \n\u{3000}", "\u{200b}", "\u{2060}"]
  for point in 0..=0x3000 {
    if Char.of(u32(point)) is some(char) and unicode.category(char) == :space_separator {
      found.push("{char}")
    }
  }

  found
}

test "no kind of blank after a minus does" {
  (minus, amount) = (each(minuses.words().list()), any_amount())
  expect blanks().filter(blank => has_profit("損益{minus}{blank}{amount}")) == []
}

test "a sign that goes both ways gives no amount" {
  sign = each("±", "∓", "+-", "+/-", "＋\u{ff0f}－", "+/−", "プラスマイナス", "プラス・マイナス")
  expect amounts_in(sign + any_amount()) == []
}

test "a triangle that belongs to something else leaves an amount positive" {
  before = each("当期純利益又は純損失（△）　", "△1,234円\n", "△印\n", "△\n計 ", "△/")
  expect has_profit(before + any_amount())
}

test "a triangle after an amount gets it flagged, whatever follows" {
  amount = each("５万円", "100円", "1,234 USD", "¥５万", "$5", "△５万円", "1円23銭")
  rest = each("", "。", "\n", "5%", "２万円", " ¥２万", "USD 2")
  text = amount + each("△", "▲", "▽", "▼") + rest
  output = normalize(text)
  expect output.text == text

  // 1,234 USD△5 is a row with a number to spare, which is flagged whole.
  flag = if amount == "1,234 USD" and rest == "5%" { Flag.unclear_edge } else { Flag.unclear_sign }
  expect output.records[0].outcome == :flagged(flag)
}

test "a space or a bracket parts such a triangle from the amount" {
  text = "５万円" + each(" ", "\u{3000}", "\t", "\n", "(", "（", "）") + each("△", "▲", "▽", "▼")
  expect amounts_in(text) == ["50000 JPY"]
}

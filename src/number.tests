test amount_value {
  "１，２３４"                   => "1234"
  "1２3"                         => "123"
  "0"                            => "0"
  "零"                           => "0"
  "千二百三十四"                 => "1234"
  "一二〇万"                     => "1200000"
  "一万〇五百"                   => "10500"
  "壱萬弐阡参百拾"               => "12310"
  "廿五"                         => "25"
  "百卅万"                       => "1300000"
  "3億5,000万"                   => "350000000"
  "1兆2345億6789万123"           => "1234567890123"
  "1億2千500万"                  => "125000000"
  "1万5"                         => "10005"
  "1,234千"                      => "1234000"
  "1,234百万"                    => "1234000000"
  "12億34百万"                   => "1234000000"
  "1億2,345千"                   => "102345000"
  "1.5億"                        => "150000000"
  "0.5兆"                        => "500000000000"
  "三・五億"                     => "350000000"
  "〇・一"                       => "0.1"
  "1.23456万"                    => "12345.6"
  "1,234.50"                     => "1234.50"
  "1,234 百万"                   => "1234000000"
  "1 億 2,000 万"                => "120000000"
  "9999京9999兆9999億9999万9999" => "99999999999999999999"
  "1極1"                         => "1000000000000000000000000000000000000000000000001"
}

test "a numeral that breaks the rules is malformed" {
  commas = ["1,23", "1234,567", "1,2345", "1,,234", "1万,500", "1.234,5", "0,123", "007"]
  points = ["1.2.3", ".5", "1..5", "1.万", "1.5億300万"]
  units = [
    "", "万", "1億万", "3万2億", "1万2万", "5千万3百万", "十十", "百千", "1億12,345万", "十23",
  ]
  expect amount_value(each(commas.list() + points.list() + units.list())) fails :malformed_number
}

test "廿 and 卅 aren't the last of several digits" {
  expect amount_value(each("三廿", "五卅", "1廿", "廿廿", "廿十")) fails :malformed_number
  expect amount_value("三・廿") fails :range
}

test "a numeral with no single value is flagged" {
  expect amount_value(
    each("3〜5万", "3 - 5万", "二、三万", "3・4万", "3・五万", "3分の1")
  ) fails :range
  expect amount_value(
    each("数百万", "十数万", "二三万", "五・六億", "〇〇", "〇万", "1○○万")
  ) fails :vague_number
  expect amount_value(each("1 234", "1億 2,000万", "3 千二百", "一100")) fails :unclear_edge
}

// The tests below write a number out from its groups of four digits, and read it back.
type Group = Int where 0 <= it <= 9999
type Groups = List<Group> where it.size <= 13
type Style = arabic | with_commas | kanji | formal

const large_units: List<Text> = [
  "", "万", "億", "兆", "京", "垓", "秭", "穣", "溝", "澗", "正", "載", "極",
]

fn in_kanji(group: Group, digits: Str, units: [Str], writes_one: Bool) -> Text {
  var text = ""
  for place in reverse 0..4 {
    digit = group / 10.pow(place) % 10
    if digit == 0 { continue }
    if digit > 1 or place == 0 or writes_one { text.push_char(digits.char_list()[digit - 1]) }
    text.add(units[place])
  }

  text
}

fn written(group: Group, style: Style) -> Text {
  match style {
    :arabic => "{group}"
    :with_commas => group.with_commas()
    :kanji => in_kanji(group, "一二三四五六七八九", ["", "十", "百", "千"], false)
    :formal => in_kanji(group, "壱弐参肆伍陸漆捌玖", ["", "拾", "佰", "阡"], true)
  }
}

test "any number reads back, in any mix of styles" (groups: Groups, styles: [Style; 13]) {
  var numeral = "", expected = ""
  for index, group in reverse groups {
    if group > 0 {
      numeral.add(written(group, styles[index]) + large_units[index])
    }

    expected.add(group.zero_pad(4))
  }

  if not numeral.is_empty() {
    expect amount_value(numeral) == expected.trim_start_chars("0")
  }
}

test "a decimal times a unit is the product" (whole: u16, hundredths: u8) {
  (unit, factor) =
    each(("百", 100), ("千", 1000), ("万", 10_000), ("百万", 1_000_000), ("兆", 10.pow(12)))
  scaled = Int(whole) * 100 + Int(hundredths)
  numeral = "{(scaled / 100).with_commas()}.{(scaled % 100).zero_pad(2)}{unit}"
  expect amount_value(numeral) == "{scaled * (factor / 100)}"
}

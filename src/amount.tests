import ./samples { converted, flagged, is_left_alone, normalize, outcome_of }
import ./tables { Tables }

test converted {
  "売上高は１億２，３４５万円でした。" => "売上高は123450000円でした。"
  "金壱萬弐千圓也"                     => "金12000圓也"
  "￥１，２００（税込）"               => "¥1200（税込）"
  "US$1.5億および2,500万ユーロ"        => "US$150000000および25000000ユーロ"
  "ＵＳＤ　１，０００．５０"           => "USD1000.50"
  "$5万米ドル"                         => "$50000米ドル"
  "1,234 百万円"                       => "1234000000円"
  "1,234  円"                          => "1234円"
  "1万円〜2万円"                       => "10000円〜20000円"
  "東京五千円"                         => "東京5000円"
  "1. 100万円"                         => "1. 1000000円"
  "No.5万円"                           => "No.50000円"
  "2023 100万円"                       => "2023 1000000円"
}

test "a record has the exact value and the currency's code" {
  expect outcome_of("1.5万米ドル") == :amount(Amount { value: "15000", currency: "USD" })
}

test "numerals with no currency are left alone" {
  names = [
    "三菱商事", "千代田区一番町", "八十二銀行", "五十嵐一郎", "第１，２３４号", "３万人", "円安",
  ]
  expect is_left_alone(each(names.list() + ["１００ EUROPE", "AMATEUR１００", "１００\n円"]))
}

test "an amount that's already plain has no record" { expect is_left_alone("1200円と$3.50") }

test flagged {
  "計1,23万円です" => ("1,23万円", :malformed_number)
  "(万円)"         => ("万円", :malformed_number)
  "約３〜５万円"   => ("３〜５万円", :range)
  "¥1,000〜2,000"  => ("¥1,000〜2,000", :range)
  "一、二〇〇円"   => ("一、二〇〇円", :range)
  "数百万円の損失" => ("数百万円", :vague_number)
  "1億 2,000万円"  => ("1億 2,000万円", :unclear_edge)
  "¥１００元"      => ("¥１００元", :two_currencies)
}

test "hundredths become decimal places" {
  expect converted("1株当たり１２３円４５銭") == "1株当たり123.45円"
  expect converted("1,200 円 5 銭") == "1200.05円"
  expect converted("百円〇五銭、五ユーロ二十セント") == "100.05円、5.20ユーロ"
  expect outcome_of("△12円00銭") == :amount(Amount { value: "-12.00", currency: "JPY" })
}

test "hundredths only belong to an amount in their own currency" {
  expect converted("１円５セント") == "1円５セント"
  expect is_left_alone("五十銭")
}

test "hundredths that don't fit are flagged with their amount" {
  text = each("１円100銭", "1.5円20銭", "１円2.5銭")
  expect flagged(text) == (text, :malformed_number)
  expect flagged("１円数十銭") == ("１円数十銭", :vague_number)
  expect flagged("１円23銭4厘") == ("１円23銭", :unclear_edge)
}

test "the last part of a longer figure isn't converted alone" {
  (text, flag) = each(
    ("3〜約5万円", Flag.range),
    ("マイナス3〜マイナス5万円", :range),
    ("△ 3 〜 △ 5万円", :range),
    ("1,\n234万円", :unclear_edge),
    ("1億\r\n2,000万円", :unclear_edge),
    ("1無量大数5000万円", :vague_number),
  )

  expect flagged(text) == (text, flag)
}

test "a line break ends a numeral that doesn't go on from a unit or a thousands comma" {
  expect converted("1,\n2万円、¥1万\n次は¥2万") == "1,\n20000円、¥10000\n次は¥20000"
  expect flagged("12\n34万円") == ("34万円", :unclear_edge)
}

test "half of a pair of amounts isn't converted" {
  expect flagged("3億もしくは5億円") == ("3億もしくは5億円", :range)
  expect converted("3万円及び5万円") == "30000円及び50000円"
}

test "a unit that has no agreed value is flagged" {
  text = "1{each("恒河沙", "阿僧祇", "那由他", "那由多", "不可思議", "無量大数")}円"
  expect flagged(text) == (text, :vague_number)
}

fn with_words(text: Str, currencies: [Currency]) -> Text {
  normalize(text, Tables { currencies }).text
}

test "a word for hundredths isn't found inside a longer Latin word" {
  currencies = [
    Currency { word: "USD", code: "USD", position: :suffix },
    Currency { word: "c", code: "USD", position: :hundredths },
  ]

  expect with_words("1,000 USD 50 c", currencies) == "1000.50USD"
  expect with_words("1,000 USD 50 cars", currencies) == "1000USD 50 cars"
}

test "a prefix that only begins a suffix doesn't make a row" {
  currencies = [
    Currency { word: "$", code: "USD", position: :prefix },
    Currency { word: "$△", code: "USD", position: :suffix },
  ]

  expect with_words("1,000 $△2", currencies) == "1000$△2"
}

test "a full-width pound sign is a pound sign" {
  expect with_words("￡１万", [Currency { word: "£", code: "GBP", position: :prefix }]) == "£10000"
}

test "a scale that's parted from its number isn't an amount of its own" {
  number = each("1,234  ", "1,234\n", "(1,234)", "○○")
  expect flagged("売上は{number}百万円となり") == ("百万円", :unclear_edge)
}

test "the rest of a number on an indented line isn't an amount of its own" {
  expect flagged("売上は12億\n　3,456万円") == ("3,456万円", :unclear_edge)
}

test "the digits after an unusual separator aren't converted alone" {
  expect flagged("1'234万円") == ("1'234万円", :malformed_number)
  expect flagged(each("1､234万円", "1·5億円")).1 == :range
}

test "a rate keeps its yen if later hundredths rely on them" {
  expect flagged("1ドル=145円20銭〜30銭") == ("145円20銭〜30銭", :range)
}

test "an amount that can't be converted isn't passed by" {
  expect flagged("損失は100万余円") == ("100万余円", :vague_number)
  expect flagged("売上は1.5 million USDです") == ("1.5 million USD", :unclear_edge)
}

test "a wrapped amount isn't recorded in part" {
  (text, rest) = each(
    ("△５６\n７百万円", "７百万円"),
    ("売上高は1.\n5億円", "5億円"),
    ("売上高は1\n,234百万円", "234百万円"),
  )

  expect flagged(text) == (rest, :unclear_edge)
}

test "an amount whose suffix is wrapped from its unit isn't lost" {
  expect flagged(each("売上高は1,234百万\n円となり", "45,678千\n円")) == ("円", :unclear_edge)
}

test "a blank line, a sign or a prefix begins afresh" {
  expect converted("数量 12\n\n34万円") == "数量 12\n\n340000円"
  expect converted("数量 12\n△34万円") == "数量 12\n-340000円"
  expect converted("USD 1億\nUSD 2億") == "USD100000000\nUSD200000000"
}

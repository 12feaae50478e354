import ./samples { converted, flagged }

test flagged {
  "北陸十万円"             => ("陸十万円", :unclear_edge)
  "持参千円"               => ("参千円", :unclear_edge)
  "HK$1,000"               => ("$1,000", :unclear_edge)
  "１　円相場の動向"       => ("１　円", :unclear_edge)
  "$1,500M"                => ("$1,500", :unclear_edge)
  "$1,500 million"         => ("$1,500", :unclear_edge)
  "USD ２０２３年"         => ("USD ２０２３", :unclear_edge)
  "$1,500 bnUSD"           => ("$1,500", :unclear_edge)
  "1,500ドル Million"      => ("1,500ドル", :unclear_edge)
  "¥5千葉"                 => ("¥5千", :unclear_edge)
  "¥100京都"               => ("¥100京", :unclear_edge)
  "¥1,000正"               => ("¥1,000正", :unclear_edge)
  "売上高（単位：百万円）" => ("百万円", :unit_heading)
  "金額\t千円\t"           => ("千円", :unit_heading)
  "(十億ドル)"             => ("十億ドル", :unit_heading)
}

test converted {
  "金参万円也"     => "金30000円也"
  "は参千円"       => "は3000円"
  "EBITDA1億円"    => "EBITDA100000000円"
  "５ ドルの"      => "5ドルの"
  "1,234 円増加"   => "1234円増加"
  "$1,500 BNP"     => "$1500 BNP"
  "$1,500 München" => "$1500 München"
  "500万円 B社"    => "5000000円 B社"
  "$5億規模"       => "$500000000規模"
  "¥1京の"         => "¥10000000000000000の"
  "手数料は千円"   => "手数料は1000円"
  "百万円を支払う" => "1000000円を支払う"
  "△百万円"        => "-1000000円"
  "(一千円)"       => "(1000円)"
}

test "an amount with several doubts is flagged for the one that's asked first" {
  expect flagged("▼2 百万円未満") == ("▼2 百万円", :unclear_edge)
  expect flagged("1円2銭〜3銭（USD）") == ("1円2銭〜3銭", :range)
  expect flagged("▼千円（USD）") == ("▼千円", :two_currencies)
  expect flagged("▼千円 million") == ("▼千円", :unclear_sign)
  expect flagged("千円 million") == ("千円", :unclear_edge)
  expect flagged("△\n千円") == ("千円", :unit_heading)
  expect flagged("△\n1,23円") == ("1,23円", :unclear_sign)
  expect flagged("△\n¥千") == ("¥千", :unclear_sign)
}

test "a footnote's number isn't money" {
  expect flagged("（注）２　百万円未満を切り捨てて表示しております。")
    == ("２　百万円", :unclear_edge)
  expect converted("5 百万円の増加") == "5000000円の増加"
  expect converted("2百万円未満") == "2000000円未満"
}

test "only 千, 百万 and 十億 are taken for a scale in prose or in a footnote" {
  expect converted("売上 千万円") == "売上 10000000円"
  expect flagged("売上 十億円") == ("十億円", :unit_heading)
  expect converted("12 万円未満") == "120000円未満"
  expect flagged("12 十億USD単　位") == ("12 十億USD", :unclear_edge)
}

test "an English scale isn't dropped" {
  expect flagged("US$1,500 Million") == ("US$1,500", :unclear_edge)
  expect flagged("USD 3.5 M") == ("USD 3.5", :unclear_edge)
  expect flagged("1,500 USD million") == ("1,500 USD", :unclear_edge)
  expect converted("USD 1,500 MT") == "USD1500 MT"
}

test "an amount with no suffix is flagged before what may be its unit" {
  expect flagged(
    "$1,500" + each("x", "%", "日", " 月", " mnUSD", " ミリオン", " ビリオン", " mns", " bns")
  ) == ("$1,500", :unclear_edge)
}

test "a suffix in kana is treated as one in kanji is" {
  expect converted("500万ドル B社") == "5000000ドル B社"
  expect flagged("１　ドルコスト平均法") == ("１　ドル", :unclear_edge)
}

test "a prefix and a suffix show that a scale is an amount" {
  expect converted("(¥百万円)") == "(¥1000000円)"
  expect flagged("(¥百万)") == ("¥百万", :unit_heading)
}

test "a scale isn't dropped for how it's set off or shortened" {
  expect flagged("US$1,500" + each("  百万", "（千）", "-million", " mln"))
    == ("US$1,500", :unclear_edge)
}

test "a loan's term isn't money" { expect flagged("USD 3ヶ月物") == ("USD 3", :unclear_edge) }

test "yuan aren't recorded as yen" {
  (text, amount) = each(
    ("CNY ¥1,000", "¥1,000"),
    ("人民元¥1,000", "¥1,000"),
    ("CNY △¥1,000", "△¥1,000"),
    ("¥1,000（CNY）", "¥1,000"),
    ("¥1,000 (CNY)", "¥1,000"),
    ("金銭 $5,000", "$5,000"),
  )

  expect flagged(text) == (amount, :two_currencies)
}

test "a word that names no second currency leaves an amount converted" {
  expect converted("USD $1,000") == "USD $1000"
  expect converted("1,000 CNY ¥20,000") == "1000CNY ¥20000"
  expect converted("ハンドル ¥12,000") == "ハンドル ¥12000"
  expect converted("100万円（ドル換算）") == "1000000円（ドル換算）"
}

test "a price doesn't take the next word's first character for its unit" {
  expect flagged("入場料 ¥7,500　万博会場") == ("¥7,500　万", :unclear_edge)
  expect flagged("¥500 兆候") == ("¥500 兆", :unclear_edge)
  expect flagged("¥500 万以上") == ("¥500 万", :unclear_edge)
  expect flagged("¥3,000 万が一に備える") == ("¥3,000 万", :overlaps_exempt_word)
}

test "a price keeps its unit before kana or a suffix, with no space, or in a longer scale" {
  expect converted("¥500 万の予算") == "¥5000000の予算"
  expect converted("¥500万以上") == "¥5000000以上"
  expect converted("US$1.5 百万以上") == "US$1500000以上"
  expect converted("$5 万ドル") == "$50000ドル"
}

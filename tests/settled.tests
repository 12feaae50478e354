// The owner has settled these readings, though each can be wrong. README.md warns of them.

import /src/samples { amounts_in, converted, is_left_alone }

test converted {
  "豪$1,000"          => "豪$1000"
  "$1,000 CAD"        => "$1000 CAD"
  "RMB ¥1,000"        => "RMB ¥1000"
  "−\t5万円"          => "−\t50000円"
  "−\n5万円"          => "−\n50000円"
  "コストー500万円"   => "コストー5000000円"
  "△USD $1,000"       => "△USD $1000"
  "△【500万円】"      => "△【5000000円】"
  "$3〜$5万"          => "$3〜$50000"
  "100─200億円"       => "100─20000000000円"
  "100万円減"         => "1000000円減"
  "¥7,500万博会場"    => "¥75000000博会場"
  "¥500 兆しがある"   => "¥500000000000000しがある"
  "USD 1.5 T"         => "USD1.5 T"
  "US$1,500\nmillion" => "US$1500\nmillion"
  "US$1,500\n百万"    => "US$1500\n百万"
  "令和3年 4年"       => "2021年 4年"
  "R5.4.1.pdf"        => "2023年4月1日.pdf"
  "（単位：10億円）"  => "（単位：1000000000円）"
  "（単位：十万円）"  => "（単位：100000円）"
}

test "a scale in brackets is dropped if it names its currency" {
  expect amounts_in("US$1,500（百万ドル）") == ["1500 USD"]
}

test "a suffix that's wrapped from plain digits is passed by" { expect is_left_alone("1,234\n円") }

test "a mark doesn't reach the rest of a merged cell, or the lines under a subheading" {
  rows = each("科目\t構成比\t\n甲\t1\t2", "従業員数\t1\n\t2", "米国子会社（千米ドル）\t\n売上高\t2")
  expect amounts_in("（単位：千円）\n{rows}") == ["2000 JPY"]
}

import ./figure { Amount }
import ./samples { converted, flagged, is_left_alone, normalize, outcome_of, read_sheet }

test converted {
  "△１，２３４百万円"  => "-1234000000円"
  "前年比▲1.5億円"     => "前年比-150000000円"
  "△\u{3000}　1,234円" => "-1234円"
  "（－５００円）"     => "（-500円）"
  "− 5万円"            => "-50000円"
  "マイナス三万円"     => "-30000円"
  "△¥1,200"            => "-¥1200"
  "¥▲1,200"            => "-¥1200"
  "$-5万"              => "-$50000"
  "△0百万円"           => "-0円"
  "修正△1億円"         => "修正-100000000円"
  "EBITDA△1億円"       => "EBITDA-100000000円"
  "5 △1万円 △2万円"    => "5 -10000円 -20000円"
}

test "a negative amount's record has its sign" {
  negative = each("△1万円", "-1万円", "¥△1万", "5円 －1万円")
  expect outcome_of(negative) == :amount(Amount { value: "-10000", currency: "JPY" })
}

test "a dash that's punctuation is no sign" {
  positive =
    each("5円-1万円", "¥5-¥1万", "- 1万円", "コーヒー1万円", "5円―1万円", "(1万円)", "+1万円")
  expect outcome_of(positive) == :amount(Amount { value: "10000", currency: "JPY" })
}

test "a sign with no amount is left alone" {
  expect is_left_alone(each("△１，２３４", "▲５％", "△△商事", "マイナス金利", "△", "△\t１，２３４"))
}

test flagged {
  "△▲1万円"             => ("△▲1万円", :unclear_sign)
  "△¥-1万"              => ("△¥-1万", :unclear_sign)
  "▼1万円"              => ("▼1万円", :unclear_sign)
  "比ー1万円"           => ("ー1万円", :unclear_sign)
  "A-1万円"             => ("-1万円", :unclear_sign)
  "5△1万円"             => ("△1万円", :unclear_sign)
  "プラスマイナス1万円" => ("マイナス1万円", :unclear_sign)
  "2万$-1"              => ("$-1", :unclear_sign)
  "4月1日-1万円"        => ("-1万円", :unclear_sign)
  "△約1万円"            => ("△約1万円", :unclear_sign)
  "△約▲1万円"           => ("△約▲1万円", :unclear_sign)
  "△ 約 1万円"          => ("△ 約 1万円", :unclear_sign)
  "¥△\t1万"             => ("¥△\t1万", :unclear_sign)
  "5 △\tUSD 1万"        => ("△\tUSD 1万", :unclear_sign)
  "△3〜△5万円"          => ("△3〜△5万円", :range)
}

test "a triangle in the cell before an amount may be its sign" {
  expect flagged("営業損益\t△\t1,234百万円") == ("△\t1,234百万円", :unclear_sign)
  expect converted("営業損益\t△1,234百万円") == "営業損益\t-1234000000円"
}

test "a loss isn't recorded as a profit for how its sign is typed" {
  figure = each("Δ1,234百万円", "ﾏｲﾅｽ5万円", "△およそ5万円", "△(5万円")
  expect flagged(figure) == (figure, :unclear_sign)
}

test "a loss isn't recorded as a profit for the blanks that follow its sign" {
  expect flagged("営業損益は△\n1,234百万円") == ("1,234百万円", :unclear_sign)
  expect converted("△\u{2003}5万円") == "-50000円"
}

test "a margin either way isn't a loss" { expect flagged("+/-5万円") == ("-5万円", :unclear_sign) }

test "a triangle straight after an amount may be its sign" {
  expect flagged(each("前期比100万円▲。", "100万円▲5%")) == ("100万円", :unclear_sign)
}

test "a triangle that's set off from the amount before it isn't that amount's sign" {
  expect converted("100万円 ▲200万円") == "1000000円 -2000000円"
  expect converted("100万円（▲5%）") == "1000000円（▲5%）"
}

test "a triangle between two amounts may be the sign of either" {
  records = normalize("5円△1万円").records
  expect records.map(record => record.original) == ["5円", "△1万円"]
  expect records.all(record => record.outcome == :flagged(:unclear_sign))
}

test "a long vowel mark after a particle may be a minus" {
  expect flagged("営業利益はー500万円でした") == ("ー500万円", :unclear_sign)
  expect flagged("営業利益がｰ約500万円") == ("ｰ約500万円", :unclear_sign)
  expect flagged("営業利益はー$500") == ("ー$500", :unclear_sign)
  expect converted("コーヒー500万円") == "コーヒー5000000円"
}

test "a mark that's a sign in one place needn't be one in another" {
  expect converted("5万円▴") == "50000円▴"
  expect flagged("▴5万円") == ("▴5万円", :unclear_sign)
  expect converted("マイナス58円") == "-58円"

  text = "（単位：円）⏎甲→マイナス58→5∓→3万円"
  expect read_sheet(text) == (text, "マイナス58=unclear_cell 5∓=unclear_cell 3万円=unclear_sign")
}

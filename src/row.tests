import ./samples { amounts_in, converted, flagged }

test "a currency's word doesn't take the count before it" {
  expect flagged("数量 10 USD 1,500") == ("10 USD 1,500", :unclear_edge)
  expect flagged("10 USD 1,500 USD 2,000") == ("10 USD 1,500 USD 2,000", :unclear_edge)
}

test "in a row that begins with a currency, each word belongs to the number after it" {
  expect converted("USD 1,000 USD 2,000") == "USD1000 USD2000"
  expect amounts_in("USD 1,000 USD 2,000") == ["1000 USD", "2000 USD"]
  expect converted("USD 1,000 JPY △145,000") == "USD1000 -JPY145000"
  expect amounts_in("USD 1,000 JPY △145,000") == ["1000 USD", "-145000 JPY"]
}

test "in a row that ends with a currency, each word belongs to the number before it" {
  expect converted("1,000 USD 2,000 USD") == "1000USD 2000USD"
  expect converted("1 USD 145.20円") == "1USD 145.20円"
}

test "a date isn't one of a row's numbers" {
  expect converted("1,500 USD 2023年4月1日") == "1500USD 2023年4月1日"
}

test converted {
  "¥1,000 USD 2,000"        => "¥1000 USD2000"
  "USD1,000EUR2,000"        => "USD1000EUR2000"
  "△USD 1,000 △EUR 2,000"   => "-USD1000 -EUR2000"
  "1,000 USD-2,000 USD"     => "1000USD-2000USD"
  "1万円 USD 2,000 USD 3万" => "10000円 USD2000 USD30000"
  "1万円 2 $3万"            => "10000円 2 $30000"
  "1,000 USD 50セント"      => "1000.50USD"
  "1 USD 2 USD 50セント"    => "1USD 2.50USD"
  "1,500 USD 四日市工場"    => "1500USD 四日市工場"
  "2023年4月1日 USD 1,500"  => "2023年4月1日 USD1500"
}

test flagged {
  "EUR 2 EUR 2セント 1,234"       => ("EUR 2 EUR 2セント", :unclear_edge)
  "USD 1,000 USD 2,000円"         => ("USD 1,000 USD 2,000円", :unclear_edge)
  "△10 USD △1,500"                => ("△10 USD △1,500", :unclear_edge)
  "10 △USD 1,500"                 => ("10 △USD 1,500", :unclear_edge)
  "1 △USD 2 USD 3 USD"            => ("1 △USD 2 USD 3 USD", :unclear_edge)
  "10 USD 1,500、2023年4月"       => ("10 USD 1,500、2023年4月", :unclear_edge)
  "1 USD 2及び２０２３年４月１日" => ("1 USD 2及び２０２３年４月１日", :unclear_edge)
}

test "a doubt about one amount of a clear row leaves the others converted" {
  expect amounts_in("USD 1,23 USD 2,000 USD ▼3,000 USD 4,000") == ["2000 USD", "4000 USD"]
}

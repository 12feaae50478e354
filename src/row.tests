import ./samples { amounts_in, converted, flagged }

test "a currency's word doesn't take the count before it" {
  expect flagged("数量 10 USD 1,500") == ("10 USD 1,500", :unclear_edge)
  expect flagged("10 USD 1,500 USD 2,000") == ("10 USD 1,500 USD 2,000", :unclear_edge)
}

test "in a row that begins with a currency, each word belongs to the number after it" {
  expect converted("USD 1,000 USD 2,000") == "USD1000 USD2000"
  expect amounts_in("USD 1,000 USD 2,000") == ["1000 USD", "2000 USD"]
  expect converted("USD 1,000 JPY △145,000") == "USD1000 -JPY145000"
  expect amounts_in("USD 1,000 JPY △145,000") == ["1000 USD", "-145000 JPY"]
}

test "in a row that ends with a currency, each word belongs to the number before it" {
  expect converted("1,000 USD 2,000 USD") == "1000USD 2000USD"
  expect converted("1 USD 145.20円") == "1USD 145.20円"
}

test "a date isn't one of a row's numbers" {
  expect converted("1,500 USD 2023年4月1日") == "1500USD 2023年4月1日"
}

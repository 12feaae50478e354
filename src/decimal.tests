fn term(digits: Str, exponent: Int) -> Term {
  Term { digits: digits.bytes.map(byte => Digit(byte)), exponent }
}

test "terms are laid out with zeros between them" {
  expect sum_text([term("3", 8), term("5000", 4)]) == "350000000"
  expect sum_text([term("1", 16), term("7", 0)]) == "10000000000000007"
  expect sum_text([term("9007199254740993", 48)]) == "9007199254740993" + "0".repeat(48)
}

test "decimal places are kept, and leading zeros are not" {
  expect sum_text([term("150", -2)]) == "1.50"
  expect sum_text([term("05", 7)]) == "50000000"
  expect sum_text([term("1", 4), term("5", -2)]) == "10000.05"
  expect sum_text([term("5", -3)]) == "0.005"
  expect sum_text([term("0", 6)]) == "0"
}

test "terms that share a place aren't descending" {
  expect is_descending([term("1", 4), term("9999", 0)])
  expect not is_descending([term("1", 4), term("10000", 0)])
  expect not is_descending([term("1", 4), term("1", 8)])
}

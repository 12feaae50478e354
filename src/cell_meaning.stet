// Says which of a table's cells may be dates, for claims to compare the code with. Its characters
// are folded.

import ./figure { Heading }

// Returns true if `original` was given a heading's unit, though it may be a date.
pub spec fn is_scaled_date(original: [Char], heading: Heading?) -> Bool {
  heading is not none and is_date_in_digits(original)
}

// A year may stand alone, or as it does in 2023.3, 2023.03, 202303 and 20230301.
pub spec fn is_date_in_digits(chars: [Char]) -> Bool {
  if chars.size < 4 or not is_between(chars[..4], 1900, 2199) { return false }

  rest = chars[4..]
  rest.size == 0
    or (rest.size <= 3 and rest[0] == '.' and is_between(rest[1..], 1, 12))
    or (rest.size == 2 and is_between(rest, 1, 12))
    or (rest.size == 4 and is_between(rest[..2], 1, 12) and is_between(rest[2..], 1, 31))
}

spec fn is_between(digits: [Char], low: Int, high: Int) -> Bool {
  value_of(digits) is some(value) and low <= value <= high
}

spec fn value_of(digits: [Char]) -> Int? {
  last = digits.last() else return 0
  if not last.is_digit() { return none }
  10 * (try value_of(digits[..digits.size - 1])) + Int(last) - Int('0')
}

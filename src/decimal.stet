// Adds up the parts of a number such as 3億5000万, exactly and at any size.
//
// The parts of a well-formed number fill different decimal places, so their sum is just their
// digits with zeros in between. That takes linear time, and nothing can overflow or be rounded.

pub type Digit = u8 where '0' <= it <= '9'

// Some digits, times ten to a power. 5000万 is 5000 and 4, and 1.5億 is 15 and 7.
pub data Term { digits: List<Digit>, exponent: Int }

// Returns the number that some digits spell, passing over a decimal point.
pub spec fn digits_value(digits: [u8]) -> Int {
  last = digits.last() else return 0
  before = digits_value(digits[..digits.size - 1])
  if last == '.' { before } else { before * 10 + (Int(last) - 48) }
}

pub spec fn ten_to(exponent: Int) -> Int {
  if exponent <= 0 { 1 } else { 10 * ten_to(exponent - 1) }
}

// Returns the sum of the terms, times ten to the power `places`.
pub spec fn scaled_sum(terms: [Term], places: Int) -> Int {
  last = terms.last() else return 0
  scaled_sum(terms[..terms.size - 1], places)
    + digits_value(last.digits) * ten_to(last.exponent + places)
}

// Returns true if `text` is a number in plain form, with `places` digits after its point.
pub spec fn is_plain(text: [u8], places: Int) -> Bool {
  whole_size = if places == 0 { text.size } else { text.size - places - 1 }
  whole_size >= 1 and (text[0] != '0' or whole_size == 1) and every at, byte in text {
    if at == whole_size { byte == '.' } else { '0' <= byte <= '9' }
  }
}

// Returns true if each term lies wholly below the last digit of the one before it.
pub fn is_descending(terms: [Term]) -> Bool {
  every at in 1..terms.size {
    terms[at].exponent + terms[at].digits.size <= terms[at - 1].exponent
  }
}

// Returns the sum of the terms in plain form. It has as many decimal places as the last term, so
// 1.50 keeps its zero.
pub fn sum_text(terms: [Term]) -> Text {
  require not terms.is_empty(), is_descending(terms)

  // The sum is exact. Both sides are scaled to whole numbers, and no term is cut off by that.
  spec scale = max(0, -terms[terms.size - 1].exponent)
  claim is_plain(result.bytes, scale)
  claim digits_value(result.bytes) == scaled_sum(terms, scale)
  claim every term in terms { term.exponent + scale >= 0 }

  places = max(0, -terms[terms.size - 1].exponent)
  with_point(scaled_digits(terms, places), places)
}

// Lays the terms' digits out in their places, down to the `places`th after the point.
fn scaled_digits(terms: [Term], places: Int) -> List<Digit> {
  require not terms.is_empty(), is_descending(terms)
  require terms[terms.size - 1].exponent + places >= 0
  claim digits_value(result) == scaled_sum(terms, places)

  var digits = copy terms[0].digits
  for at in 1..terms.size {
    // The digits so far, moved up to the place of the last one, are the sum so far.
    invariant digits_value(digits) * ten_to(terms[at - 1].exponent + places)
      == scaled_sum(terms[..at], places)

    term = terms[at]
    gap = terms[at - 1].exponent - term.exponent - term.digits.size
    add_zeros(edit digits, gap)
    proof value_of_joined(digits, term.digits)
    proof exponents_add(gap, term.digits.size)
    proof exponents_add(gap + term.digits.size, term.exponent + places)
    digits.extend(term.digits)
  }

  add_zeros(edit digits, terms[terms.size - 1].exponent + places)
  digits
}

fn add_zeros(edit digits: List<Digit>, count: Int) {
  require count >= 0
  claim digits_value(digits) == digits_value(old digits) * ten_to(count)

  for added in 0..count {
    invariant digits_value(digits) == digits_value(old digits) * ten_to(added)

    digits.push('0')
  }
}

// Puts a point before the last `places` digits. A zero only leads if it's the whole part.
fn with_point(digits: [Digit], places: Int) -> Text {
  require places >= 0
  claim is_plain(result.bytes, places)
  claim digits_value(result.bytes) == digits_value(digits)

  first = digits.find_where(digit => digit != '0') else digits.size
  var padded = List<Digit>.filled(max(0, places + 1 - (digits.size - first)), '0')
  proof value_of_zeros(padded)
  padded.extend(digits[first..])

  var text = ""
  for at, digit in padded {
    invariant digits_value(text.bytes) == digits_value(padded[..at])
    invariant text.size == if at > padded.size - places { at + 1 } else { at }
    invariant if at > 0 { text[0] == padded[0] }
    invariant every index, byte in text.bytes {
      if index == padded.size - places { byte == '.' } else { '0' <= byte <= '9' }
    }

    if at == padded.size - places { text.push('.') }
    text.push(digit)
  }

  text
}

pub proof fn exponents_add(a: Int, b: Int) {
  require a >= 0, b >= 0
  claim ten_to(a + b) == ten_to(a) * ten_to(b)
}

pub proof fn value_of_joined(high: [u8], low: [u8]) {
  require every byte in low { byte != '.' }
  claim digits_value(high + low) == digits_value(high) * ten_to(low.size) + digits_value(low)
}

proof fn value_of_zeros(zeros: [u8]) {
  require every byte in zeros { byte == '0' }
  claim digits_value(zeros) == 0
}

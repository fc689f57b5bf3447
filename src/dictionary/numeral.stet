// Reads a number as a count of its last place, without ever rounding it. It takes the same text as
// `decimal.read`, which has no claims for a proof to build on.
pub module

import decimal { Places }

const max_exponent_digits = 3
internal const exponent_marks = ascii_set("eE")

// No count in an i32 is further from 0 than this.
const max_magnitude = 1 << 31

// Times 10 to the power `shift`, `digits` is exactly `count`.
spec fn scales_to(digits: Int, shift: Int, count: Int) -> Bool {
  if shift >= 0 { digits * 10.power(shift) == count } else { digits == count * 10.power(-shift) }
}

// The text is a number such as -1.50 or 15e-1, whose value is exactly `count` of the last place.
pub spec fn means(text: [u8], places: Int, count: Int) -> Bool {
  end = mantissa_end(text)
  if end == text.size { return mantissa_means(text, places, count) }
  exponent = parsed_int(text[end + 1..]) else return false
  mantissa_means(text[..end], places + exponent, count)
}

spec fn mantissa_end(text: [u8]) -> Int { text.find_where(c => c is 'e' | 'E') else text.size }

spec fn mantissa_means(text: [u8], places: Int, count: Int) -> Bool {
  point = text.find_where(c => c == '.') else text.size
  fraction = text[min(point + 1, text.size)..]
  are_digits(fraction)
    and parsed_int(text[..point] + fraction) is some(digits)
    and scales_to(digits, places - fraction.size, count)
}

spec fn are_digits(text: [u8]) -> Bool {
  every c in text { '0' <= c <= '9' }
}

// A spelling such as 1e0001 is refused, whatever its value.
pub spec fn has_long_exponent(text: [u8]) -> Bool {
  text[mantissa_end(text)..].count(c => '0' <= c <= '9') > 3
}

pub fn read(text: Str, places: Places) -> i32? {
  claim if result is some(count) { means(text, places, count) }
  claim every count: i32 {
    if means(text, places, count) and not has_long_exponent(text) { result == count }
  }

  end = text.find_in(exponent_marks) else return read_mantissa(text, places)
  exponent = text[end + 1..]
  if exponent.bytes.count(c => c.is_digit()) > max_exponent_digits { return none }
  proof three_digits_are_small(exponent)
  read_mantissa(text[..end], places + try i32.of(try exponent.to_int()))
}

fn read_mantissa(text: Str, places: Int) -> i32? {
  claim if result is some(count) { mantissa_means(text, places, count) }
  claim every count: i32 {
    if mantissa_means(text, places, count) { result == count }
  }

  (whole, after_point) = text.cut('.')
  fraction = after_point else ""
  is_negative = whole.starts_with("-")
  digits = whole[Int(is_negative or whole.starts_with("+"))..] + fraction
  if digits.is_empty() or not digits.bytes.all(c => c.is_digit()) { return none }

  shift = places - fraction.size
  spec value = value_of_digits(digits, 10)

  // The sign can be set aside until the point has been moved.
  prove every count: i32 {
    mantissa_means(text, places, count)
      == scales_to(value, shift, if is_negative { -count } else { Int(count) })
  }

  magnitude = try if shift >= 0 { add_zeros(digits, shift) } else { drop_zeros(digits, -shift) }
  i32.of(if is_negative { -magnitude } else { magnitude })
}

// Returns none if the number is far too large for an i32.
fn add_zeros(digits: [u8], zeros: Int) -> Int? {
  proved require zeros >= 0, digits.size > 0, are_digits(digits)
  spec exact = value_of_digits(digits, 10) * 10.power(zeros)
  claim if result is some(count) { count == exact } else { exact > max_magnitude }

  var count = try digits.parse_digits(10)
  for added in 0..zeros {
    invariant count == value_of_digits(digits, 10) * 10.power(added)

    proof power_grows_with_exponent(10, added, zeros)
    if count > max_magnitude { return none }
    count *= 10
  }

  count
}

// Returns none if the digits don't end in that many zeros, or what's left is far too large.
fn drop_zeros(digits: [u8], zeros: Int) -> Int? {
  proved require zeros > 0, are_digits(digits)
  spec value = value_of_digits(digits, 10)
  claim if result is some(count) { value == count * 10.power(zeros) }
  claim every count: Int {
    if value == count * 10.power(zeros) and count <= max_magnitude { result == count }
  }

  kept = max(digits.size - zeros, 0)

  // The digits that are dropped are the remainder of dividing by that power of ten.
  proof splits(digits, kept)
  proof is_below_power(digits[kept..])
  proof power_grows_with_exponent(10, digits.size - kept, zeros)

  if not digits[kept..].all(c => c == '0') { return none }
  if kept == 0 { 0 } else { digits[..kept].parse_digits(10) }
}

proof fn splits(digits: [u8], at: Int) {
  require 0 <= at <= digits.size
  claim value_of_digits(digits, 10)
    == value_of_digits(digits[..at], 10) * 10.power(digits.size - at)
      + value_of_digits(digits[at..], 10)

  if at < digits.size { splits(digits[..digits.size - 1], at) }
}

proof fn is_below_power(digits: [u8]) {
  require are_digits(digits)
  claim value_of_digits(digits, 10) < 10.power(digits.size)
  claim (value_of_digits(digits, 10) == 0) == every c in digits { c == '0' }

  if digits.size > 0 { is_below_power(digits[..digits.size - 1]) }
}

proof fn three_digits_are_small(text: [u8]) {
  require text.count(c => '0' <= c <= '9') <= 3
  claim if parsed_int(text) is some(n) { -1000 < n < 1000 }
}

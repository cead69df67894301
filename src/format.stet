// Defines the format a bit at a time, and proves that it keeps order for fractions of any size.
// None of this is compiled, and it shares no code with the encoder, which is proved to follow it.

// The key of numerator / denominator, where the denominator is positive.
pub spec fn key(numerator: Int, denominator: Int) -> [u8] {
  packed(key_bits(numerator, denominator))
}

// A fraction of any size, which needn't be in lowest terms.
pub spec data Value { numerator: Int, denominator: Int } where denominator > 0

pub spec fn Value.key(self) -> [u8] { key(@numerator, @denominator) }

// This is negative, 0 or positive, as the value is less than, equal to or greater than `other`.
pub spec fn Value.difference(self, other: Value) -> Int {
  @numerator * other.denominator - other.numerator * @denominator
}

// Whether these parts have the same value, and are no larger. Only its lowest terms do that for
// every way of writing a value.
pub spec fn Value.reduces_to(self, numerator: Int, denominator: Int) -> Bool {
  numerator * @denominator == @numerator * denominator
    and 0 < denominator <= @denominator
    and numerator.abs() <= @numerator.abs()
}

// Whether both parts fit in Ints, as they're written.
pub spec fn Value.fits_in_ints(self) -> Bool {
  Int.min_value() <= @numerator <= Int.max_value() and @denominator <= Int.max_value()
}

pub spec fn is_key(bytes: [u8]) -> Bool {
  any value: Value { value.key() == bytes }
}

pub spec fn key_bits(numerator: Int, denominator: Int) -> [Bool] {
  if numerator < 0 {
    return [false] + inverted(term_bits(denominator - numerator, denominator))
  }

  [true] + term_bits(denominator + numerator, denominator)
}

pub spec fn term_bits(above: Int, below: Int) -> [Bool] {
  decreases below

  if below <= 0 { return end_mark() }
  code(above / below) + inverted(term_bits(below, above % below))
}

pub spec fn end_mark() -> [Bool] { [true, true, true, true] }

pub spec fn code(term: Int) -> [Bool] { header(digits(term).size + 1) + digits(term) }

pub spec fn header(width: Int) -> [Bool] {
  if width <= 3 { unary(width - 1) } else { unary(3) + gamma(width - 3) }
}

pub spec fn gamma(n: Int) -> [Bool] { unary(digits(n).size) + digits(n) }

pub spec fn unary(ones: Int) -> [Bool] {
  if ones <= 0 { [false] } else { [true] + unary(ones - 1) }
}

// The bits of n after its leading 1.
pub spec fn digits(n: Int) -> [Bool] {
  if n < 2 { [] } else { digits(n / 2) + [n % 2 == 1] }
}

pub spec fn inverted(bits: [Bool]) -> [Bool] { bits.map(bit => not bit) }

pub spec fn packed(bits: [Bool]) -> [u8] {
  if bits.size == 0 { [] } else { [first_byte(bits)] + packed(bits[min(8, bits.size)..]) }
}

spec fn first_byte(bits: [Bool]) -> u8 { u8(16 * nibble(bits, 0) + nibble(bits, 4)) }

spec fn nibble(bits: [Bool], at: Size) -> Int {
  8 * bit(bits, at) + 4 * bit(bits, at + 1) + 2 * bit(bits, at + 2) + bit(bits, at + 3)
}

spec fn bit(bits: [Bool], at: Int) -> Int {
  if 0 <= at < bits.size and bits[at] { 1 } else { 0 }
}

// Whether two strings differ before either ends, and `a` has the 0 at the first difference.
pub spec fn precedes(a: [Bool], b: [Bool]) -> Bool {
  if a.size == 0 or b.size == 0 { return false }
  if a[0] == b[0] { precedes(a[1..], b[1..]) } else { b[0] }
}

pub proof fn smaller_fractions_have_smaller_keys(a: Int, b: Int, c: Int, d: Int) {
  require b > 0, d > 0, a * d < c * b

  claim key(a, b).less(key(c, d))
  claim not key(c, d).starts_with(key(a, b))

  if a >= 0 {
    terms_keep_order(b + a, b, d + c, d)
  } else if c < 0 {
    // Of two negative values, the larger has the smaller magnitude.
    terms_keep_order(d - c, d, b - a, b)
    inverting_reverses_order(term_bits(d - c, d), term_bits(b - a, b))
  }

  packing_keeps_order(key_bits(a, b), key_bits(c, d))
}

pub proof fn equal_fractions_have_equal_keys(a: Int, b: Int, c: Int, d: Int) {
  require b > 0, d > 0, a * d == c * b

  claim key(a, b) == key(c, d)

  if a < 0 {
    equal_ratios_have_equal_terms(b - a, b, d - c, d)
  } else {
    equal_ratios_have_equal_terms(b + a, b, d + c, d)
  }
}

// A ratio whose second number is 0 is infinite.
proof fn terms_keep_order(a: Int, b: Int, c: Int, d: Int) {
  require 0 < b <= a, 0 <= d <= c, a * d < c * b

  claim precedes(term_bits(a, b), term_bits(c, d))
  decreases b + d

  rest = inverted(term_bits(b, a % b))
  if d == 0 {
    terms_precede_the_end(a / b, rest)
  } else {
    other_rest = inverted(term_bits(d, c % d))

    // Either the first terms decide, or the remainders do, whose reciprocals sort the other way.
    compare_by_division(a, b, c, d)
    if a / b < c / d {
      codes_keep_order(a / b, c / d)
      suffixes_keep_order(code(a / b), code(c / d), rest, other_rest)
    } else {
      terms_keep_order(d, c % d, b, a % b)
      inverting_reverses_order(term_bits(d, c % d), term_bits(b, a % b))
      prefix_keeps_order(code(a / b), rest, other_rest)
    }
  }
}

proof fn equal_ratios_have_equal_terms(a: Int, b: Int, c: Int, d: Int) {
  require a > 0, c > 0, b >= 0, d >= 0, a * d == c * b

  claim term_bits(a, b) == term_bits(c, d)
  decreases b

  if b > 0 { equal_ratios_have_equal_terms(b, a % b, d, c % d) }
}

proof fn compare_by_division(a: Int, b: Int, c: Int, d: Int) {
  require a >= 0, c >= 0, b > 0, d > 0, a * d <= c * b

  claim a / b <= c / d
  claim if a / b == c / d { c * b - a * d == (c % d) * b - (a % b) * d }
}

pub proof fn terms_precede_the_end(term: Int, rest: [Bool]) {
  claim precedes(code(term) + rest, end_mark())
}

pub proof fn codes_keep_order(m: Int, n: Int) {
  require 1 <= m < n

  claim precedes(code(m), code(n))

  digits_keep_order(m, n)
  if digits(m).size == digits(n).size {
    prefix_keeps_order(header(digits(m).size + 1), digits(m), digits(n))
  } else {
    headers_keep_order(digits(m).size + 1, digits(n).size + 1)
    suffixes_keep_order(
      header(digits(m).size + 1),
      header(digits(n).size + 1),
      digits(m),
      digits(n),
    )
  }
}

pub proof fn headers_keep_order(m: Int, n: Int) {
  require 1 <= m < n

  claim precedes(header(m), header(n))

  if m > 3 { gamma_keeps_order(m - 3, n - 3) }
}

proof fn gamma_keeps_order(m: Int, n: Int) {
  require 1 <= m < n

  claim precedes(gamma(m), gamma(n))

  digits_keep_order(m, n)
  if digits(m).size == digits(n).size {
    prefix_keeps_order(unary(digits(m).size), digits(m), digits(n))
  } else {
    unary_keeps_order(digits(m).size, digits(n).size)
    suffixes_keep_order(unary(digits(m).size), unary(digits(n).size), digits(m), digits(n))
  }
}

proof fn unary_keeps_order(m: Int, n: Int) {
  require 0 <= m < n

  claim precedes(unary(m), unary(n))

  if m > 0 { unary_keeps_order(m - 1, n - 1) }
}

pub proof fn digits_keep_order(m: Int, n: Int) {
  require 1 <= m < n

  claim digits(m).size <= digits(n).size
  claim if digits(m).size == digits(n).size { precedes(digits(m), digits(n)) }

  if m > 1 and m / 2 != n / 2 {
    digits_keep_order(m / 2, n / 2)
    if digits(m).size == digits(n).size {
      suffixes_keep_order(digits(m / 2), digits(n / 2), [m % 2 == 1], [n % 2 == 1])
    }
  }
}

pub proof fn prefix_keeps_order(prefix: [Bool], a: [Bool], b: [Bool]) {
  require precedes(a, b)

  claim precedes(prefix + a, prefix + b)

  if prefix.size > 0 { prefix_keeps_order(prefix[1..], a, b) }
}

pub proof fn suffixes_keep_order(a: [Bool], b: [Bool], after_a: [Bool], after_b: [Bool]) {
  require precedes(a, b)

  claim precedes(a + after_a, b + after_b)

  if a[0] == b[0] { suffixes_keep_order(a[1..], b[1..], after_a, after_b) }
}

proof fn inverting_reverses_order(a: [Bool], b: [Bool]) {
  require precedes(a, b)

  claim precedes(inverted(b), inverted(a))

  if a[0] == b[0] { inverting_reverses_order(a[1..], b[1..]) }
}

proof fn packing_keeps_order(a: [Bool], b: [Bool]) {
  require precedes(a, b)

  claim packed(a).less(packed(b))
  claim not packed(b).starts_with(packed(a))

  prove first_byte(a) < first_byte(b)
    or (first_byte(a) == first_byte(b) and a.size > 8 and b.size > 8 and precedes(a[8..], b[8..]))

  if first_byte(a) == first_byte(b) { packing_keeps_order(a[8..], b[8..]) }
}

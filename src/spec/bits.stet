// Words and bytes as strings of bits, with the highest first, for proofs. None of this is compiled.

import big
import ../format { digits, inverted, packed, precedes, unary }

pub spec fn word_bits(word: u64) -> [Bool] {
  opaque

  claim result.size == 64
  claim every i in 0..64 { result[i] == has_bit(word, 63 - i) }

  range_list(0, 64).map(i => has_bit(word, 63 - i))
}

pub spec fn low_bits(word: u64, count: Int) -> [Bool] {
  require 0 <= count <= 64

  word_bits(word)[64 - count..]
}

// Bit `at` of some bytes, or 0 if it's past their end.
pub spec fn bit_at(bytes: [u8], at: Int) -> Bool {
  0 <= at < 8 * bytes.size and has_bit(bytes[at / 8], 7 - at % 8)
}

pub spec fn unpacked(bytes: [u8]) -> [Bool] {
  opaque

  claim result.size == 8 * bytes.size
  claim every i in 0..result.size { result[i] == bit_at(bytes, i) }

  range_list(0, 8 * bytes.size).map(i => bit_at(bytes, i))
}

pub spec fn flipped(is_inverted: Bool, bits: [Bool]) -> [Bool] {
  opaque

  claim result.size == bits.size
  claim every i in 0..bits.size { result[i] == (bits[i] != is_inverted) }

  bits.map(bit => bit != is_inverted)
}

// The bytes with all their bits inverted if `is_descending`. That turns an ascending key into a
// descending one, or back.
pub spec fn oriented(is_descending: Bool, bytes: [u8]) -> [u8] {
  opaque

  claim result.size == bytes.size
  claim every i in 0..bytes.size {
    result[i] == if is_descending { 0xff - bytes[i] } else { bytes[i] }
  }

  claim if not is_descending { result == bytes }

  bytes.map(byte => if is_descending { u8(0xff - byte) } else { byte })
}

pub spec fn begins(bits: [Bool], prefix: [Bool]) -> Bool {
  prefix.size <= bits.size and every i in 0..prefix.size { bits[i] == prefix[i] }
}

// Whether two strings are the same for as long as they both last.
pub spec fn agree(a: [Bool], b: [Bool]) -> Bool {
  every i in 0..min(a.size, b.size) { a[i] == b[i] }
}

pub proof fn flipping_a_join(is_inverted: Bool, a: [Bool], b: [Bool]) {
  claim flipped(is_inverted, a + b) == flipped(is_inverted, a) + flipped(is_inverted, b)
}

pub proof fn orienting_flips_bits(is_descending: Bool, bytes: [u8]) {
  claim every i in 0..8 * bytes.size {
    bit_at(oriented(is_descending, bytes), i) == (bit_at(bytes, i) != is_descending)
  }
}

pub proof fn agreeing_bits_have_no_order(a: [Bool], b: [Bool]) {
  require agree(a, b)

  claim not precedes(a, b)

  if a.size > 0 and b.size > 0 { agreeing_bits_have_no_order(a[1..], b[1..]) }
}

// Each bit of the packed bytes is the one that was packed, or else a 0 of the padding.
pub proof fn packing_keeps_bits(bits: [Bool]) {
  claim packed(bits).size == (bits.size + 7) / 8
  claim every i in 0..8 * packed(bits).size {
    bit_at(packed(bits), i) == (i < bits.size and bits[i])
  }

  decreases bits.size

  if bits.size > 0 {
    rest = bits[min(8, bits.size)..]
    packing_keeps_bits(rest)
    first_byte_keeps_bits(bits)
    prove every i in 0..8 * packed(bits).size {
      bit_at(packed(bits), i) == (i < bits.size and bits[i])
    } by {
      if i >= 8 { prove bit_at(packed(bits), i) == bit_at(packed(rest), i - 8) }
    }
  }
}

proof fn first_byte_keeps_bits(bits: [Bool]) {
  require bits.size > 0

  claim every i in 0..8 {
    has_bit(packed(bits)[0], 7 - i) == (i < bits.size and bits[i])
  }
}

pub proof fn same_bits_are_same_bytes(bytes: [u8], prefix: [u8]) {
  claim bytes.starts_with(prefix) == begins(unpacked(bytes), unpacked(prefix))

  if begins(unpacked(bytes), unpacked(prefix)) {
    prove every i in 0..prefix.size { bytes[i] == prefix[i] } by {
      prove every k in 0..8 { has_bit(bytes[i], k) == has_bit(prefix[i], k) }
    }
  }
}

// Bytes start with a packed string exactly when they have its bits, and then zeros up to a whole
// byte.
pub proof fn padding_completes_bytes(bytes: [u8], bits: [Bool]) {
  claim packed(bits).size == (bits.size + 7) / 8
  claim bytes.starts_with(packed(bits))
    == (begins(unpacked(bytes), bits)
      and every i in bits.size..8 * ((bits.size + 7) / 8) { not bit_at(bytes, i) })

  packing_keeps_bits(bits)
  same_bits_are_same_bytes(bytes, packed(bits))
}

// Shifting a number left and filling the gap adds those bits to its digits.
pub proof fn digits_after_shift(high: Int, low: u64, count: Int) {
  require high >= 1, 0 <= count <= 64, low < 1 << count

  claim digits(high * (1 << count) + low) == digits(high) + low_bits(low, count)
  decreases count

  if count > 0 {
    digits_after_shift(high, low >> 1, count - 1)
    prove every k in 0..63 { has_bit(low >> 1, k) == has_bit(low, k + 1) } by bits
  }
}

pub proof fn digits_of_word(word: u64) {
  require word >= 1

  claim digits(word) == low_bits(word, word.bit_width() - 1)

  count = word.bit_width() - 1
  low = word ^ (u64(1) <<% count)
  prove low < (u64(1) <<% count) and word - low == (u64(1) <<% count) by bits
  digits_after_shift(1, low, count)
}

pub proof fn digits_of_limbs(high: Int, limb: u64) {
  require high >= 1

  claim digits(high * (1 << 64) + limb) == digits(high) + word_bits(limb)

  digits_after_shift(high, limb, 64)
}

pub proof fn dropping_the_leading_one(word: u64) {
  require word >= 1

  spec count = word.bit_width() - 1
  spec rest = word ^ (u64(1) <<% count)

  claim digits(word) == low_bits(rest, count)
  claim rest < 1 << count and rest == word - (1 << count)

  digits_of_word(word)
}

pub proof fn shifting_joins_bits(high: u64, high_size: Int, low: u64, low_size: Int) {
  require high_size >= 1, low_size >= 0, high_size + low_size <= 64, low < 1 << low_size

  spec joined = (high <<% low_size) | low

  claim low_bits(joined, high_size + low_size)
    == low_bits(high, high_size) + low_bits(low, low_size)
  claim if high < 1 << high_size {
    joined < 1 << (high_size + low_size)
      and high << low_size <= joined
      and high << low_size == high <<% low_size
  }

  prove every k in 0..64 {
    has_bit(joined, k) == if k < low_size { has_bit(low, k) } else { has_bit(high, k - low_size) }
  } by bits
}

pub proof fn unary_has_ones(count: Int) {
  require count >= 0

  claim unary(count).size == count + 1
  claim every i in 0..count + 1 { unary(count)[i] == (i < count) }

  if count > 0 { unary_has_ones(count - 1) }
}

// Packing leaves the whole bytes in front alone.
pub proof fn packing_after_bytes(before: [u8], bits: [Bool]) {
  claim packed(unpacked(before) + bits) == before + packed(bits)

  unpacking_a_join(before, packed(bits))
  packing_keeps_bits(bits)
  padding_completes_bytes(before + packed(bits), unpacked(before) + bits)
}

pub proof fn unpacking_a_join(a: [u8], b: [u8]) {
  claim unpacked(a + b) == unpacked(a) + unpacked(b)
}

// A word that's stored with its highest byte first has its bits in order.
pub proof fn stored_word_keeps_bits(bytes: [u8], word: u64) {
  require bytes.size == 8, every k in 0..8 { bytes[k] == byte_of(word, 7 - k) }

  claim unpacked(bytes) == word_bits(word)
}

pub proof fn loaded_word_keeps_bits(bytes: [u8], at: Int) {
  require 0 <= at, at + 8 <= bytes.size

  claim unpacked(bytes[at..at + 8]) == word_bits(bytes.load_be64(at))
}

// How many bits two strings have in common at their start.
pub spec fn common_size(a: [Bool], b: [Bool]) -> Int {
  opaque

  claim 0 <= result <= min(a.size, b.size)
  claim every i in 0..result { a[i] == b[i] }
  claim if result < min(a.size, b.size) { a[result] != b[result] }
  claim precedes(a, b) == (result < min(a.size, b.size) and b[result])

  if a.size == 0 or b.size == 0 or a[0] != b[0] { 0 } else { 1 + common_size(a[1..], b[1..]) }
}

pub proof fn first_difference_decides(a: [Bool], b: [Bool], at: Int) {
  require 0 <= at < min(a.size, b.size), not a[at], b[at], every i in 0..at { a[i] == b[i] }

  claim precedes(a, b)
}

pub proof fn longer_strings_keep_order(a: [Bool], b: [Bool], longer_a: [Bool], longer_b: [Bool]) {
  require precedes(a, b), begins(longer_a, a), begins(longer_b, b)

  claim precedes(longer_a, longer_b)
}

// The number that has a leading 1, and then these digits.
pub spec fn number(bits: [Bool]) -> Int {
  opaque

  claim result >= 1 and digits(result) == bits

  if bits.size == 0 { 1 } else { 2 * number(bits[..bits.size - 1]) + Int(bits[bits.size - 1]) }
}

pub proof fn digits_give_the_number(n: Int) {
  require n >= 1

  claim number(digits(n)) == n

  if n > 1 { digits_give_the_number(n / 2) }
}

// A number's first digits say where it is, to within a power of two.
pub proof fn leading_digits_bound_a_number(leading: Int, n: Int) {
  require leading >= 1, n >= 1, begins(digits(n), digits(leading))

  spec step = big.power(2, digits(n).size - digits(leading).size)

  claim leading * step <= n < (leading + 1) * step

  decreases n

  if digits(n).size == digits(leading).size {} else {
    leading_digits_bound_a_number(leading, n / 2)
  }
}

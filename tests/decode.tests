import big { Integer, Nat }
import fractionkey { BadKey, Fraction, TooLarge, decode, decode_ints, encode, key_size }
import random
import ./helpers { bit_flips }
import ./plain
import ./samples

test "long fractions decode exactly" (seed: Int) {
  var rng = random.new(seed)
  for max_terms in [1, 3, 10, 200] {
    value = samples.fraction(edit rng, max_terms)
    expect decode(encode(value)) == value
  }
}

test "a term of every width decodes at every bit position" {
  one = Nat.from_u64(1)
  ones = List.filled(each(0..9), one)
  for width in 2..=200 {
    for term in [one.shl(width - 1), one.shl(width).to_integer().sub_int(1).magnitude] {
      for is_negative in [false, true] {
        terms = ones + [term]
        key = plain.key_of_terms(is_negative, terms)
        value = samples.value_of(is_negative, terms)
        expect decode(key) == value
        expect encode(value) == key
      }
    }
  }
}

test "a long key that's spelled with a last term of 1 is rejected" (seed: Int, is_negative: Bool) {
  var rng = random.new(seed)
  key = plain.key_of_terms(is_negative, samples.terms(edit rng, 100) + [Nat.from_u64(1)])
  expect decode(key) fails BadKey.last_term_is_one
}

test "a header that promises an enormous term is only truncated" {
  run = each(20, 40, 55, 56, 57, 63, 64, 65, 500)
  key = plain.bytes("1 1110 {"1".repeat(run)} 0 {each("0", "1").repeat(run + 100)}")
  expect decode(key) fails BadKey.truncated
  expect decode_ints(key) fails BadKey.truncated
}

// Returns whether the bytes were accepted.
fn expect_canonical_or_rejected(bytes: [u8]) -> Bool {
  value = decode(bytes) catch reason {
    _ = decode_ints(bytes) catch e {
      expect e is BadKey(same) and same == reason
      return false
    }

    panic("only decode_ints accepted the key")
  }

  expect plain.key(value.numerator, value.denominator.to_integer()) == bytes
  expect key_size(bytes) == bytes.size
  if value.numerator.to_int() is some(n) and value.denominator.to_integer().to_int() is some(d) {
    expect decode_ints(bytes) == (n, d)
  } else {
    expect decode_ints(bytes) fails TooLarge {}
  }

  true
}

test "every string of up to two bytes is canonical or rejected" {
  expect not expect_canonical_or_rejected([])
  var shortest = List<Text>()
  for first in 0..256 {
    if expect_canonical_or_rejected([u8(first)]) { shortest.push("{decode([u8(first)])}") }
    for second in 0..256 { _ = expect_canonical_or_rejected([u8(first), u8(second)]) }
  }

  expect shortest == ["-2", "-1", "0", "1", "2"]
}

test "a flipped bit can give another valid key" {
  expect "{decode([0xe0, 0x9e])} {decode([0xe0, 0xde])}" == "22/7 16/5"
}

test "a key with any bit flipped is canonical or rejected" (seed: Int) {
  var rng = random.new(seed)
  key = encode(samples.fraction(edit rng, 8))
  expect expect_canonical_or_rejected(key)
  for damaged in bit_flips(key) { _ = expect_canonical_or_rejected(damaged) }
}

import big { Integer }
import fractionkey {
  BadKey, TooLarge, ZeroDenominator, append_ints, decode_ints, encode_ints, key_size,
}
import ./plain

// Numbers on each side of every power of two, where a term's width changes.
fn edges() -> List<Int> {
  var numbers: List<Int> = [Int.min_value(), -Int.max_value(), Int.max_value()]
  for shift in 1..63 {
    for n in (1 << shift) - 2..=(1 << shift) + 1 { numbers.extend([n, -n]) }
  }

  numbers
}

fn plain_key(numerator: Int, denominator: Int) -> List<u8> {
  plain.key(Integer.from_int(numerator), Integer.from_int(denominator))
}

test "the format, worked by hand" {
  expect encode_ints(0, 1) == plain.bytes("1 0 0000")
  expect encode_ints(1, 1) == plain.bytes("1 100 0000")
  expect encode_ints(-1, 1) == plain.bytes("0 011 1111")
  expect encode_ints(1, 2) == plain.bytes("1 0 011 1111")

  // 355/113 + 1 has the terms 4, 7 and 16.
  expect encode_ints(355, 113) == plain.bytes("1 11000 00100 11101000000 0000")
  expect encode_ints(-355, 113) == plain.bytes("0 00111 11011 00010111111 1111")
}

test "keys match the plain encoder's" (numerator: Int, denominator: Int) {
  if denominator == 0 {
    expect encode_ints(numerator, denominator) fails ZeroDenominator {}
  } else {
    expect encode_ints(numerator, denominator) == plain_key(numerator, denominator)
  }
}

test "keys match the plain encoder's at every width" {
  other = each(1, -1, 3, 1_000_003, Int.max_value(), Int.min_value())
  for n in edges() {
    expect encode_ints(n, other) == plain_key(n, other)
    if n != 0 { expect encode_ints(other, n) == plain_key(other, n) }
  }
}

test "all small fractions sort by value, and equal ones share a key" {
  var entries = List<(List<u8>, Int, Int)>()
  for n in -60..=60 {
    for d in 1..=60 { entries.push((encode_ints(n, d), n, d)) }
  }

  entries.sort()
  for i in 1..entries.size {
    (left, a, b) = entries[i - 1]
    (right, c, d) = entries[i]
    expect a * d <= c * b
    expect right.starts_with(left) == (a * d == c * b)
    expect (left == right) == (a * d == c * b)
  }
}

test "whole numbers sort by value" {
  expect edges().sorted().map(n => encode_ints(n, 1)).is_sorted()
}

test "a fraction with parts up to 100 takes at most 4 bytes" {
  for n in -100..=100 {
    for d in 1..=100 { expect encode_ints(n, d).size <= 4 }
  }
}

test "appending keeps what was there, even when it fails" (before: List<u8>, numerator: Int) {
  var out = copy before
  expect append_ints(edit out, numerator, 0) fails ZeroDenominator {}
  append_ints(edit out, numerator, 7)
  expect out == before + encode_ints(numerator, 7)
}

fn expect_round_trip(numerator: Int, denominator: Int) {
  common = Int(u64(i128(numerator).abs()).gcd(u64(denominator)))
  key = encode_ints(numerator, denominator)
  expect decode_ints(key) == (numerator / common, denominator / common)
}

type Positive = Int where it > 0

test "a key decodes to lowest terms" (numerator: Int, denominator: Positive) {
  expect_round_trip(numerator, denominator)
}

test "a key decodes to lowest terms at every width" {
  other = each(1, 3, 1_000_003, Int.max_value())
  for n in edges() {
    expect_round_trip(n, other)
    if n > 0 { expect_round_trip(-other, n) }
  }
}

test "a value that's just too large for Ints is reported as that" {
  expect decode_ints(encode_ints(Int.min_value(), -1)) fails TooLarge {}
  expect decode_ints(encode_ints(1, Int.min_value())) fails TooLarge {}

  // The first has one long term, and the second has many short ones.
  key = plain.key(Integer.from_int(3).pow(50), Integer.from_int(2).pow(each(0, 79)))
  expect decode_ints(key) fails TooLarge {}
  expect decode_ints(key[..key.size - 1]) fails BadKey.truncated
  expect decode_ints(key + [0]) fails BadKey.trailing_bytes
}

test "each noncanonical spelling is rejected" {
  expect decode_ints(plain.bytes("1 1111")) fails BadKey.no_terms
  expect decode_ints(plain.bytes("0 0000")) fails BadKey.no_terms
  expect decode_ints(plain.bytes("0 1 1111")) fails BadKey.negative_zero
  expect decode_ints(plain.bytes("1 0 1 1111")) fails BadKey.last_term_is_one
  expect decode_ints(plain.bytes("1 0 0000 01")) fails BadKey.bad_padding
  expect decode_ints(plain.bytes("1 100 0000 00000000")) fails BadKey.trailing_bytes
}

test "a key that's cut anywhere is truncated" (numerator: Int, denominator: Positive) {
  key = encode_ints(numerator, denominator)
  for size in 0..key.size {
    expect decode_ints(key[..size]) fails BadKey.truncated
    expect key_size(key[..size]) fails BadKey.truncated
  }
}

test "a key's size is found whatever follows it" (n: Int, d: Positive, rest: List<u8>) {
  key = encode_ints(n, d)
  expect key_size(key + rest) == key.size
}

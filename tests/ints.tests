import big { Integer }
import fractionkey { ZeroDenominator, append_ints, encode_ints }
import ./plain

// Numbers on each side of every power of two, where a term's width changes.
fn edges() -> List<Int> {
  var numbers: List<Int> = [Int.min_value(), -Int.max_value(), Int.max_value()]
  for shift in 1..63 {
    for n in (1 << shift) - 2..=(1 << shift) + 1 { numbers.extend([n, -n]) }
  }

  numbers
}

fn plain_key(numerator: Int, denominator: Int) -> List<u8> {
  plain.key(Integer.from_int(numerator), Integer.from_int(denominator))
}

test "the format, worked by hand" {
  expect encode_ints(0, 1) == plain.bytes("1 0 0000")
  expect encode_ints(1, 1) == plain.bytes("1 100 0000")
  expect encode_ints(-1, 1) == plain.bytes("0 011 1111")
  expect encode_ints(1, 2) == plain.bytes("1 0 011 1111")

  // 355/113 + 1 has the terms 4, 7 and 16.
  expect encode_ints(355, 113) == plain.bytes("1 11000 00100 11101000000 0000")
  expect encode_ints(-355, 113) == plain.bytes("0 00111 11011 00010111111 1111")
}

test "keys match the plain encoder's" (numerator: Int, denominator: Int) {
  if denominator == 0 {
    expect encode_ints(numerator, denominator) fails ZeroDenominator {}
  } else {
    expect encode_ints(numerator, denominator) == plain_key(numerator, denominator)
  }
}

test "keys match the plain encoder's at every width" {
  other = each(1, -1, 3, 1_000_003, Int.max_value(), Int.min_value())
  for n in edges() {
    expect encode_ints(n, other) == plain_key(n, other)
    if n != 0 { expect encode_ints(other, n) == plain_key(other, n) }
  }
}

test "all small fractions sort by value, and equal ones share a key" {
  var entries = List<(List<u8>, Int, Int)>()
  for n in -60..=60 {
    for d in 1..=60 { entries.push((encode_ints(n, d), n, d)) }
  }

  entries.sort()
  for i in 1..entries.size {
    (left, a, b) = entries[i - 1]
    (right, c, d) = entries[i]
    expect a * d <= c * b
    expect right.starts_with(left) == (a * d == c * b)
    expect (left == right) == (a * d == c * b)
  }
}

test "whole numbers sort by value" {
  expect edges().sorted().map(n => encode_ints(n, 1)).is_sorted()
}

test "a fraction with parts up to 100 takes at most 4 bytes" {
  for n in -100..=100 {
    for d in 1..=100 { expect encode_ints(n, d).size <= 4 }
  }
}

test "appending keeps what was there, even when it fails" (before: List<u8>, numerator: Int) {
  var out = copy before
  expect append_ints(edit out, numerator, 0) fails ZeroDenominator {}
  append_ints(edit out, numerator, 7)
  expect out == before + encode_ints(numerator, 7)
}

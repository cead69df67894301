import big { Integer, Nat }
import fractionkey { BadKey, Column, Fraction, TooLarge, decode, decode_ints, encode, key_size }
import random
import ./helpers { all_columns, bit_flips, hex, key_in, oriented }
import ./plain
import ./samples

const descending = Column { direction: :descending }

test "an entry's columns can be walked, worked by hand" {
  entry = hex("1f61fe1e38000006")
  expect descending.read(entry) == (Fraction.from_ints(22, 7), 2)
  expect Column { nulls: :last }.read(entry[2..]) == (none, 1)
  expect Column {}.read(entry[3..]) == (Fraction.from_ints(-41, 12), 3)
  expect entry[6..] == hex("0006")

  expect descending.read_ints(entry) == ((22, 7), 2)
  expect Column { nulls: :last }.read_ints(entry[2..]) == (none, 1)
  expect Column {}.read_ints(entry[3..]) == ((-41, 12), 3)
}

test "a byte after a key that's too large is only a fault to decode_ints" {
  (key, value) = (hex("f7dd000000000000000200"), Fraction.from_ints(Int.min_value(), -1))
  expect "{value}" == "9223372036854775808" and encode(value) == key
  expect decode_ints(key) fails TooLarge {}
  expect decode_ints(key + [0]) fails BadKey.trailing_bytes
  expect Column {}.read_ints(key + [0]) fails TooLarge {}
  expect Column {}.read(key + [0]) == (value, 11)
}

test "a key that's read in the wrong direction has the wrong sign, or is refused" {
  expect descending.read(hex("c0")) == (Fraction.from_ints(-1, 1), 1)
  expect descending.read(hex("e09e")) fails BadKey.bad_padding
}

test "a damaged descending key is refused, worked by hand" {
  (digits, reason) = each(
    ("1f600006", BadKey.bad_padding),
    ("830006", BadKey.negative_zero),
    ("410006", BadKey.last_term_is_one),
    ("1f62", BadKey.truncated),
    ("", BadKey.truncated),
    ("fe", BadKey.no_terms),
    ("00", BadKey.no_terms),
    ("ff", BadKey.no_terms),
  )

  expect verdict(descending, hex(digits)) == "{reason}"
  expect ints_verdict(descending, hex(digits)) == "{reason}"
}

test "decoding still refuses a null" {
  null = hex(each("01", "fe"))
  expect decode(null) fails BadKey.no_terms
  expect decode_ints(null) fails BadKey.no_terms
}

test "a column's own null is the only outer byte that it reads" {
  column = each(all_columns())
  after = hex(each("", "0006", "ffff"))
  for first in hex("0001020304050607f8f9fafbfcfdfeff") {
    bytes = concat([[first], after])
    if bytes[..1] == key_in(column, none) {
      expect column.read(bytes) == (none, 1)
      expect column.read_ints(bytes) == (none, 1)
    } else {
      expect column.read(bytes) fails BadKey.no_terms
      expect column.read_ints(bytes) fails BadKey.no_terms
    }
  }
}

test "a key reads back in lowest terms, whatever follows it" (seed: Int, after: List<u8>) {
  column = each(all_columns())
  var rng = random.new(seed)
  value = samples.fraction(edit rng, 40)
  key = key_in(
    column,
    Fraction(value.numerator.mul_int(-6), value.denominator.to_integer().mul_int(-6)),
  )

  expect column.read(key + after) == (value, key.size)
  for size in 0..key.size { expect column.read(key[..size]) fails BadKey.truncated }
}

test "Ints read back up to the edges of their range" {
  column = each(all_columns())
  (n, d) = (each(Int.min_value(), -1, 1, Int.max_value() - 1), each(1, Int.max_value()))
  key = key_in(column, Fraction.from_ints(n, d))
  expect column.read_ints(key + [0xff]) == ((n, d), key.size)
}

test "a part that doesn't fit is too large, unless the key is damaged too" {
  column = each(all_columns())
  (large, one) = (Integer.from_int(2).pow(each(63, 64, 200)), Integer.from_int(1))
  key = key_in(column, each(Fraction(large, one), Fraction(one.neg(), large)))
  expect column.read_ints(key + [0, 6]) fails TooLarge {}
  expect column.read_ints(key[..key.size - 1]) fails BadKey.truncated
}

// What a column makes of some bytes, as text, so that values and failures can both be compared.
fn verdict(column: Column, bytes: [u8]) -> Text {
  (value, size) = column.read(bytes) catch reason { return "{reason}" }
  if value is some(fraction) { "{fraction} in {size}" } else { "null" }
}

fn ints_verdict(column: Column, bytes: [u8]) -> Text {
  (value, size) = column.read_ints(bytes) catch reason { return "{reason}" }
  if value is some(parts) { "{parts} in {size}" } else { "null" }
}

// A column has to make the same of its form of some bytes as the decoders do of the ascending form.
fn expect_same_as_ascending(column: Column, ascending: [u8]) {
  bytes = oriented(column, ascending)
  if bytes.starts_with(key_in(column, none)) { return }
  size = key_size(ascending) catch reason {
    expect verdict(column, bytes) == "{reason}"
    expect ints_verdict(column, bytes) == "{reason}"
    return
  }

  expect column.read(bytes) == (decode(ascending[..size]), size)
  parts = decode_ints(ascending[..size]) catch _ {
    expect column.read_ints(bytes) fails TooLarge {}
    return
  }

  expect column.read_ints(bytes) == (parts, size)
}

test "any two bytes are read as their ascending form is" {
  column = each(all_columns())
  after = hex(each("", "0006", "ffff"))
  for n in 0..1 << 16 {
    expect_same_as_ascending(column, concat([u16(n).be_bytes(), after]))
  }
}

test "a damaged or cut entry is read as its ascending form is" (seed: Int) {
  column = each(all_columns())
  var rng = random.new(seed)
  entry = encode(samples.fraction(edit rng, 8)) + rng.bytes(3)
  for size in 0..=entry.size { expect_same_as_ascending(column, entry[..size]) }
  for damaged in bit_flips(entry) { expect_same_as_ascending(column, damaged) }
}

test "a last term of 1 is refused in every column, however long the key is" (seed: Int) {
  column = each(all_columns())
  var rng = random.new(seed)
  terms = samples.terms(edit rng, 40) + [Nat.from_u64(1)]
  key = oriented(column, plain.key_of_terms(each(false, true), terms))
  expect column.read(key) fails BadKey.last_term_is_one
  expect column.read_ints(key) fails BadKey.last_term_is_one
}

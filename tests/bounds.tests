import big { Nat }
import fractionkey {
  BadKey, Bound, Bounds, Fraction, bounds, encode, encode_ints, missing_bits_ceiling,
}
import random
import ./plain
import ./samples

test "bounds narrow with each byte, worked by hand" {
  key = encode_ints(355, 113)
  shown = List.filled_by(key.size + 1, size => "{bounds(key[..size])}")
  expect shown
    == ["(-inf, inf)", "[3, 13/4]", "[355/113, 22/7)", "[355/113, 1442/459]", "[355/113, 355/113]"]
}

test "bytes that no entry starts with have no bounds" {
  expect bounds([each(u8(0x00), u8(0xff))]) fails BadKey.no_terms
  expect bounds(plain.bytes("0 1 1111")) fails BadKey.negative_zero
  expect bounds(plain.bytes("1 0 1 1111")) fails BadKey.last_term_is_one
  expect bounds(plain.bytes("1 0 0000 10")) fails BadKey.bad_padding
}

test "bytes that start below 0x08 or above 0xf7 aren't part of any key" {
  first = u8(each(0..8) + each(0x00, 0xf8))
  expect bounds([first]) fails BadKey.no_terms
  expect bounds([first, 0x55]) fails BadKey.no_terms
}

test "a small fraction is within bounds exactly when one of its entries has the prefix" {
  var values = List<(Fraction, List<u8>)>(), prefixes = Set<List<u8>>()
  for n in -17..=17 {
    for d in 1..=17 {
      key = encode_ints(n, d)
      for size in 0..=key.size { prefixes.add(key[..size]) }
      prefixes.add(key + [u8.wrap(n * d)])
      values.push((Fraction.from_ints(n, d), key))
    }
  }

  for prefix in prefixes {
    interval = bounds(prefix)
    for (value, key) in values { expect interval.contains(value) == fits(prefix, key) }
  }
}

test "every cut of a long key has bounds that contain its value" (seed: Int, limit: u8) {
  var rng = random.new(seed)
  value = samples.fraction(edit rng, 40)
  key = encode(value)
  for size in 0..=key.size {
    expect bounds(key[..size]).contains(value)
    expect bounds(key[..size], max_missing_bits: limit).contains(value)
    expect_tight(key[..size], bounds(key[..size]))
  }
}

test "every prefix of two bytes has tight bounds, or is rejected" {
  var accepted = 0
  for n in 0..1 << 16 {
    prefix = u16(n).be_bytes()
    interval = bounds(prefix) catch _ { continue }
    expect_tight(prefix, interval)
    accepted += 1
  }

  expect accepted > 30_000
}

// Whether some entry with this key starts with `prefix`.
fn fits(prefix: [u8], key: [u8]) -> Bool { key.starts_with(prefix) or prefix.starts_with(key) }

// Checks each end of an interval against the keys of values at it, just inside it and just outside.
fn expect_tight(prefix: [u8], interval: Bounds) {
  expect_edge(prefix, interval.lower, inward: 1)
  expect_edge(prefix, interval.upper, inward: -1)
}

fn expect_edge(prefix: [u8], bound: Bound, inward: Int) {
  match bound {
    :unbounded => {
      far = Fraction.from_ints(-inward * Int.max_value(), 1)
      expect encode(Fraction { ..far, numerator: far.numerator.shl(5000) }).starts_with(prefix)
    }
    :inclusive(limit) | :exclusive(limit) => {
      key = encode(limit)
      expect fits(prefix, key) == (bound is :inclusive(_))
      expect fits(prefix, encode(nudged(limit, inward))) == not prefix.starts_with(key)
      expect not fits(prefix, encode(nudged(limit, -inward)))
    }
  }
}

fn nudged(value: Fraction, direction: Int) -> Fraction {
  Fraction {
    numerator: value.numerator.shl(5000).add_int(direction),
    denominator: value.denominator.shl(5000),
  }
}

test "a term with too many missing bits widens the bounds" {
  key = encode_ints(1 << 40, 1)
  expect "{bounds(key[..3], max_missing_bits: 32)}" == "[{(1 << 40) - 1}, {(257 << 32) - 1})"
  expect "{bounds(key[..3], max_missing_bits: 31)}" == "[{(1 << 39) - 1}, inf)"
}

test "a term that's wider than the default limit stays within bounds" {
  terms = List.filled(each(0..3), Nat.from_u64(1)) + [Nat.from_u64(3).pow(3000)]
  value = samples.value_of(each(false, true), terms)
  key = encode(value)
  for size in 0..=key.size { expect bounds(key[..size]).contains(value) }
}

test "a header that promises an enormous term gives small bounds" {
  run = each(20, 40, 55, 56, 57, 63, 64, 65, 500)
  prefix = plain.bytes("1 1110 {"1".repeat(run)} 0 {each("0", "1").repeat(run + 100)}")
  for size in 3..=prefix.size {
    interval = bounds(prefix[..size])
    expect interval.upper == :unbounded
    expect interval.lower is :inclusive(limit)
      and 4096 <= limit.numerator.magnitude.bit_length() < 4300
  }
}

// These used to stop the program for lack of memory.
test "no limit lets damaged bytes fill memory" {
  // The first two announce a width that can't be read, and the others a width of about 2^50.
  prefix = each(
    concat([[0xf7], List.filled(20, u8(0xff))]),
    concat([[0x08], List.filled(20, u8(0x00))]),
    plain.bytes("1 1110 {"1".repeat(50)} 0 {"0".repeat(60)}"),
    plain.bytes("1 0 0001 {"0".repeat(50)} 1 {"1".repeat(60)}"),
  )

  interval = bounds(prefix, max_missing_bits: each(1 << 40, 1 << 56))
  expect interval == bounds(prefix, max_missing_bits: missing_bits_ceiling)
  for bound in [interval.lower, interval.upper] {
    if bound is :inclusive(limit) | :exclusive(limit) {
      expect limit.numerator.magnitude.bit_length() <= (1 << 24) + 8 * prefix.size
      expect limit.denominator.bit_length() <= (1 << 24) + 8 * prefix.size
    }
  }
}

test "a raised limit gives tight bounds for a term that's wider than the default" {
  key = encode(samples.value_of(each(false, true), [Nat.from_u64(3).pow(3000)]))
  expect_tight(key[..10], bounds(key[..10], max_missing_bits: 1 << 56))
  expect bounds(key[..10]) != bounds(key[..10], max_missing_bits: 1 << 56)
}

test "the limit can be raised to exactly 2^24 bits" {
  // Seven bytes hold the sign, the header and two digits, so the term starts with binary 100.
  ceiling = 1 << 24
  smallest = whole_number_with_term(4, ceiling)
  tight = bounds(encode(smallest)[..7], max_missing_bits: ceiling)
  expect tight.lower == :inclusive(smallest)
  expect tight.upper == :exclusive(whole_number_with_term(5, ceiling))

  one_more = encode(whole_number_with_term(4, ceiling + 1))
  wide = bounds(one_more[..7], max_missing_bits: ceiling + 1)
  expect wide == Bounds { lower: :inclusive(smallest), upper: :unbounded }
}

fn whole_number_with_term(leading: u64, zeros: Size) -> Fraction {
  samples.value_of(false, [Nat.from_u64(leading).shl(zeros)])
}

// Keys that have other bytes after them.

import big { Integer, Nat }
import fractionkey { BadKey, Bounds, Fraction, bounds, decode, decode_ints, encode, key_size }
import random
import ./helpers { bit_flips, hex }
import ./plain
import ./samples

fn only(value: Fraction) -> Bounds {
  Bounds { lower: :inclusive(value), upper: :inclusive(value) }
}

test "an entry's bounds are just its key's value, worked by hand" {
  expect "{bounds(hex("1e380007"))}" == "[-41/12, -41/12]"
  expect "{bounds(hex("800006"))}" == "[0, 0]"

  // This is the key of 1/2, and then the key of 1.
  expect "{bounds(hex("9f80c0"))}" == "[1/2, 1/2]"
}

test "an entry's bounds narrow until its key ends, worked by hand" {
  entry = hex("e09d0000ffff")
  shown = List.filled_by(entry.size + 1, size => "{bounds(entry[..size])}")
  expect shown[..4] == ["(-inf, inf)", "[3, 13/4]", "[355/113, 22/7)", "[355/113, 1442/459]"]
  for interval in shown[4..] { expect interval == "[355/113, 355/113]" }
}

test "a long term in a whole key needs no bits filled in" {
  value = Fraction(Integer.from_int(2).pow(70), Integer.from_int(1))
  key = hex("f7e100000000000000000100")
  expect encode(value) == key
  expect bounds(key + [0, 6], max_missing_bits: 0) == only(value)
}

test "a million bytes after a key don't change its bounds" {
  expect "{bounds(hex("c0") + List.filled(1_000_000, u8(0xff)))}" == "[1, 1]"
}

test "every cut of an entry has its key's bounds" (seed: Int, after: List<u8>, limit: Size) {
  var rng = random.new(seed)
  value = samples.fraction(edit rng, 12)
  key = encode(value)
  entry = key + after
  for size in 0..=entry.size {
    interval = bounds(entry[..size], max_missing_bits: limit)
    expect interval.contains(value)
    expect (interval == only(value)) == (size >= key.size)
  }
}

test "a noncanonical key with bytes after it is rejected, worked by hand" {
  expect bounds(hex("e09f0006")) fails BadKey.bad_padding
  expect bounds(hex("7c0006")) fails BadKey.negative_zero
  expect bounds(hex("be0006")) fails BadKey.last_term_is_one
  expect bounds(hex("ff55")) fails BadKey.no_terms
}

test "a last term of 1 is rejected whatever follows the key" (seed: Int, after: List<u8>) {
  var rng = random.new(seed)
  terms = samples.terms(edit rng, 40) + [Nat.from_u64(1)]
  key = plain.key_of_terms(each(false, true), terms)
  expect bounds(key + after) fails BadKey.last_term_is_one
}

// `bounds` has to find the same key as `key_size`, or the same fault unless that's only a cut.
fn expect_same_verdict(bytes: [u8]) {
  size = key_size(bytes) catch reason {
    _ = bounds(bytes) catch same {
      expect same == reason and same is not :truncated | :trailing_bytes
      return
    }

    expect reason == :truncated
    return
  }

  expect bounds(bytes) == only(decode(bytes[..size]))
}

test "bounds refuses any two bytes just as key_size does, whatever follows them" {
  after = hex(each("", "0006", "ffff"))
  for n in 0..1 << 16 { expect_same_verdict(concat([u16(n).be_bytes(), after])) }
}

test "bounds refuses a damaged entry just as key_size does" (seed: Int) {
  var rng = random.new(seed)
  entry = encode(samples.fraction(edit rng, 8)) + rng.bytes(3)
  for damaged in bit_flips(entry) { expect_same_verdict(damaged) }
}

test "decoding still catches stray bytes, worked by hand" {
  entry = hex("e09e0006")
  expect decode(entry) fails BadKey.trailing_bytes
  expect decode_ints(entry) fails BadKey.trailing_bytes
  expect key_size(entry) == 2
}

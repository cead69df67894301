// The keys of long fractions.

import big { Integer, Nat }
import fractionkey { Fraction, append, bounds, decode, encode }
import random
import ./plain
import ./samples

test "long keys match the plain encoder's" (seed: Int) {
  var rng = random.new(seed)
  for max_terms in [1, 3, 10, 200] {
    value = samples.fraction(edit rng, max_terms)
    expect encode(value) == plain.key(value.numerator, value.denominator.to_integer())
  }
}

// Each key starts wherever the one before it ended, so the writer's words are at every alignment.
test "appending long keys keeps what was there" (before: List<u8>, seed: Int) {
  var rng = random.new(seed), out = copy before, expected = copy before
  for max_terms in [200, 1, 10, 200] {
    value = samples.fraction(edit rng, max_terms)
    append(edit out, value)
    expected.extend(plain.key(value.numerator, value.denominator.to_integer()))
    expect out == expected
  }
}

test "a long key can follow any number of bytes" {
  before = List.filled(each(1..18), each(u8(0x00), u8(0xff)))
  numerator = Integer.from_int(each(3, -3)).pow(201)
  denominator = Integer.from_int(2).pow(each(0, 300, 600))
  var out = copy before
  append(edit out, Fraction(numerator, denominator))
  expect out == before + plain.key(numerator, denominator)
}

test "the most extreme values leave the first bytes below 0x08 and above 0xf7 free" {
  huge = Integer.from_int(1).shl(each(64, 5000))
  expect encode(Fraction(huge, Integer.from_int(1)))[0] == 0xf7
  expect encode(Fraction(huge, Integer.from_int(-1)))[0] == 0x08
}

test "keys match the plain encoder's at the edges of a limb" {
  var edges = List<Integer>()
  for shift in [1, 63, 64, 65, 127, 128, 129, 192, 256] {
    for offset in -1..=1 { edges.push(Integer.from_int(1).shl(shift).add_int(offset)) }
  }

  for n in edges {
    for d in edges {
      expect encode(Fraction(n, d)) == plain.key(n, d)
      expect encode(Fraction(n, d.neg())) == plain.key(n, d.neg())
    }
  }
}

test "a common factor doesn't change the key" (seed: Int) {
  var rng = random.new(seed)
  for max_terms in [1, 3, 10, 100] {
    value = samples.fraction(edit rng, max_terms)
    width = 1 + rng.below(300)
    factor = samples.number(edit rng, width).to_integer().neg()
    scaled = Fraction(value.numerator.mul(factor), value.denominator.to_integer().mul(factor))
    expect encode(scaled) == encode(value)
  }
}

test "fractions that share their first terms sort by value" (seed: Int) {
  var rng = random.new(seed)
  stem = samples.terms(edit rng, 30)
  var values = List<Fraction>()
  for is_negative in [false, true] {
    values.push(samples.value_of(is_negative, stem))
    for _ in 0..4 {
      values.push(samples.value_of(is_negative, stem + samples.terms(edit rng, 3)))
    }
  }

  keys = values.map(value => encode(value))
  for i, a in values {
    for j, b in values { expect (keys[i] < keys[j]) == (a.compare(b) < 0) }
  }
}

// The top bits of these can't tell which side of a short fraction they're on. Every length of that
// fraction is tried, so that the doubtful term falls at every place in a batch.
test "a fraction that's barely off a shorter one gets the right terms" (seed: Int) {
  var rng = random.new(seed), stem = List<Nat>()
  max_term = [1, 3, 40][rng.below(3)]
  for _ in 0..100 {
    stem.push(Nat.from_u64(u64(1 + rng.below(max_term))))
    width = 2 + rng.below(200)
    large = samples.number(edit rng, width)
    for terms in [stem + [large, large], stem + [Nat.from_u64(1), large, large]] {
      expect encode(samples.value_of(false, terms)) == plain.key_of_terms(false, terms)
    }
  }
}

test "a 4 KB key of the slowest shape decodes, and has bounds when it's cut" {
  key = plain.key_of_terms(false, List.filled(400, Nat.from_u64(1).shl(64)))
  expect key.size == 3951
  value = decode(key)
  expect encode(value) == key
  expect bounds(key[..key.size - 1]).contains(value)
}

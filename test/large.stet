// Runs fractions with parts of about a million bits through each call, and sorts a million keys.

import big { Integer, Nat }
import fractionkey { Fraction }
import random
import ./support/helpers { check }

// Returns the fraction whose continued fraction is `term`, 2^doublings times over.
fn repeating(term: Nat, doublings: Int) -> Fraction {
  var p = copy term, q = Nat.from_u64(1), last_q = Nat.zero()
  for _ in 0..doublings {
    square = q.mul(q)
    (p, q, last_q) = (p.mul(p).add(square), q.mul(p.add(last_q)), last_q.mul(last_q).add(square))
  }

  Fraction { numerator: p.to_integer(), denominator: q }
}

fn exercise(name: Str, value: Fraction) {
  start = Clock.monotonic()
  key = fractionkey.encode(value)
  encoded = Clock.monotonic()
  decoded = fractionkey.decode(key)
  times = "encoded in {encoded - start}, decoded in {Clock.monotonic() - encoded}"
  Console.print("{name}: {key.size} bytes, {times}")
  check(decoded.compare(value) == 0, "a key decodes exactly")
  check(fractionkey.key_size(key + [7]) == key.size, "a key's end is found")
  for size in [min(3, key.size), key.size / 2, key.size - 1] {
    check(fractionkey.bounds(key[..size]).contains(value), "bounds contain the value")
  }

  check(fractionkey.bounds(key + [7]).lower == :inclusive(decoded), "an entry has its key's bounds")

  next = fractionkey.encode(Fraction { ..value, numerator: value.numerator.add_int(1) })
  divider = fractionkey.separator(key, next)
  check(key < divider and divider <= next, "a separator is between its keys")
}

fn sort_many() {
  var rng = random.new(2)
  var keys = List.filled_by(1_000_000, _ => {
    numerator = rng.between(-1_000_000, 1_000_000)
    fractionkey.encode_ints(numerator, rng.between(1, 1_000_000))
  })

  keys.sort()
  for i in 1..keys.size {
    (a, b) = fractionkey.decode_ints(keys[i - 1])
    (c, d) = fractionkey.decode_ints(keys[i])
    check(a * d < c * b or keys[i - 1] == keys[i], "byte order is numerical order")
  }
}

fn main() {
  var rng = random.new(1)
  a = Nat.from_bytes(rng.bytes(125_000)).to_integer()
  b = Nat.from_bytes(rng.bytes(125_000)).to_integer()
  exercise("random", Fraction(a.neg(), b))
  exercise("a whole number", Fraction(a, Integer.from_int(1)))
  exercise("one huge term", Fraction(a.shr(500_000), b))
  exercise("a huge common factor", Fraction(a.mul_int(22), a.mul_int(7)))
  exercise("all ones", repeating(Nat.from_u64(1), 20))
  exercise("terms of 33 bits", repeating(Nat.from_u64(1).shl(32), 15))
  exercise("terms of 65 bits", repeating(Nat.from_u64(1).shl(64), 14))
  sort_many()
}

// Reads a long key of the shape that README.md's times for untrusted bytes are for.

import big { Nat }
import fractionkey { Fraction, bounds, decode, encode }

fn main() {
  term = Nat.from_u64(1).shl(64)
  var above = Nat.from_u64(1), below = Nat.zero()
  for _ in 0..25_000 { (above, below) = (term.mul(above).add(below), above) }
  numerator = above.to_integer().sub(below.to_integer())
  key = encode(Fraction { numerator, denominator: below })
  if key.size != 246_876 { panic("each term should take 79 bits") }

  value = decode(key)
  if encode(value) != key { panic("the decoded value has another key") }
  if not bounds(key[..key.size - 1]).contains(value) { panic("a cut key's bounds miss its value") }
}

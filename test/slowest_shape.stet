// Reads a long key of the shape that README.md's times for untrusted bytes are for.

import big { Nat }
import fractionkey { BadKey, Column, Fraction, bounds, decode, encode }

fn refusal(read: fn() fails BadKey) -> BadKey? {
  read() catch reason { return reason }
  none
}

// A bad key has to be refused before the long arithmetic, which is nearly all of decoding's time.
fn time_refusals(key: [u8]) -> Duration {
  entry = key + [0]
  start = Clock.monotonic()
  stray = refusal(() => { _ = decode(entry) })
  cut = refusal(() => { _ = Column {}.read(key[..key.size - 1]) })
  time = Clock.monotonic() - start
  if stray != :trailing_bytes { panic("a stray byte should be refused as that") }
  if cut != :truncated { panic("a cut key should be refused as that") }
  time
}

fn main() {
  term = Nat.from_u64(1).shl(64)
  var above = Nat.from_u64(1), below = Nat.zero()
  for _ in 0..25_000 { (above, below) = (term.mul(above).add(below), above) }
  numerator = above.to_integer().sub(below.to_integer())
  key = encode(Fraction { numerator, denominator: below })
  if key.size != 246_876 { panic("each term should take 79 bits") }

  start = Clock.monotonic()
  value = decode(key)
  decoding = Clock.monotonic() - start
  refusing = time_refusals(key)
  Console.print("Decoding took {decoding}, and two refusals took {refusing}")
  if refusing >= decoding / 20 { panic("a bad key should be refused quickly") }
  if encode(value) != key { panic("the decoded value has another key") }
  if not bounds(key[..key.size - 1]).contains(value) { panic("a cut key's bounds miss its value") }
}

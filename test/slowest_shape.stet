// Reads a long key of the shape that README.md's times for untrusted bytes are for.

import big { Nat }
import fractionkey { BadKey, Column, Fraction, bounds, decode, encode }
import ./support/helpers { check }

fn refusal(read: fn() fails BadKey) -> BadKey? {
  read() catch reason { return reason }
  none
}

// A bad key has to be refused before the long arithmetic, which is nearly all of decoding's time.
fn time_refusals(key: [u8]) -> Duration {
  entry = key + [0]
  start = Clock.monotonic()
  stray = refusal(() => { _ = decode(entry) })
  cut = refusal(() => { _ = Column {}.read(key[..key.size - 1]) })
  time = Clock.monotonic() - start
  check(stray == :trailing_bytes, "a stray byte is refused as that")
  check(cut == :truncated, "a cut key is refused as that")
  time
}

fn main() {
  term = Nat.from_u64(1).shl(64)
  var above = Nat.from_u64(1), below = Nat.zero()
  for _ in 0..25_000 { (above, below) = (term.mul(above).add(below), above) }
  numerator = above.to_integer().sub(below.to_integer())
  key = encode(Fraction { numerator, denominator: below })
  check(key.size == 246_876, "each term takes 79 bits")

  start = Clock.monotonic()
  value = decode(key)
  decoding = Clock.monotonic() - start
  refusing = time_refusals(key)
  Console.print("Decoding took {decoding}, and two refusals took {refusing}")
  check(refusing < decoding / 20, "a bad key is refused quickly")
  check(encode(value) == key, "the decoded value has the same key")
  check(bounds(key[..key.size - 1]).contains(value), "a cut key's bounds contain its value")
}

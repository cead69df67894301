// Finds the bounds of the entries and separators of a large index, and of one very long entry.

import fractionkey { Column, Fraction, bounds, encode_ints, separator }
import random
import ./support/helpers { check, long_entry }

// With so few ratios, nearly every page break falls between two rows that have the same one.
fn index_with_ties() {
  var rng = random.new(1)
  var rows = List.filled_by(100_000, row => {
    (driven, driving) = (rng.between(10, 100), rng.between(10, 100))
    var entry = encode_ints(driven, driving)
    entry.put_be64(u64(row))
    (entry, driven, driving)
  })

  rows.sort()
  for i, (entry, driven, driving) in rows {
    value = Fraction.from_ints(driven, driving)
    check(bounds(entry[..8]).contains(value), "a cut entry's bounds contain its value")
    if i > 0 and i % 100 == 0 {
      divider = separator(rows[i - 1].0, entry)
      check(bounds(divider).contains(value), "a separator's bounds contain the value on its right")
    }
  }
}

// These calls take well under a second in all. If each read or copied what follows the key, that
// would come to 6.4 TB.
fn skip_what_follows() {
  entry = long_entry(Column {})
  value = Fraction.from_ints(22, 7)
  start = Clock.monotonic()
  for cut in 0..100_000 {
    interval = bounds(entry[..entry.size - cut])
    check(interval.contains(value), "a long entry's bounds contain its value")
    check(Clock.monotonic() - start <= 20s, "the bytes after a key cost no time")
  }

  Console.print("100,000 bounds of a 64 MB entry took {Clock.monotonic() - start}")
}

fn main() {
  index_with_ties()
  skip_what_follows()
}

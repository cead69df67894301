// Scans a large index, whole and in batches, and tries each column call on a very long entry and a
// very long fraction.

import big { Nat }
import fractionkey { Bounds, Column, Direction, Fraction, Nulls, Scan }
import random
import ../tests/engine { Index }
import ./support/helpers { check, long_entry }

// A gear with no driving teeth has no ratio.
data Gear { shop: u8, driven: Int, driving: Int }

// Returns the row numbers that an engine would read, in order of row.
fn rows_in(index: Index, scan: Scan) -> List<Int> {
  index.found(scan).map(entry => Int(entry.load_be32(entry.size - 4))).sorted()
}

fn read_in_batches(index: Index, query: Scan, size: Size) {
  all = index.found(query)
  var forwards = query, backwards = query
  for done in 0..all.size by size {
    next = index.found(forwards).first_items(size)
    check(next == all[done..].first_items(size), "a batch starts where the last one stopped")
    forwards = forwards.after(next[next.size - 1])

    previous = index.found(backwards).last_items(size)
    check(previous == all[..all.size - done].last_items(size), "so does one that's read backwards")
    backwards = backwards.before(previous[0])
  }

  check(index.found(forwards).is_empty(), "nothing is left after the last batch")
  check(index.found(backwards).is_empty(), "nothing is left before the first batch")
}

fn rows_where(gears: [Gear], is_wanted: fn(Gear) -> Bool) -> List<Int> {
  List.filled_by(gears.size, row => row).filter(row => is_wanted(gears[row]))
}

// With so few ratios, many rows are at each end of an interval.
fn scan_gears(column: Column) {
  var rng = random.new(1)
  gears = List.filled_by(100_000, _ => Gear {
    shop: u8(6 + rng.below(3)),
    driven: rng.between(10, 100),
    driving: if rng.chance(0.01) { 0 } else { rng.between(10, 100) },
  })

  var entries = List<List<u8>>()
  for row, gear in gears {
    var entry: List<u8> = [gear.shop]
    if gear.driving == 0 {
      column.append_null(edit entry)
    } else {
      column.append_ints(edit entry, gear.driven, gear.driving)
    }

    entry.put_be32(u32(row))
    entries.push(entry)
  }

  index = Index(entries)
  nulls = rows_where(gears, gear => gear.shop == 7 and gear.driving == 0)
  check(rows_in(index, column.scan_nulls([7])) == nulls, "a scan finds just the nulls")
  read_in_batches(index, column.scan_nulls([7]), 100)

  // Each interval is above a/b and at most c/d.
  for (a, b, c, d) in [(1, 3, 1, 2), (1, 1, 9, 8), (9, 8, 22, 7), (0, 1, 100, 10), (2, 1, 1, 1)] {
    interval = Bounds {
      lower: :exclusive(Fraction.from_ints(a, b)),
      upper: :inclusive(Fraction.from_ints(c, d)),
    }

    wanted = rows_where(gears, gear => {
      gear.shop == 7
        and gear.driving != 0
        and gear.driven * b > a * gear.driving
        and gear.driven * d <= c * gear.driving
    })

    check(rows_in(index, column.scan([7], interval)) == wanted, "a scan finds just its rows")
    for size in [1, 100] { read_in_batches(index, column.scan([7], interval), size) }
  }
}

// These calls take well under a second in all. If each read or copied what follows the key, that
// would come to 19 TB.
fn skip_what_follows(column: Column) {
  entry = long_entry(column)
  value = Fraction.from_ints(22, 7)
  start = Clock.monotonic()
  for cut in 0..100_000 {
    bytes = entry[..entry.size - cut]
    (found, size) = column.read(bytes)
    check(found == value and size == 2, "a long entry reads back")
    check(column.read_ints(bytes) == ((22, 7), 2), "a long entry reads back as Ints")
    check(column.bounds(bytes).contains(value), "a long entry's bounds contain its value")
    check(Clock.monotonic() - start < 20s, "the bytes after a key cost no time")
  }
}

fn resume_from_a_long_entry(column: Column) {
  entry = long_entry(column)
  index = Index([entry[..entry.size - 1] + [0xfe], entry, entry + [0]])
  scan = column.scan([], Bounds { lower: :unbounded, upper: :unbounded })
  check(index.found(scan.after(entry)) == index.entries[2..], "a scan resumes after a long entry")
  check(index.found(scan.before(entry)) == index.entries[..1], "a scan resumes before a long entry")
}

fn use_a_million_bits(column: Column) {
  var rng = random.new(1)
  numerator = Nat.from_bytes(rng.bytes(125_000)).to_integer()
  value = Fraction(numerator, Nat.from_bytes(rng.bytes(125_000)).to_integer())
  var entry = List<u8>()
  column.append(edit entry, value)
  key_size = entry.size
  entry.put_be16(0xffff)

  (found, size) = column.read(entry)
  check(found is some(same) and same.compare(value) == 0 and size == key_size, "a key reads back")
  check(column.bounds(entry[..size / 2]).contains(value), "bounds contain the value")

  at = column.scan([], Bounds { lower: :inclusive(value), upper: :inclusive(value) })
  check(at.start <= entry and entry < at.end, "a scan finds a value at its ends")
  above = column.scan([], Bounds { lower: :exclusive(value), upper: :unbounded })
  check(entry < above.start or above.end <= entry, "a scan skips a value that it excludes")
}

fn main() {
  for direction in Direction.all {
    for nulls in Nulls.all { scan_gears(Column { direction, nulls }) }
    skip_what_follows(Column { direction })
    resume_from_a_long_entry(Column { direction })
    use_a_million_bits(Column { direction })
  }
}

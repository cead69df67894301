import fractionkey { Bound, Bounds, Column, Fraction }
import random { Rng }
import ./engine { Index }
import ./helpers { all_columns, hex, key_in }
import ./samples

data Row { entry: List<u8>, leading: List<u8>, value: Fraction? }

// Each value is under each of the leading bytes, with three different things after its key. The
// rows are in byte order.
fn rows_of(column: Column, leadings: [List<u8>], values: [Fraction?]) -> List<Row> {
  var rows = List<Row>()
  for leading in leadings {
    for value in values {
      for after in ["", "0006", "ffff"] {
        rows.push(Row { entry: leading + key_in(column, value) + hex(after), leading, value })
      }
    }
  }

  rows.sorted_by(row => row.entry[..])
}

fn entries_of(rows: [Row]) -> List<List<u8>> { rows.map(row => row.entry) }

fn index_of(column: Column, leadings: [List<u8>], values: [Fraction?]) -> Index {
  Index(entries_of(rows_of(column, leadings, values)))
}

fn fraction(text: Str) -> Fraction {
  (numerator, denominator) = text.cut('/')
  parts = [numerator, denominator else "1"].map(part => part.to_int() else panic("not a number"))
  Fraction.from_ints(parts[0], parts[1])
}

// Reads a list such as "1/2 null".
fn values(text: Str) -> List<Fraction?> {
  text.words().map(word => if word == "null" { none } else { fraction(word) })
}

// Reads an interval such as "(1/3, 1/2]".
fn interval(text: Str) -> Bounds {
  (lower, upper) = text[1..text.size - 1].cut_text(", ")
  Bounds {
    lower: bound(lower, is_inclusive: text.starts_with("[")),
    upper: bound(upper else panic("an interval has two ends"), is_inclusive: text.ends_with("]")),
  }
}

fn bound(text: Str, is_inclusive: Bool) -> Bound {
  if text.ends_with("inf") { return :unbounded }
  if is_inclusive { :inclusive(fraction(text)) } else { :exclusive(fraction(text)) }
}

const ratios = "-41/12 0 1/3 2/5 1/2 9/8 355/113 22/7"

fn sample_index(column: Column) -> Index {
  index_of(column, [hex("07fe"), hex("07ff"), hex("0800")], values("{ratios} null"))
}

test "a scan finds just the entries in its interval, worked by hand" {
  column = each(all_columns())
  (query, wanted, count) = each(
    ("(1/3, 1/2]", "2/5 1/2", 6),
    ("[1/3, 2/4)", "1/3 2/5", 6),
    ("(9/8, inf)", "355/113 22/7", 6),
    ("[9/8, 355/113]", "9/8 355/113", 6),
    ("(-inf, 0)", "-41/12", 3),
    ("[1/2, 2/4]", "1/2", 3),
  )

  index = sample_index(column)
  found = index.found(column.scan(hex("07ff"), interval(query)))
  expect found == index_of(column, [hex("07ff")], values(wanted)).entries
  expect found.size == count
}

test "values and nulls have separate scans, whatever the leading bytes are" {
  column = each(all_columns())
  leading = hex(each("07ff", "", "ffff"))
  index = if leading == hex("07ff") {
    sample_index(column)
  } else {
    index_of(column, [leading], values("{ratios} null"))
  }

  not_null = index.found(column.scan(leading, interval("(-inf, inf)")))
  expect not_null == index_of(column, [leading], values(ratios)).entries and not_null.size == 24
  nulls = index.found(column.scan_nulls(leading))
  expect nulls == index_of(column, [leading], [none]).entries and nulls.size == 3
}

test "a scan's start equals its end only if its interval is empty, worked by hand" {
  column = each(all_columns())
  leading = hex(each("07ff", "", "ffff"))
  empty = column.scan(leading, interval(each("[1/2, 1/3]", "(1/2, 1/2)", "[1/2, 2/4)")))
  expect empty.start == empty.end
  point = column.scan(leading, interval("[1/2, 2/4]"))
  expect point.start < point.end
}

test "the samples include keys that end in ff, whose last byte can't be raised" {
  expect key_in(Column {}, fraction("9/8")) == hex("c1ff")
  expect key_in(Column { direction: :descending }, fraction("355/113")) == hex("1f62ffff")
}

// Checks a scan against comparing the values themselves.
fn expect_exact(column: Column, rows: [Row], leading: [u8], query: Bounds) {
  scan = column.scan(leading, query)
  wanted = rows.filter(row => row.leading == leading and row.value is some(v) and query.contains(v))
  expect Index(entries_of(rows)).found(scan) == entries_of(wanted)
  expect (scan.start == scan.end) == is_empty(query)
}

fn is_empty(query: Bounds) -> Bool {
  if query.lower is :inclusive(low) | :exclusive(low)
      and query.upper is :inclusive(high) | :exclusive(high) {
    is_closed = query.lower is :inclusive(_) and query.upper is :inclusive(_)
    return if is_closed { low.compare(high) > 0 } else { low.compare(high) >= 0 }
  }

  false
}

fn every_bound(limits: [Fraction]) -> List<Bound> {
  limits.flat_map(limit => [Bound.inclusive(limit), Bound.exclusive(limit)]) + [Bound.unbounded]
}

test "every interval between small fractions is scanned exactly" {
  column = each(all_columns())
  var limits = List<Fraction>(), held: List<Fraction?> = [none]
  for n in -9..=9 {
    for d in [1, 2, 8] { limits.push(Fraction.from_ints(n, d)) }
    for d in [1, 7, 8] { held.push(Fraction.from_ints(n, d)) }
  }

  rows = rows_of(column, [hex("ff")], held)
  for lower in every_bound(limits) {
    for upper in every_bound(limits) {
      expect_exact(column, rows, hex("ff"), Bounds { lower, upper })
    }
  }
}

// A value, and two that are so close to it that their keys only differ near the end of its own.
fn with_neighbors(edit rng: Rng) -> List<Fraction> {
  value = samples.fraction(edit rng, 6)
  shift = rng.below(300)
  [-1, 0, 1].map(step => Fraction {
    numerator: value.numerator.shl(shift).add_int(step),
    denominator: value.denominator.shl(shift),
  })
}

test "a scan tells a long fraction from its neighbors" (seed: Int, before: List<u8>) {
  column = each(all_columns())
  var rng = random.new(seed)
  limits = with_neighbors(edit rng) + with_neighbors(edit rng)
  leadings = ["00", "fe", "ff"].map(last => before + hex(last))
  var held: List<Fraction?> = [none]
  for limit in limits { held.push(limit) }
  rows = rows_of(column, leadings, held)
  index = Index(entries_of(rows))
  ends = every_bound(limits)
  for leading in leadings {
    expect index.found(column.scan_nulls(leading)) == index_of(column, [leading], [none]).entries
    for _ in 0..10 {
      (lower, upper) = (ends[rng.below(ends.size)], ends[rng.below(ends.size)])
      expect_exact(column, rows, leading, Bounds { lower, upper })
    }
  }
}

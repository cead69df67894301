import codec
import fractionkey { Bounds, Column, Fraction, Scan }
import random
import ./engine { Index }
import ./helpers { all_columns, hex, key_in, short_strings }
import ./samples

const ratio = Column { direction: :descending, nulls: :last }

// Each entry has a shop, a ratio and a row number. The ratios are -41/12 in shop 6; 355/113, 1/2
// twice, 2/5, 1/3 and null twice in shop 7; and 2/5 in shop 8.
const sample_index = """
  06e1c7ff0007 071f62ffff0005 07607f0001 07607f0008 0763ff0006 07687f0003 07fe0004 07fe000a
  0863ff0002
  """

// Shop 7, ratio above 1/3 and at most 1/2.
fn query() -> Scan {
  ratio.scan([7], Bounds {
    lower: :exclusive(Fraction.from_ints(1, 3)),
    upper: :inclusive(Fraction.from_ints(1, 2)),
  })
}

// What a scan finds in the sample index, with any more entries added to that.
fn finds(scan: Scan, added: Str = "") -> Text {
  index = Index("{sample_index} {added}".words().map(word => hex(word)))
  index.found(scan).map(entry => codec.hex(entry)).join(" ")
}

test "after an entry, a scan finds the rest, including those that tie with it" {
  expect finds(query()) == "07607f0001 07607f0008 0763ff0006"
  expect finds(query().after(hex("07607f0001"))) == "07607f0008 0763ff0006"
  expect finds(query().after(hex("07607f0008"))) == "0763ff0006"
  expect finds(query().after(hex("0763ff0006"))) == ""
}

test "before an entry, a scan finds the earlier ones, including those that tie with it" {
  expect finds(query().before(hex("0763ff0006"))) == "07607f0001 07607f0008"
  expect finds(query().before(hex("07607f0008"))) == "07607f0001"
  expect finds(query().before(hex("07607f0001"))) == ""
}

test "a position needn't be in the index, or hold a whole key" {
  expect finds(query().after(hex("07607f0005"))) == "07607f0008 0763ff0006"
  expect finds(query().after(hex("0761"))) == "0763ff0006"
  expect finds(query().before(hex("0761"))) == "07607f0001 07607f0008"
}

test "an entry that's the position with more bytes on the end comes after it" {
  added = "07607f000100 07607f00ff 07607f00ff00"
  expect finds(query().after(hex("07607f0001")), added)
    == "07607f000100 07607f0008 07607f00ff 07607f00ff00 0763ff0006"
  expect finds(query().after(hex("07607f00ff")), added) == "07607f00ff00 0763ff0006"
  expect finds(query().before(hex("07607f000100")), added) == "07607f0001"
}

test "a position at or past the far end leaves the start equal to the end" {
  (start, end) = (query().start, query().end)
  expect query().after(each(hex("0863ff0002"), hex("ff"), end)) == Scan { start: end, end }
  expect query().before(each(hex("06e1c7ff0007"), hex(""), start)) == Scan { start, end: start }
}

test "a position on the near side of a scan doesn't widen it" {
  expect query().after(hex(each("", "06", "06e1c7ff0007", "071f62ffff0005"))) == query()
  expect query().before(hex(each("07687f0003", "07fe000a", "0863ff0002", "ff"))) == query()
}

test "a scan of the nulls can be resumed" {
  expect finds(ratio.scan_nulls([7]).after(hex("07fe0004"))) == "07fe000a"
  expect finds(ratio.scan_nulls([7]).before(hex("07fe000a"))) == "07fe0004"
}

test "a scan can be resumed again, and the one that was given doesn't change" {
  whole = ratio.scan([7], Bounds { lower: :unbounded, upper: :unbounded })
  rest = whole.after(hex("07607f0001"))
  expect finds(rest.before(hex("07687f0003"))) == "07607f0008 0763ff0006"
  expect finds(rest) == "07607f0008 0763ff0006 07687f0003"
  expect finds(whole) == "071f62ffff0005 07607f0001 07607f0008 0763ff0006 07687f0003"
}

test "turning back needs the query's own scan" {
  entries = ["079f800000", "079f800001", "079f800002", "079f800003"].map(hex)
  index = Index(entries)
  whole = Column {}.scan([7], Bounds { lower: :unbounded, upper: :unbounded })
  expect index.found(whole.after(entries[1]).before(entries[2])).is_empty()
  expect index.found(whole.before(entries[2])) == entries[..2]
}

// The two least bytes and the two greatest.
const outer_bytes: List<u8> = [0x00, 0x01, 0xfe, 0xff]

test "every short scan is resumed exactly, from every short position" {
  index = Index(short_strings(outer_bytes, 3))
  for start in short_strings(outer_bytes, 2) {
    for end in short_strings(outer_bytes, 2).filter(other => start <= other) {
      scan = Scan { start, end }
      all = index.found(scan)
      for position in index.entries {
        (after, before) = (scan.after(position), scan.before(position))
        expect index.found(after) == all.filter(entry => entry > position)
        expect index.found(before) == all.filter(entry => entry < position)
        expect after.end == end and before.start == start
      }
    }
  }
}

test "a scan that was built the wrong way round resumes to one that's empty" {
  scan = Scan { start: [8], end: [6] }
  position = hex(each("05", "06", "07", "08", "09"))
  expect scan.after(position) == Scan { start: [6], end: [6] }
  expect scan.before(position) == Scan { start: [8], end: [8] }
}

// Reads a scan to its end, in batches whose sizes come round in turn. An engine may keep the
// resumed scan between batches, or resume the query's own scan each time.
fn read_in_batches(
  index: Index,
  whole: Scan,
  sizes: [Int],
  is_backwards: Bool,
  keeps_the_scan: Bool,
) -> List<List<u8>> {
  var scan = whole, seen = List<List<u8>>()
  for turn in 0..=index.entries.size {
    left = if is_backwards { index.found(scan).reversed() } else { copy index.found(scan) }
    batch = left.first_items(sizes[turn % sizes.size])
    position = batch.last() else return seen
    seen.extend(batch)
    from = if keeps_the_scan { scan } else { whole }
    scan = if is_backwards { from.before(position) } else { from.after(position) }
  }

  panic("there were more batches than entries")
}

test "batches of any size give each entry once and in order, in every kind of column" (seed: Int) {
  column = each(all_columns())
  var rng = random.new(seed)

  // There are few values, so many rows tie, and some entries are prefixes of others.
  values: List<Fraction?> = [
    none,
    Fraction.from_ints(9, 8),
    Fraction.from_ints(355, 113),
    samples.fraction(edit rng, 6),
  ]
  endings = short_strings(outer_bytes, 2)
  var entries = List<List<u8>>()
  for _ in 0..80 {
    key = key_in(column, values[rng.below(values.size)])
    entries.push_unique([u8(rng.between(6, 8))] + key + endings[rng.below(endings.size)])
  }

  index = Index(entries)
  sizes = List.filled_by(1 + rng.below(3), _ => 1 + rng.below(8))
  limit = Fraction.from_ints(9, 8)
  for scan in [
    column.scan_nulls([7]),
    column.scan([7], Bounds { lower: :unbounded, upper: :unbounded }),
    column.scan([7], Bounds { lower: :exclusive(limit), upper: :unbounded }),
    column.scan([7], Bounds { lower: :inclusive(limit), upper: :inclusive(limit) }),
  ] {
    all = index.found(scan)
    for keeps_the_scan in [false, true] {
      expect read_in_batches(index, scan, sizes, is_backwards: false, keeps_the_scan) == all
      expect read_in_batches(index, scan, sizes, is_backwards: true, keeps_the_scan)
        == all.reversed()
    }
  }
}

// Indexes gears by their shop and their exact ratio, using nothing but byte comparison.

import codec
import fractionkey { Bounds, Column, Fraction, Scan }

// A gear's shop, and its driven and driving teeth if they've been counted.
const gears: List<(u8, (Int, Int)?)> = [
  (7, (50, 11)),
  (7, (17, 34)),
  (8, (2, 5)),
  (7, (12, 36)),
  (7, none),
  (7, (355, 113)),
  (7, (18, 45)),
  (6, (-41, 12)),
  (7, (20, 40)),
  (8, none),
]

const ratio = Column { direction: :descending, nulls: :last }
const page_size = 3
const batch_size = 3

fn main() {
  // Each entry ends with a row number, so that equal ratios can both be in the index.
  var entries = List<List<u8>>()
  for row, (shop, teeth) in gears {
    var entry: List<u8> = [shop]
    if teeth is some((driven, driving)) {
      ratio.append_ints(edit entry, driven, driving)
    } else {
      ratio.append_null(edit entry)
    }

    entry.put_be16(u16(row))
    entries.push(entry)
  }

  entries.sort()

  for i, entry in entries {
    if i > 0 and i % page_size == 0 {
      divider = fractionkey.separator(entries[i - 1], entry)
      Console.print("-- next page from {codec.hex(divider)}")
    }

    print_entry(entry)
  }

  Console.print("\nShop 7, ratio above 1/3 and at most 1/2, largest first:")
  wanted = Bounds {
    lower: :exclusive(Fraction.from_ints(1, 3)),
    upper: :inclusive(Fraction.from_ints(1, 2)),
  }

  print_found(entries, ratio.scan([7], wanted))

  Console.print("\nShop 7, with no ratio:")
  print_found(entries, ratio.scan_nulls([7]))

  Console.print("\nShop 7, with any ratio, in batches:")
  print_batches(entries, ratio.scan([7], Bounds { lower: :unbounded, upper: :unbounded }))

  Console.print("\nEach byte of a key narrows its value:")
  key = fractionkey.encode_ints(355, 113)
  for size in 1..=key.size {
    Console.print("{codec.hex(key[..size]).pad_end(10)}{fractionkey.bounds(key[..size])}")
  }
}

fn found(entries: [List<u8>], scan: Scan) -> [List<u8>] {
  first = entries.partition_point(entry => entry < scan.start)
  end = entries.partition_point(entry => entry < scan.end)
  entries[first..end]
}

fn print_found(entries: [List<u8>], scan: Scan) {
  for entry in found(entries, scan) { print_entry(entry) }
}

fn print_batches(entries: [List<u8>], query: Scan) {
  var scan = query
  loop {
    batch = found(entries, scan).first_items(batch_size)
    position = batch.last() else return
    for entry in batch { print_entry(entry) }
    Console.print("-- resume after {codec.hex(position)}")
    scan = query.after(position)
  }
}

fn print_entry(entry: [u8]) {
  (value, size) = ratio.read(entry[1..])
  shown: Text = if value is some(fraction) { "{fraction}" } else { "null" }
  row = entry.load_be16(1 + size)
  Console.print("{codec.hex(entry).pad_end(16)}shop {entry[0]}  row {row}  {shown}")
}

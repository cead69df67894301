// Indexes gears by their exact ratio, using nothing but byte comparison.

import codec
import fractionkey

const gears = [(50, 11), (34, 34), (-41, 12), (355, 113), (22, 7), (17, 34), (44, 14), (311, 99)]
const page_size = 3

fn main() {
  // Each entry is a key and then a row number, so that equal ratios can both be in the index.
  var entries = List<List<u8>>()
  for row, (driven, driving) in gears {
    var entry = fractionkey.encode_ints(driven, driving)
    entry.put_be16(u16(row))
    entries.push(entry)
  }

  entries.sort()

  for i, entry in entries {
    if i > 0 and i % page_size == 0 {
      divider = fractionkey.separator(entries[i - 1], entry)
      Console.print("-- next page from {codec.hex(divider)}")
    }

    key = entry[..fractionkey.key_size(entry)]
    row = entry.load_be16(key.size)
    Console.print("{codec.hex(key).pad_end(10)}row {row}  {fractionkey.decode(key)}")
  }

  Console.print("\nEach byte of a key narrows its value:")
  key = fractionkey.encode_ints(355, 113)
  for size in 1..=key.size {
    Console.print("{codec.hex(key[..size]).pad_end(10)}{fractionkey.bounds(key[..size])}")
  }
}

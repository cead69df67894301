// Helpers that several files of tests share. The fractions that they try are in samples.tests.

import codec
import fractionkey { Column, Direction, Fraction, Nulls }

pub fn hex(digits: Str) -> List<u8> {
  codec.from_hex(digits) else panic("a test's bytes are in hex")
}

// Returns a copy of the bytes for each of their bits, with just that bit flipped.
pub fn bit_flips(bytes: [u8]) -> List<List<u8>> {
  List.filled_by(8 * bytes.size, bit => {
    var damaged = copy bytes
    damaged[bit / 8] ^= u8(1) << (bit % 8)
    damaged
  })
}

// Returns all the strings of up to `max_size` bytes that are made of those in `alphabet`.
pub fn short_strings(alphabet: [u8], max_size: Size) -> List<List<u8>> {
  var strings: List<List<u8>> = [[]]
  if max_size == 0 { return strings }
  for first in alphabet {
    for rest in short_strings(alphabet, max_size - 1) { strings.push([first] + rest) }
  }

  strings
}

pub fn all_columns() -> List<Column> {
  Direction.all.flat_map(direction => Nulls.all.map(nulls => Column { direction, nulls }))
}

// The key that the package writes for a value, or for null.
pub fn key_in(column: Column, value: Fraction?) -> List<u8> {
  var out = List<u8>()
  if value is some(fraction) {
    column.append(edit out, fraction)
  } else {
    column.append_null(edit out)
  }

  out
}

// Turns an ascending column's bytes into this one's, or back. This checks the package's own
// inverting, so it mustn't share code with that.
pub fn oriented(column: Column, bytes: [u8]) -> List<u8> {
  bytes.map(byte => if column.direction == :descending { 0xff - byte } else { byte })
}

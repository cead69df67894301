// The four kinds of column, and helpers for the tests of each.

import codec
import fractionkey { Column, Direction, Fraction, Nulls }

pub fn all() -> List<Column> {
  Direction.all.flat_map(direction => Nulls.all.map(nulls => Column { direction, nulls }))
}

pub fn hex(digits: Str) -> List<u8> {
  codec.from_hex(digits) else panic("a test's bytes are in hex")
}

// The key that the package writes for a value, or for null.
pub fn key(column: Column, value: Fraction?) -> List<u8> {
  var out = List<u8>()
  if value is some(fraction) {
    column.append(edit out, fraction)
  } else {
    column.append_null(edit out)
  }

  out
}

// Turns an ascending column's bytes into this one's, or back.
pub fn oriented(column: Column, bytes: [u8]) -> List<u8> {
  bytes.map(byte => if column.direction == :descending { 0xff - byte } else { byte })
}

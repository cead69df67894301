// The columns of an index, each of which holds a fraction or null.
//
// An ascending column has the keys that `encode` makes. No key is a prefix of another, so inverting
// all their bits reverses their order, and that's what a descending column has. Null is one byte
// that no key starts with, in either direction.

part of fractionkey

pub type Direction = ascending | descending

// Where nulls come in the index, whichever its direction.
pub type Nulls = first | last

pub data Column { direction: Direction = :ascending, nulls: Nulls = :first }

fn Column.is_descending(self) -> Bool { @direction == :descending }

fn Column.null_byte(self) -> u8 {
  if @nulls == :first { 0x01 } else { 0xfe }
}

// Adds a value's key to the end of `out`. The value needn't be in lowest terms.
pub fn Column.append(self, edit out: List<u8>, value: Fraction) {
  start = out.size
  append(edit out, value)
  if @is_descending() { invert_from(edit out, start) }
}

// Adds the key of numerator / denominator to the end of `out`, and only allocates if that has to
// grow.
pub fn Column.append_ints(self, edit out: List<u8>, numerator: Int, denominator: Int)
    fails ZeroDenominator {
  start = out.size
  append_ints(edit out, numerator, denominator)
  if @is_descending() { invert_from(edit out, start) }
}

pub fn Column.append_null(self, edit out: List<u8>) { out.push(@null_byte()) }

fn invert_from(edit bytes: List<u8>, start: Size) {
  for i in start..bytes.size { bytes[i] = ~bytes[i] }
}

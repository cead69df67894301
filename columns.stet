// The columns of an index, each of which holds a fraction or null.
//
// An ascending column has the keys that `encode` makes. No key is a prefix of another, so inverting
// all their bits reverses their order, and that's what a descending column has. Null is one byte
// that no key starts with, in either direction.

part of fractionkey

pub type Direction = ascending | descending

// Where nulls come in the index, whichever its direction.
pub type Nulls = first | last

pub data Column { direction: Direction = :ascending, nulls: Nulls = :first }

// What a column could hold, given the first bytes of it. `values` is in true values, with the lower
// end first, whatever the column's direction.
pub type ColumnBounds = values(Bounds) | null | any_value_or_null

// Whether a value, or none for null, is within the bounds.
pub fn ColumnBounds.contains(self, value: Fraction?) -> Bool {
  match self {
    :values(within) => value is some(fraction) and within.contains(fraction)
    :null => value is none
    :any_value_or_null => true
  }
}

fn Column.is_descending(self) -> Bool { @direction == :descending }

fn Column.null_byte(self) -> u8 {
  if @nulls == :first { 0x01 } else { 0xfe }
}

// Adds a value's key to the end of `out`. The value needn't be in lowest terms.
pub fn Column.append(self, edit out: List<u8>, value: Fraction) {
  start = out.size
  append(edit out, value)
  if @is_descending() { invert_from(edit out, start) }
}

// Adds the key of numerator / denominator to the end of `out`, and only allocates if that has to
// grow.
pub fn Column.append_ints(self, edit out: List<u8>, numerator: Int, denominator: Int)
    fails ZeroDenominator {
  start = out.size
  append_ints(edit out, numerator, denominator)
  if @is_descending() { invert_from(edit out, start) }
}

pub fn Column.append_null(self, edit out: List<u8>) { out.push(@null_byte()) }

// Returns the value of the key that `bytes` starts with, in lowest terms, or none for null. With it
// comes the key's size, which is where the next column starts. Whatever follows the key costs no
// time or memory.
pub fn Column.read(self, bytes: [u8]) -> (Fraction?, Size) fails BadKey {
  if @starts_with_null(bytes) { return (none, 1) }
  var terms = Reader.open(bytes, @is_descending()) else fail BadKey.truncated
  expansion = Expansion.read(edit terms)
  if not expansion.is_complete { fail BadKey.truncated }
  (expansion.value(), terms.bytes_read())
}

// Like `read`, but returns a numerator and a denominator as `decode_ints` does, and doesn't
// allocate.
pub fn Column.read_ints(self, bytes: [u8]) -> ((Int, Int)?, Size) fails BadKey | TooLarge {
  if @starts_with_null(bytes) { return (none, 1) }
  var terms = Reader.open(bytes, @is_descending()) else fail BadKey.truncated
  words = recurrence.read_words(edit terms)

  // A key that's too large was only read in part, and a fault in the rest comes first.
  size = if words is none { checked_size(bytes, @is_descending()) } else { terms.bytes_read() }
  (signed_ints(terms.is_negative, words), size)
}

// Like `fractionkey.bounds`, for bytes that start at this column and are cut anywhere. A value's
// interval is the one that its ascending key gives, when that's cut to the same size.
pub fn Column.bounds(
  self,
  prefix: [u8],
  max_missing_bits: Size = default_missing_bits,
) -> ColumnBounds fails BadKey {
  if prefix.is_empty() { return :any_value_or_null }
  if @starts_with_null(prefix) { return :null }
  :values(bounds_of(prefix, @is_descending(), max_missing_bits))
}

fn Column.starts_with_null(self, bytes: [u8]) -> Bool { bytes.first() == @null_byte() }

fn invert_from(edit bytes: List<u8>, start: Size) {
  for i in start..bytes.size { bytes[i] = ~bytes[i] }
}

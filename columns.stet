// The columns of an index, each of which holds a fraction or null.
//
// An ascending column has the keys that `encode` makes. No key is a prefix of another, so inverting
// all their bits reverses their order, and that's what a descending column has. Null is one byte
// that no key starts with, in either direction.

part of fractionkey

pub type Direction = ascending | descending

// Where nulls come in the index, whichever its direction.
pub type Nulls = first | last

pub data Column { direction: Direction = :ascending, nulls: Nulls = :first }

pub spec fn Column.key(self, value: Value) -> [u8] {
  oriented(@direction == :descending, value.key())
}

pub spec fn Column.null_key(self) -> [u8] {
  if @nulls == :first { [0x01] } else { [0xfe] }
}

// What a column could hold, given the first bytes of it. `values` is in true values, with the lower
// end first, whatever the column's direction.
pub type ColumnBounds = values(Bounds) | null | any_value_or_null

ColumnBounds is Shown {
  fn text(self) -> Text {
    match self {
      :values(within) => "{within}"
      :null => "null"
      :any_value_or_null => "any value or null"
    }
  }
}

// Whether a value, or none for null, is within the bounds.
pub fn ColumnBounds.contains(self, value: Fraction?) -> Bool {
  match self {
    :values(within) => value is some(fraction) and within.contains(fraction)
    :null => value is none
    :any_value_or_null => true
  }
}

fn Column.is_descending(self) -> Bool { @direction == :descending }

fn Column.null_byte(self) -> u8 {
  if @nulls == :first { 0x01 } else { 0xfe }
}

// Adds a value's key to the end of `out`. The value needn't be in lowest terms.
pub fn Column.append(self, edit out: List<u8>, value: Fraction) {
  claim out == old out + @key(value.value())
  claim never panics except ["deep recursion"]
  claim terminates

  start = out.size
  append(edit out, value)
  if @is_descending() { invert_from(edit out, start) }
}

// Adds the key of numerator / denominator to the end of `out`, and only allocates if that has to
// grow.
pub fn Column.append_ints(self, edit out: List<u8>, numerator: Int, denominator: Int)
    fails ZeroDenominator {
  claim never panics
  claim terminates
  claim fails == (denominator == 0)
  claim if denominator == 0 { out == old out }
  claim if denominator != 0 { out == old out + @key(signed_value(numerator, denominator)) }

  start = out.size
  append_ints(edit out, numerator, denominator)
  if @is_descending() { invert_from(edit out, start) }
}

pub fn Column.append_null(self, edit out: List<u8>) {
  claim out == old out + @null_key()
  claim never panics
  claim terminates

  out.push(@null_byte())
}

// Returns the value of the key that `bytes` starts with, in lowest terms, or none for null. With it
// comes the key's size, which is where the next column starts. Whatever follows the key costs no
// time or memory.
pub fn Column.read(self, bytes: [u8]) -> (Fraction?, Size) fails BadKey {
  claim never panics except ["deep recursion"]
  claim terminates
  claim if bytes.starts_with(@null_key()) { succeeds and result.0 is none }
  claim if succeeds {
    key = if result.0 is some(found) { @key(found.value()) } else { @null_key() }
    bytes.starts_with(key) and result.1 == key.size
  }

  claim every value: Value {
    if bytes.starts_with(@key(value)) {
      succeeds
        and result.0 is some(found)
        and value.reduces_to(found.numerator.value(), found.denominator.value())
        and result.1 == @key(value).size
    }
  }

  proof keys_have_ascending_forms(self, bytes)
  if @starts_with_null(bytes) { return (none, 1) }
  (expansion, size) = expansion_of(bytes, @is_descending())
  (expansion.value(), size)
}

// Like `read`, but returns a numerator and a denominator as `decode_ints` does, and doesn't
// allocate.
pub fn Column.read_ints(self, bytes: [u8]) -> ((Int, Int)?, Size) fails BadKey | TooLarge {
  claim never panics
  claim terminates
  claim never allocates
  claim if bytes.starts_with(@null_key()) { succeeds and result.0 is none }
  claim if succeeds and result.0 is none { bytes.starts_with(@null_key()) and result.1 == 1 }
  claim if succeeds and result.0 is some((numerator, denominator)) {
    denominator > 0
      and bytes.starts_with(@key(Value { numerator, denominator }))
      and result.1 == @key(Value { numerator, denominator }).size
  }

  claim if fails TooLarge(_) {
    any value: Value { bytes.starts_with(@key(value)) }
  }

  claim every value: Value {
    if bytes.starts_with(@key(value)) { never fails BadKey }
  }

  claim every value: Value {
    if bytes.starts_with(@key(value)) and value.fits_in_ints() {
      succeeds
        and result.0 is some((numerator, denominator))
        and value.reduces_to(numerator, denominator)
        and result.1 == @key(value).size
    }
  }

  proof keys_have_ascending_forms(self, bytes)
  if @starts_with_null(bytes) { return (none, 1) }
  (parts, size) = ints_of(bytes, @is_descending())
  if parts is none { fail TooLarge {} }
  (parts, size)
}

// Like `fractionkey.bounds`, for bytes that start at this column and are cut anywhere. A value's
// interval is the one that its ascending key gives, when that's cut to the same size.
pub fn Column.bounds(
  self,
  prefix: [u8],
  max_missing_bits: Size = default_missing_bits,
) -> ColumnBounds fails BadKey {
  claim never panics except ["deep recursion"]
  claim terminates
  claim if prefix.size == 0 { succeeds and result == :any_value_or_null }
  claim if prefix.starts_with(@null_key()) { succeeds and result == :null }
  claim every value: Value {
    if prefix.size > 0 and (@key(value).starts_with(prefix) or prefix.starts_with(@key(value))) {
      succeeds and result is :values(within) and within.holds(value)
    }
  }

  claim every value: Value {
    if prefix.starts_with(@key(value)) {
      succeeds and result is :values(within) and within.is_just(value)
    }
  }

  proof keys_have_ascending_forms(self, prefix)
  if prefix.is_empty() { return :any_value_or_null }
  if @starts_with_null(prefix) { return :null }
  :values(bounds_of(prefix, @is_descending(), max_missing_bits))
}

fn Column.starts_with_null(self, bytes: [u8]) -> Bool { bytes.first() == @null_byte() }

fn invert_from(edit bytes: List<u8>, start: Size) {
  require start <= bytes.size

  claim bytes == (old bytes)[..start] + oriented(true, (old bytes)[start..])

  for i in start..bytes.size { bytes[i] = ~bytes[i] }
}

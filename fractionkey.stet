// Encodes exact fractions as keys whose byte order is their numerical order.
//
// The *terms* of x are the quotients that Euclid's algorithm gives for |x| + 1, which are its
// continued fraction. Adding 1 makes the first term positive, like all the others. A key has these
// bits, starting from the top of its first byte:
//
//   the sign    0 if x is negative, and otherwise 1
//   each term   a header that gives its width in bits, and then its bits after the leading 1
//   the end     1111, which sorts above every header, like an infinite term
//   padding     zeros, up to a whole byte
//
//   width       1    2     3      4        5 or 6     7 to 10      11 to 18
//   header      0    10    110    1110 0   1110 10x   1110 110xx   1110 1110xxx   and so on
//
// A larger term makes |x| larger in the first position, smaller in the second, and so on. So the
// bits of every other term are inverted, starting from the second if x is 0 or more, and from the
// first if it's negative. The end counts as a term for this.
//
// No key is a prefix of another, so two keys differ before either one's padding. An *entry* is a
// key with any bytes after it, such as a row number, or with none.

pub module

// Every index, sum and conversion in the package has to be proved safe. The only recursion is in
// `big`, whose multiplication and division split a long number in halves.
must only panic explicitly

import ./src/cut_key
import ./src/euclid
import ./src/format { is_key }
import ./src/fraction { signed_value }
import ./src/interval
import ./src/reader { Reader }
import ./src/recurrence { Expansion }
import ./src/spec/bits { oriented }
import ./src/spec/head as heads
import ./src/spec/order
import ./src/spec/values

part columns, scans, src/proofs/columns, src/proofs/scans, src/proofs/separator

pub type Fraction = fraction.Fraction
pub type ZeroDenominator = fraction.ZeroDenominator

// An interval, with a `lower` and an `upper` Bound. Each is `unbounded`, `inclusive(Fraction)` or
// `exclusive(Fraction)`.
pub type Bounds = interval.Bounds
pub type Bound = interval.Bound

// Why some bytes aren't a key: `truncated`, `trailing_bytes`, `no_terms`, `negative_zero`,
// `last_term_is_one` or `bad_padding`.
pub type BadKey = reader.BadKey

// A fraction of any size, which only claims can use. `Fraction.value` gives one.
pub type Value = format.Value

pub data TooLarge {}

TooLarge is Shown {
  fn text(self) -> Text { "the key's numerator or denominator doesn't fit in an Int" }
}

pub data OutOfOrder {}

OutOfOrder is Shown {
  fn text(self) -> Text {
    "a separator needs a left key that's less than the right one"
  }
}

// Returns a value's key. Equal values have the same key, whether or not they're in lowest terms.
pub fn encode(value: Fraction) -> List<u8> {
  claim result == value.value().key()
  claim never panics except ["deep recursion"]
  claim terminates

  var key = List<u8>()
  append(edit key, value)
  key
}

// Like `encode`, but adds the key to the end of `out`.
pub fn append(edit out: List<u8>, value: Fraction) {
  claim out == old out + value.value().key()
  claim never panics except ["deep recursion"]
  claim terminates

  proof {
    fraction.parts_have_signs(value)
    heads.every_value_has_a_head(value.numerator.value(), value.denominator.value())
  }

  euclid.write_key(edit out, value.numerator.negative, value.numerator.magnitude, value.denominator)
}

// Returns the key of numerator / denominator, which needn't be in lowest terms.
pub fn encode_ints(numerator: Int, denominator: Int) -> List<u8> fails ZeroDenominator {
  claim never panics
  claim terminates
  claim fails == (denominator == 0)
  claim if denominator != 0 {
    succeeds and result == signed_value(numerator, denominator).key()
  }

  var key = List<u8>()
  append_ints(edit key, numerator, denominator)
  key
}

// Like `encode_ints`, but adds the key to the end of `out`, and only allocates if that has to grow.
pub fn append_ints(edit out: List<u8>, numerator: Int, denominator: Int) fails ZeroDenominator {
  claim never panics
  claim terminates
  claim fails == (denominator == 0)
  claim if denominator == 0 { out == old out }
  claim if denominator != 0 { out == old out + signed_value(numerator, denominator).key() }

  if denominator == 0 { fail ZeroDenominator {} }
  spec value = signed_value(numerator, denominator)
  proof heads.every_value_has_a_head(value.numerator, value.denominator)
  is_negative = numerator != 0 and (numerator < 0) != (denominator < 0)
  euclid.write_word_key(edit out, is_negative, magnitude(numerator), magnitude(denominator))
}

// Returns a key's value in lowest terms. It accepts only what `encode` writes.
pub fn decode(key: [u8]) -> Fraction fails BadKey {
  claim never panics except ["deep recursion"]
  claim terminates
  claim succeeds == is_key(key)
  claim if succeeds { result.value().key() == key }
  claim every value: Value {
    if value.key() == key {
      succeeds and value.reduces_to(result.numerator.value(), result.denominator.value())
    }
  }

  (expansion, size) = expansion_of(key, is_descending: false)

  // Working out the value takes quadratic time, so stray bytes are refused before that.
  if size < key.size { fail BadKey.trailing_bytes }
  expansion.value()
}

// Checks the key that `stored` starts with, and returns its terms and its size, in linear time.
inline fn expansion_of(stored: [u8], is_descending: Bool) -> (Expansion, Size) fails BadKey {
  spec bytes = oriented(is_descending, stored)

  claim if succeeds {
    head = result.0.head
    head.is_whole()
      and head.denominator() > 0
      and result.1 <= bytes.size
      and bytes[..result.1] == format.key(head.numerator(), head.denominator())
  }

  claim every value: Value {
    if bytes.starts_with(value.key()) {
      succeeds
        and value.reduces_to(result.0.head.numerator(), result.0.head.denominator())
        and result.1 == value.key().size
    }
  }

  proof values.failures_rule_out_values(bytes)
  var terms = Reader.open(stored, is_descending) else fail BadKey.truncated
  expansion = Expansion.read(edit terms)
  if not expansion.is_complete { fail BadKey.truncated }
  proof values.key_settles_the_value(bytes, terms.head)
  (expansion, terms.bytes_read())
}

// Returns a key's numerator and denominator in lowest terms, with the sign on the numerator. It
// doesn't allocate. `TooLarge` means that the key is valid, but one of them doesn't fit.
pub fn decode_ints(key: [u8]) -> (Int, Int) fails BadKey | TooLarge {
  claim never panics
  claim terminates
  claim never allocates
  claim (fails BadKey) == not is_key(key)
  claim if succeeds { result.1 > 0 and format.key(result.0, result.1) == key }
  claim every value: Value {
    if value.key() == key and value.fits_in_ints() {
      succeeds and value.reduces_to(result.0, result.1)
    }
  }

  (parts, size) = ints_of(key, is_descending: false)

  // Only a valid key is too large, so stray bytes are refused first.
  if size < key.size { fail BadKey.trailing_bytes }
  parts else fail TooLarge {}
}

// Checks the key that `stored` starts with, and returns its numerator and denominator, or none if
// one doesn't fit. With them comes the key's size.
inline fn ints_of(stored: [u8], is_descending: Bool) -> ((Int, Int)?, Size) fails BadKey {
  spec bytes = oriented(is_descending, stored)

  claim if succeeds { result.1 <= bytes.size and is_key(bytes[..result.1]) }
  claim if succeeds and result.0 is some((numerator, denominator)) {
    denominator > 0 and bytes[..result.1] == format.key(numerator, denominator)
  }

  claim every value: Value {
    if bytes.starts_with(value.key()) { succeeds and result.1 == value.key().size }
  }

  claim every value: Value {
    if bytes.starts_with(value.key()) and value.fits_in_ints() {
      succeeds
        and result.0 is some((numerator, denominator))
        and value.reduces_to(numerator, denominator)
    }
  }

  proof values.failures_rule_out_values(bytes)
  var terms = Reader.open(stored, is_descending) else fail BadKey.truncated
  (above, below) = recurrence.read_words(edit terms) else {
    // A key that's too large was only read in part. It's read again for its size, and because a
    // fault in the rest comes first.
    proof values.long_heads_have_long_values(bytes, terms.head)
    return (none, checked_size(stored, is_descending))
  }

  proof values.key_settles_the_value(bytes, terms.head)
  (signed_ints(terms.is_negative, above, below), terms.bytes_read())
}

inline fn signed_ints(is_negative: Bool, above: u64, below: u64) -> (Int, Int)? {
  numerator = try Int.of(if is_negative { -i128(above) } else { i128(above) })
  (numerator, try Int.of(below))
}

// Checks the key that `bytes` starts with, and returns its size, so that you can find what follows
// it. It takes linear time, and doesn't allocate.
pub fn key_size(bytes: [u8]) -> Size fails BadKey {
  claim never panics
  claim never allocates
  claim terminates
  claim if succeeds { result <= bytes.size and is_key(bytes[..result]) }
  claim every value: Value {
    if bytes.starts_with(value.key()) { succeeds and result == value.key().size }
  }

  checked_size(bytes, is_descending: false)
}

inline fn checked_size(stored: [u8], is_descending: Bool) -> Size fails BadKey {
  spec bytes = oriented(is_descending, stored)

  claim if succeeds { result <= bytes.size and is_key(bytes[..result]) }
  claim every value: Value {
    if bytes.starts_with(value.key()) { succeeds and result == value.key().size }
  }

  proof values.failures_rule_out_values(bytes)
  var terms = Reader.open(stored, is_descending) else fail BadKey.truncated
  loop {
    decreases terms.bits_left()

    match terms.next() {
      :word(_) | :long(_) => {}
      :end => {
        proof values.key_settles_the_value(bytes, terms.head)
        return terms.bytes_read()
      }
      :cut => fail BadKey.truncated
    }
  }
}

// The most bits that `bounds` fills in, whatever limit it's given. A term of this size takes 2 MiB.
pub const missing_bits_ceiling = 1 << 24

// The limit that applies if the caller gives none.
pub const default_missing_bits = 4096

// Returns an interval that contains every value with an entry that starts with `prefix`. It fails
// if no entry does, and never with `trailing_bytes`. No bytes give all values. A whole key gives
// just its own value, and whatever follows it costs no time or memory.
//
// The interval contains no other value, with one exception. A few bytes can announce a term that
// would fill memory, so a bound that would need more than `max_missing_bits` of the cut term to be
// filled in is moved outward instead. A limit above `missing_bits_ceiling` counts as that.
pub fn bounds(prefix: [u8], max_missing_bits: Size = default_missing_bits) -> Bounds fails BadKey {
  claim never panics except ["deep recursion"]
  claim terminates
  claim every value: Value {
    if value.key().starts_with(prefix) or prefix.starts_with(value.key()) {
      succeeds and result.holds(value)
    }
  }

  claim every value: Value {
    if prefix.starts_with(value.key()) {
      succeeds
        and result.lower is :inclusive(only)
        and only.value().key() == value.key()
        and result.upper == result.lower
    }
  }

  bounds_of(prefix, is_descending: false, max_missing_bits)
}

inline fn bounds_of(stored: [u8], is_descending: Bool, max_missing_bits: Size) -> Bounds
    fails BadKey {
  spec prefix = oriented(is_descending, stored)

  claim every value: Value {
    if values.is_related(prefix, value) { succeeds and result.holds(value) }
  }

  claim every value: Value {
    if prefix.starts_with(value.key()) { succeeds and result.is_just(value) }
  }

  proof values.failures_rule_out_values(prefix)
  var terms = Reader.open(stored, is_descending)
    else return Bounds { lower: :unbounded, upper: :unbounded }
  known = Expansion.read(edit terms)
  if not known.is_complete {
    return cut_key.around(known, terms.cut_term(), min(max_missing_bits, missing_bits_ceiling))
  }

  proof values.key_settles_the_value(prefix, terms.head)
  value = known.value()
  Bounds { lower: :inclusive(value), upper: :inclusive(value) }
}

// Returns the shortest bytes that are above `left`, the last entry of one page, and no greater than
// `right`, the first entry of the next. A search goes left if its key is less than the separator.
//
// The separator needn't be a key. It's a prefix of `right`, so its bounds contain that entry's
// value.
pub fn separator(left: [u8], right: [u8]) -> List<u8> fails OutOfOrder {
  claim never panics
  claim terminates
  claim succeeds == (left < right)
  claim if succeeds {
    left < result and result <= right and right.starts_with(result)
  }

  claim if succeeds {
    every other: [u8] {
      if left < other and other <= right { result.size <= other.size }
    }
  }

  // No search is sent to the wrong page.
  claim if succeeds {
    every key: [u8] {
      if key <= left { key < result }
    }
  }

  claim if succeeds {
    every key: [u8] {
      if right <= key { result <= key }
    }
  }

  if left >= right { fail OutOfOrder {} }
  common = left.common_prefix(right).size
  shortest = right[..common + 1]
  proof less_past(right, shortest, common + 1)
  prove every other: [u8] {
    if left < other and other <= right { other.size > common }
  } by {
    short_bytes_divide_nothing(left, right, common, other)
  }

  shortest
}

fn magnitude(n: Int) -> u64 { u64(i128(n).abs()) }

// The rules in NOTES.md, in their order there, stated only in terms of the calls that a user makes.
// A mistake in src/format.stet could leave each function's own claims true, but not these.
//
// Each `pub proof fn` is a law: its `claim` lines hold for all arguments that meet its `require`
// lines. Anything after the claims only guides the prover, so you can skip it.

import ./fractionkey {
  Bounds, Column, Fraction, Scan, bounds, decode, decode_ints, encode, encode_ints, key_size,
  separator,
}
import ./src/format
import ./src/spec/head as heads
import ./src/spec/order

part src/model_engine, src/proofs/laws

// --- Two helpers that the laws are written with.

// The key that a column writes for a value, or for null if the value is none.
fn key_in(column: Column, value: Fraction?) -> List<u8> {
  var key = List<u8>()
  if value is some(fraction) {
    column.append(edit key, fraction)
  } else {
    column.append_null(edit key)
  }

  key
}

// Whether an engine reads this entry when it runs the scan.
fn is_in(scan: Scan, entry: [u8]) -> Bool { scan.start <= entry and entry < scan.end }

// --- Rules 1 and 2: order, and one key.

// Comparing two keys as bytes gives the order of their values, and equal values have one key.
pub proof fn keys_sort_by_value(a: Fraction, b: Fraction) {
  claim (encode(a) < encode(b)) == (a.compare(b) < 0)
  claim (encode(a) == encode(b)) == (a.compare(b) == 0)

  // No key is a prefix of another, so it can have other bytes after it.
  claim if encode(b).starts_with(encode(a)) { a.compare(b) == 0 }

  (x, y) = (a.value(), b.value())
  if x.difference(y) < 0 {
    format.smaller_fractions_have_smaller_keys(
      x.numerator, x.denominator, y.numerator, y.denominator,
    )
  } else if x.difference(y) > 0 {
    format.smaller_fractions_have_smaller_keys(
      y.numerator, y.denominator, x.numerator, x.denominator,
    )
  } else {
    format.equal_fractions_have_equal_keys(x.numerator, x.denominator, y.numerator, y.denominator)
  }
}

// Whatever bytes follow the keys of two different values, the entries sort by value, and have the
// same separator as the keys alone.
pub proof fn bytes_after_keys_only_break_ties(
  left: Fraction,
  right: Fraction,
  left_entry: [u8],
  right_entry: [u8],
) {
  require left.compare(right) < 0
  require left_entry.starts_with(encode(left)), right_entry.starts_with(encode(right))

  claim left_entry < right_entry
  claim separator(left_entry, right_entry) == separator(encode(left), encode(right))

  keys_sort_by_value(left, right)

  // Neither key is a prefix of the other, so the entries first differ inside both.
  (low, high) = (encode(left), encode(right))
  common = low.common_prefix(high).size
  less_past(low, high, common)
  prove common < min(low.size, high.size) and low[common] < high[common]
  less_past(left_entry, right_entry, common)
  separator_ends_at_the_difference(low, high, common)
  separator_ends_at_the_difference(left_entry, right_entry, common)
}

// Ints have the same key as their Fraction, whatever their signs, so each rule holds for them too.
pub proof fn ints_have_the_same_key(numerator: Int, denominator: Int) {
  require denominator != 0

  claim encode_ints(numerator, denominator) == encode(Fraction.from_ints(numerator, denominator))
}

// The only bytes that are accepted for a value are those that the encoder writes.
pub proof fn other_spellings_are_rejected(bytes: [u8]) {
  claim if decode(bytes) returns value { encode(value) == bytes }
  claim if decode_ints(bytes) returns (n, d) { encode_ints(n, d) == bytes }
  claim if key_size(bytes) returns size { decode(bytes[..size]) succeeds }
}

// --- Rule 3: exact decoding.

// A key decodes to exactly its value, and no other way of writing that has a smaller denominator.
pub proof fn keys_decode_exactly(value: Fraction) {
  claim decode(encode(value)).compare(value) == 0
  claim decode(encode(value)).denominator.compare(value.denominator) <= 0
}

// So does the key of two Ints, when it's decoded as Ints.
pub proof fn ints_decode_exactly(numerator: Int, denominator: Int) {
  require denominator > 0

  spec parts = decode_ints(encode_ints(numerator, denominator))

  claim parts.0 * denominator == numerator * parts.1 and 0 < parts.1 <= denominator
}

// --- Rule 4: bounds.

// Wherever an entry is cut, in its key or after it, and whatever the limit is, its bounds contain
// the key's value.
pub proof fn bounds_contain_the_value(
  value: Fraction,
  entry: [u8],
  size: Size,
  max_missing_bits: Size,
) {
  require entry.starts_with(encode(value)), size <= entry.size

  claim bounds(entry[..size], max_missing_bits).contains(value)
}

// An entry whose key is whole has just that value at both ends of its bounds, whatever the limit
// is.
pub proof fn whole_keys_give_one_value(value: Fraction, entry: [u8], max_missing_bits: Size) {
  require entry.starts_with(encode(value))

  spec interval = bounds(entry, max_missing_bits)

  claim interval.lower is :inclusive(only) and only.compare(value) == 0
  claim interval.upper == interval.lower

  if interval.lower is :inclusive(only) { keys_sort_by_value(only, value) }
}

// The separator of any two entries in order, tied or not, has bounds that contain the value on the
// right. The bytes on the left can be anything.
pub proof fn separators_have_bounds(
  right: Fraction,
  left_entry: [u8],
  right_entry: [u8],
  max_missing_bits: Size,
) {
  require left_entry < right_entry, right_entry.starts_with(encode(right))

  claim bounds(separator(left_entry, right_entry), max_missing_bits).contains(right)
}

// --- Rule 5: separators. `separator` itself claims this of any bytes, and so of columns too.

// A search for a value at or below one page's last goes left, and one for a value at or above the
// next page's first goes right.
pub proof fn searches_find_their_page(left: Fraction, right: Fraction, sought: Fraction) {
  require left.compare(right) < 0

  spec divider = separator(encode(left), encode(right))

  claim if sought.compare(left) <= 0 { encode(sought) < divider }
  claim if sought.compare(right) >= 0 { encode(sought) >= divider }

  keys_sort_by_value(left, right)
  keys_sort_by_value(sought, left)
  keys_sort_by_value(right, sought)
}

// --- Rule 6, on damaged bytes, has no law here. Each reader claims that it never panics, and
// README.md says how its memory is tested.

// --- Rule 7: columns.

// Whatever follows their keys, entries with the same leading bytes are in the column's order, and
// equal values have one key.
pub proof fn columns_sort_by_value(
  column: Column,
  leading: [u8],
  a: Fraction,
  b: Fraction,
  a_entry: [u8],
  b_entry: [u8],
) {
  require a_entry.starts_with(leading + key_in(column, a))
  require b_entry.starts_with(leading + key_in(column, b))

  claim (key_in(column, a) == key_in(column, b)) == (a.compare(b) == 0)
  claim if a.compare(b) != 0 {
    (a_entry < b_entry) == ((a.compare(b) < 0) == (column.direction == :ascending))
  }

  (a_key, b_key) = (key_in(column, a), key_in(column, b))
  keys_sort_by_value(a, b)
  keys_sort_by_value(b, a)
  if a.compare(b) != 0 {
    (low, high) = if a.compare(b) < 0 { (a, b) } else { (b, a) }
    order.inverting_reverses_order(encode(low), encode(high))
    order.keys_order_entries(leading, a_key, b_key, a_entry, b_entry)
    order.keys_order_entries(leading, b_key, a_key, b_entry, a_entry)
  }
}

// Nulls are before all the values with the same leading bytes, or after them all.
pub proof fn nulls_sort_at_one_end(
  column: Column,
  leading: [u8],
  value: Fraction,
  null_entry: [u8],
  value_entry: [u8],
) {
  require null_entry.starts_with(leading + key_in(column, none))
  require value_entry.starts_with(leading + key_in(column, value))

  claim if column.nulls == :first { null_entry < value_entry } else { value_entry < null_entry }

  outer_bytes_are_free(value)
}

// Each value and null reads back exactly, with its key's size, whatever follows the key.
pub proof fn columns_read_back(column: Column, value: Fraction?, entry: [u8]) {
  require entry.starts_with(key_in(column, value))

  spec found = column.read(entry).0

  claim column.read(entry).1 == key_in(column, value).size
  claim (found is none) == (value is none)
  claim if found is some(a) and value is some(b) {
    a.compare(b) == 0 and a.denominator.compare(b.denominator) <= 0
  }
}

// The only bytes that a column reads as a value or as null are those that it writes for that.
pub proof fn columns_reject_other_spellings(column: Column, bytes: [u8]) {
  claim if column.read(bytes) returns (value, size) { bytes[..size] == key_in(column, value) }
  claim if column.read_ints(bytes) returns (parts, size) {
    bytes[..size]
      == key_in(column, if parts is some((n, d)) { Fraction.from_ints(n, d) } else { none })
  }
}

// Wherever an entry is cut, and whatever the limit is, the column's bounds contain what it holds.
pub proof fn column_bounds_contain_the_value(
  column: Column,
  value: Fraction?,
  entry: [u8],
  size: Size,
  max_missing_bits: Size,
) {
  require entry.starts_with(key_in(column, value)), size <= entry.size

  claim column.bounds(entry[..size], max_missing_bits).contains(value)
}

// What a separator has of a column, which may be nothing, has bounds that contain what's on the
// right.
pub proof fn column_separators_have_bounds(
  column: Column,
  leading: [u8],
  right: Fraction?,
  left_entry: [u8],
  right_entry: [u8],
  max_missing_bits: Size,
) {
  require left_entry < right_entry, right_entry.starts_with(leading + key_in(column, right))

  spec divider = separator(left_entry, right_entry)
  spec rest = divider[min(leading.size, divider.size)..]

  claim column.bounds(rest, max_missing_bits).contains(right)
}

// --- Rule 8: scans.

// Of the entries that have its leading bytes, a scan finds just those that it asked for.
pub proof fn scans_find_what_was_asked(
  column: Column,
  leading: [u8],
  interval: Bounds,
  value: Fraction?,
  entry: [u8],
) {
  require entry.starts_with(leading + key_in(column, value))

  spec (scan, nulls) = (column.scan(leading, interval), column.scan_nulls(leading))

  claim is_in(scan, entry) == (value is some(fraction) and interval.contains(fraction))
  claim is_in(nulls, entry) == (value is none)

  // The column's first byte tells null from any value, so neither scan finds the other's entries.
  if value is some(fraction) {
    outer_bytes_are_free(fraction)
    prove not nulls.finds(entry)
  } else {
    prove entry[leading.size..].starts_with(column.null_key())
    prove not scan.finds(entry)
  }
}

// No scan finds an entry that doesn't start with its leading bytes, or hands an engine a range
// that's the wrong way round.
pub proof fn scans_stay_in_their_place(
  column: Column,
  leading: [u8],
  interval: Bounds,
  entry: [u8],
) {
  require not entry.starts_with(leading)

  spec (scan, nulls) = (column.scan(leading, interval), column.scan_nulls(leading))

  claim scan.start <= scan.end and nulls.start <= nulls.end
  claim not is_in(scan, entry) and not is_in(nulls, entry)
}

// --- Rule 9: leading bytes.

// The caller has to make this true of any two leading bytes.
spec fn neither_is_a_proper_prefix(a: [u8], b: [u8]) -> Bool {
  a == b or not (a.starts_with(b) or b.starts_with(a))
}

// No scan shows one shop another's rows, whatever comes after their leading bytes.
pub proof fn scans_find_only_their_own_rows(
  column: Column,
  leading: [u8],
  interval: Bounds,
  row_leading: [u8],
  entry: [u8],
) {
  require entry.starts_with(row_leading), neither_is_a_proper_prefix(leading, row_leading)

  claim if is_in(column.scan(leading, interval), entry) { row_leading == leading }
  claim if is_in(column.scan_nulls(leading), entry) { row_leading == leading }
}

// Each of the three ways that README.md gives prevents prefixes, for any names.
pub proof fn fixed_sizes_prevent_prefixes(a: [u8], b: [u8]) {
  require a.size == b.size

  claim neither_is_a_proper_prefix(a, b)
}

// The sizes may be written in any way that prevents prefixes, and tells different sizes apart.
pub proof fn sizes_first_prevent_prefixes(a_size: [u8], a: [u8], b_size: [u8], b: [u8]) {
  require neither_is_a_proper_prefix(a_size, b_size), a_size != b_size or a.size == b.size

  claim neither_is_a_proper_prefix(a_size + a, b_size + b)
}

pub proof fn end_markers_prevent_prefixes(a: [u8], b: [u8], marker: u8) {
  require not a.has(marker), not b.has(marker)

  claim neither_is_a_proper_prefix(a + [marker], b + [marker])
}

// --- Rule 10: resuming.

// Whatever position a client sends, it gets nothing from outside its query. And the only entry of
// the query that it can reach in neither direction is the position itself.
pub proof fn positions_only_divide_a_scan(query: Scan, position: [u8], entry: [u8]) {
  spec (is_after, is_before) =
    (is_in(query.after(position), entry), is_in(query.before(position), entry))

  claim (is_after or is_before) == (is_in(query, entry) and entry != position)
  claim not (is_after and is_before)
}

// Batches of any sizes, each resumed from the last entry read, give the query's entries once and in
// order, from either end, until the sizes or the entries run out. The engine may resume the query's
// own scan, or the one that it resumed last time. It's the model in src/model_engine.stet, and
// `is_index` means that the entries are in order, and all differ.
pub proof fn batches_give_each_entry_once(
  index: [List<u8>],
  query: Scan,
  sizes: [Size],
  keeps_the_scan: Bool,
) {
  require is_index(index)

  spec all = index.filter(entry => is_in(query, entry))
  spec count = min(sizes.sum(), all.size)

  claim read_forwards(index, query, sizes, keeps_the_scan) == all[..count]
  claim read_backwards(index, query, sizes, keeps_the_scan) == all[all.size - count..]
}

// --- What README.md says of a key's bytes.

// The first bytes below 0x08 and above 0xf7 are free for nulls and for the ends of a range.
pub proof fn outer_bytes_are_free(value: Fraction) {
  claim encode(value).size > 0 and 0x08 <= encode(value)[0] <= 0xf7

  heads.outer_bytes_are_free(value.value().numerator, value.value().denominator)
}

// An ascending key is the one that `encode` makes, and a descending one has every bit inverted.
pub proof fn columns_have_their_bytes(column: Column, value: Fraction) {
  spec (key, plain) = (key_in(column, value), encode(value))

  claim key.size == plain.size
  claim every i in 0..key.size {
    key[i] == if column.direction == :ascending { plain[i] } else { ~plain[i] }
  }

  claim key_in(column, none) == if column.nulls == :first { [0x01] } else { [0xfe] }
}

part of fractionkey

proof fn outer_bytes_start_no_value(column: Column, value: Value) {
  claim column.key(value).size > 0 and 0x08 <= column.key(value)[0] <= 0xf7

  heads.outer_bytes_are_free(value.numerator, value.denominator)
}

// Bytes fit a column's key exactly when their ascending form fits the value's own key.
proof fn keys_have_ascending_forms(column: Column, bytes: [u8]) {
  spec ascending = oriented(column.direction == :descending, bytes)

  claim every value: Value {
    bytes.starts_with(column.key(value)) == ascending.starts_with(value.key())
      and column.key(value).starts_with(bytes) == value.key().starts_with(ascending)
  }

  claim every value: Value {
    value.key().size > 0 and 0x08 <= column.key(value)[0] <= 0xf7
  } by {
    outer_bytes_start_no_value(column, value)
  }
}

// Whether one value comes before another in the column.
spec fn Column.puts_before(self, a: Value, b: Value) -> Bool {
  if @direction == :descending { a.difference(b) > 0 } else { a.difference(b) < 0 }
}

proof fn keys_follow_the_column(column: Column, a: Value, b: Value) {
  claim if column.puts_before(a, b) { order.is_apart_below(column.key(a), column.key(b)) }
  claim if a.difference(b) == 0 { column.key(a) == column.key(b) }

  if a.difference(b) == 0 {
    format.equal_fractions_have_equal_keys(a.numerator, a.denominator, b.numerator, b.denominator)
  } else if column.puts_before(a, b) {
    (low, high) = if column.direction == :descending { (b, a) } else { (a, b) }
    format.smaller_fractions_have_smaller_keys(
      low.numerator, low.denominator, high.numerator, high.denominator,
    )

    order.inverting_reverses_order(low.key(), high.key())
  }
}

// Where a value's entry sorts, beside the entries of another value.
proof fn entries_follow_the_column(column: Column, value: Value, entry: [u8], other: Value) {
  require entry.starts_with(column.key(value))

  claim entry.less(column.key(other)) == column.puts_before(value, other)
  claim entry.starts_with(column.key(other)) == (value.difference(other) == 0)

  (own, key) = (column.key(value), column.key(other))
  keys_follow_the_column(column, value, other)
  keys_follow_the_column(column, other, value)
  if column.puts_before(other, value) { order.endings_keep_order(key, own, key, entry) }
}

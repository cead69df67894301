part of fractionkey

proof fn outer_bytes_start_no_value(column: Column, value: Value) {
  claim column.key(value).size > 0 and 0x08 <= column.key(value)[0] <= 0xf7

  heads.outer_bytes_are_free(value.numerator, value.denominator)
}

// Bytes fit a column's key exactly when their ascending form fits the value's own key.
proof fn keys_have_ascending_forms(column: Column, bytes: [u8]) {
  spec ascending = oriented(column.direction == :descending, bytes)

  claim every value: Value {
    bytes.starts_with(column.key(value)) == ascending.starts_with(value.key())
      and column.key(value).starts_with(bytes) == value.key().starts_with(ascending)
  } by {
    strings.orienting_keeps_prefixes(column.direction == :descending, bytes, value.key())
  }

  claim every value: Value {
    value.key().size > 0 and 0x08 <= column.key(value)[0] <= 0xf7
  } by {
    outer_bytes_start_no_value(column, value)
  }
}

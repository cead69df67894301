// Why a scan finds just the entries that it should.

part of fractionkey

// The bytes of a scan's start or end that come after the leading ones.
spec fn Column.edge_of(self, bound: Bound, is_end: Bool) -> [u8] {
  match bound {
    :unbounded => if is_end { [0xf8] } else { [0x08] }
    :inclusive(limit) => if is_end { order.past(@key(limit.value())) } else { @key(limit.value()) }
    :exclusive(limit) => if is_end { @key(limit.value()) } else { order.past(@key(limit.value())) }
  }
}

spec fn Column.start_of(self, interval: Bounds) -> [u8] {
  @edge_of(if @direction == :descending { interval.upper } else { interval.lower }, is_end: false)
}

spec fn Column.end_of(self, interval: Bounds) -> [u8] {
  @edge_of(if @direction == :descending { interval.lower } else { interval.upper }, is_end: true)
}

// Whether the bytes from the column on are between an interval's edges.
spec fn Column.encloses(self, interval: Bounds, rest: [u8]) -> Bool {
  not rest.less(@start_of(interval)) and rest.less(@end_of(interval))
}

proof fn edges_divide_values(column: Column, bound: Bound, is_end: Bool, value: Value, rest: [u8]) {
  require rest.starts_with(column.key(value))

  claim (rest.less(column.edge_of(bound, is_end)) == is_end)
    == bound.allows(value, is_upper: is_end != (column.direction == :descending))

  outer_bytes_start_no_value(column, value)
  if bound is :inclusive(limit) | :exclusive(limit) {
    entries_follow_the_column(column, value, rest, limit.value())
    order.past_divides_entries(column.key(limit.value()), rest)
  }
}

proof fn edges_enclose_the_interval(column: Column, interval: Bounds, value: Value, rest: [u8]) {
  require rest.starts_with(column.key(value))

  claim column.encloses(interval, rest) == interval.holds(value)

  is_descending = column.direction == :descending
  edges_divide_values(column, interval.lower, is_descending, value, rest)
  edges_divide_values(column, interval.upper, not is_descending, value, rest)
}

proof fn nulls_are_outside_edges(column: Column, bound: Bound, is_end: Bool, rest: [u8]) {
  require rest.starts_with(column.null_key())

  claim rest.less(column.edge_of(bound, is_end)) == (column.nulls == :first)

  if bound is :inclusive(limit) | :exclusive(limit) {
    outer_bytes_start_no_value(column, limit.value())
    less_past(rest, column.key(limit.value()), 0)
    order.past_divides_entries(column.key(limit.value()), rest)
  }
}

// A value that the interval holds, if it holds any.
spec fn middle_of(interval: Bounds) -> Value {
  low = interval.lower.limit_or(interval.upper.limit_or(Value { numerator: 0, denominator: 1 }))
  high = interval.upper.limit_or(low)

  // The mediant of two values is between them. With one limit it's that, so it steps inward.
  step = Int(interval.upper is :unbounded) - Int(interval.lower is :unbounded)
  Value {
    numerator: low.numerator + high.numerator + step,
    denominator: low.denominator + high.denominator,
  }
}

// There's a fraction between any two others, so edges that are in order have one between them.
proof fn edges_in_order_enclose_a_value(column: Column, interval: Bounds) {
  require column.start_of(interval).less(column.end_of(interval))

  claim interval.holds(middle_of(interval))

  if interval.lower is :inclusive(low) | :exclusive(low)
      and interval.upper is :inclusive(high) | :exclusive(high) {
    (first, last) = if column.direction == :descending {
      (high.value(), low.value())
    } else {
      (low.value(), high.value())
    }

    (first_key, last_key) = (column.key(first), column.key(last))
    outer_bytes_start_no_value(column, first)
    keys_follow_the_column(column, first, last)
    entries_follow_the_column(column, first, first_key, last)
    order.past_divides_entries(first_key, first_key)
    order.past_divides_entries(last_key, first_key)
    prove not column.puts_before(last, first)
    prove if first.difference(last) == 0 {
      interval.lower is :inclusive(_) and interval.upper is :inclusive(_)
    }
  }
}

// A scan whose ends both have the leading bytes finds only entries that have them too.
proof fn leading_bytes_confine_a_scan(
  scan: Scan,
  leading: [u8],
  start: [u8],
  end: [u8],
  entry: [u8],
) {
  require scan.start == leading + start, scan.end == leading + end

  claim scan.finds(entry)
    == (entry.starts_with(leading)
      and not entry[leading.size..].less(start)
      and entry[leading.size..].less(end))

  if entry.starts_with(leading) {
    prove entry == leading + entry[leading.size..]
  } else {
    // The entry is on the same side of both ends, so it isn't between them.
    order.other_leading_bytes_decide(leading, start, entry)
    order.other_leading_bytes_decide(leading, end, entry)
  }
}

proof fn scan_is_exact(column: Column, leading: [u8], interval: Bounds, scan: Scan) {
  spec (start, edge) = (column.start_of(interval), column.end_of(interval))
  spec end = if start.less(edge) { edge } else { start }

  require scan.start == leading + start, scan.end == leading + end

  claim scan.start <= scan.end
  claim (scan.start != scan.end) == any value: Value { interval.holds(value) }
  claim every entry: [u8] {
    if scan.finds(entry) {
      entry.starts_with(leading) and not entry[leading.size..].starts_with(column.null_key())
    }
  } by {
    leading_bytes_confine_a_scan(scan, leading, start, end, entry)
    if entry[leading.size..].starts_with(column.null_key()) {
      is_descending = column.direction == :descending
      nulls_are_outside_edges(column, interval.lower, is_descending, entry[leading.size..])
      nulls_are_outside_edges(column, interval.upper, not is_descending, entry[leading.size..])
    }
  }

  claim every entry: [u8], value: Value {
    if entry.starts_with(leading + column.key(value)) { scan.finds(entry) == interval.holds(value) }
  } by {
    leading_bytes_confine_a_scan(scan, leading, start, end, entry)
    edges_enclose_the_interval(column, interval, value, entry[leading.size..])
  }

  if start.less(edge) { edges_in_order_enclose_a_value(column, interval) }
  prove every value: Value {
    if interval.holds(value) { start.less(edge) }
  } by {
    edges_enclose_the_interval(column, interval, value, column.key(value))
  }
}

proof fn scan_has_one_byte(leading: [u8], byte: u8, scan: Scan) {
  require byte < 0xff, scan.start == leading + [byte], scan.end == leading + [byte + 1]

  claim scan.start < scan.end
  claim every entry: [u8] { scan.finds(entry) == entry.starts_with(leading + [byte]) } by {
    leading_bytes_confine_a_scan(scan, leading, [byte], [byte + 1], entry)
  }
}

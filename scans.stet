// Turns a query on a column into the range of bytes that an engine has to read.

part of fractionkey

// The engine reads every entry that's at least `start` and less than `end`. No call here returns
// one whose start is above its end. A caller can build one that way, and it finds nothing.
pub data Scan { start: List<u8>, end: List<u8> }

// Without this, other packages couldn't print one, since it holds lists.
Scan is Shown {
  fn text(self) -> Text {
    "Scan \{ start: {@start.map(byte => Int(byte))}, end: {@end.map(byte => Int(byte))} }"
  }
}

pub spec fn Scan.finds(self, entry: [u8]) -> Bool { not entry.less(@start) and entry.less(@end) }

// Returns the scan that finds those of this one's entries that are above `position` in byte order.
// That's usually the last entry that was read, but it can be any bytes. If it's at or past the end,
// the start equals the end.
pub fn Scan.after(self, position: [u8]) -> Scan {
  claim never panics
  claim terminates
  claim result.start <= result.end and result.end == @end
  claim if position >= @end { result.start == result.end }
  claim every entry: [u8] {
    result.finds(entry) == (@finds(entry) and position.less(entry))
  }

  // A client can send any position, so it may only narrow the scan. The least bytes above it are
  // those with a zero on the end.
  start = if position < @start { copy @start } else { position + [0] }
  proof order.zero_comes_next(position)
  Scan { start: if start < @end { start } else { copy @end }, end: copy @end }
}

// Like `after`, but for the entries below `position`, for an engine that reads backwards. If it's
// at or below the start, the end equals the start.
pub fn Scan.before(self, position: [u8]) -> Scan {
  claim never panics
  claim terminates
  claim result.start <= result.end and result.start == @start
  claim if position <= @start { result.start == result.end }
  claim every entry: [u8] {
    result.finds(entry) == (@finds(entry) and entry.less(position))
  }

  end = if position < @end { position } else { @end }
  Scan { start: copy @start, end: copy (if @start < end { end } else { @start }) }
}

// Returns the scan that finds the entries that start with `leading`, and then have a value in
// `interval` in this column. It never finds a null. The interval is in true values, whatever the
// column's direction, and if it holds none then the start equals the end.
//
// Of the leading bytes that rows and scans use, none may be a proper prefix of another. Otherwise a
// scan of shop "ab" can find the rows of shop "abc". So give them a fixed size, put the size first,
// or end each name with a marker byte that no name contains.
pub fn Column.scan(self, leading: [u8], interval: Bounds) -> Scan {
  claim never panics except ["deep recursion"]
  claim terminates
  claim result.start <= result.end
  claim (result.start != result.end) == any value: Value { interval.holds(value) }
  claim every entry: [u8] {
    if result.finds(entry) {
      entry.starts_with(leading) and not entry[leading.size..].starts_with(@null_key())
    }
  }

  claim every entry: [u8], value: Value {
    if entry.starts_with(leading + @key(value)) { result.finds(entry) == interval.holds(value) }
  }

  first = if @is_descending() { interval.upper } else { interval.lower }
  last = if @is_descending() { interval.lower } else { interval.upper }
  start = @edge(first, is_end: false)
  end = @edge(last, is_end: true)
  scan = Scan { start: leading + start, end: leading + if start < end { end } else { start } }
  proof scan_is_exact(self, leading, interval, scan)
  scan
}

// Returns the scan that finds the entries that start with `leading`, and then have null in this
// column.
//
// Of the leading bytes that rows and scans use, none may be a proper prefix of another. Otherwise a
// scan of shop "ab" can find the rows of shop "ab\x01". So give them a fixed size, put the size
// first, or end each name with a marker byte that no name contains.
pub fn Column.scan_nulls(self, leading: [u8]) -> Scan {
  claim never panics
  claim terminates
  claim result.start < result.end
  claim every entry: [u8] {
    result.finds(entry) == entry.starts_with(leading + @null_key())
  }

  scan = Scan { start: leading + [@null_byte()], end: leading + [@null_byte() + 1] }
  proof scan_has_one_byte(leading, @null_byte(), scan)
  scan
}

// Returns the bytes that divide the entries inside a bound from those outside it.
fn Column.edge(self, bound: Bound, is_end: Bool) -> List<u8> {
  claim result == @edge_of(bound, is_end)

  match bound {
    // Every value's key starts with a byte from 0x08 to 0xf7, and neither null does.
    :unbounded => [if is_end { 0xf8 } else { 0x08 }]
    :inclusive(limit) | :exclusive(limit) => {
      var key = List<u8>()
      @append(edit key, limit)
      proof outer_bytes_start_no_value(self, limit.value())

      // A bare key is below all its other entries, so it only serves as the edge before them.
      if (bound is :inclusive(_)) == is_end { past_entries(key) } else { key }
    }
  }
}

// Returns the least bytes that are above all those that start with `key`. For c1ff, that's c2.
fn past_entries(take key: List<u8>) -> List<u8> {
  require key.size > 0, key[0] < 0xff

  claim result == order.past(old key)

  while key[key.size - 1] == 0xff {
    decreases key.size

    _ = key.pop()
  }

  key[key.size - 1] += 1
  key
}

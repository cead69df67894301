// The order of entries, given only the bytes that they start with. None of this is compiled.

import ./bits { oriented }

// Whether `a` is less than `b`, and they differ before either ends.
pub spec fn is_apart_below(a: [u8], b: [u8]) -> Bool { a.less(b) and not b.starts_with(a) }

// The least bytes that are above all those that start with `key`, unless that's all 0xff.
pub spec fn past(key: [u8]) -> [u8] {
  last = key.last() else return []
  front = key[..key.size - 1]
  if last == 0xff { past(front) } else { front + [last + 1] }
}

// How many bytes two strings have in common at their start.
spec fn common_size(a: [u8], b: [u8]) -> Int {
  opaque

  claim 0 <= result <= min(a.size, b.size) and a[..result] == b[..result]
  claim if result < min(a.size, b.size) { a[result] != b[result] }

  if a.size == 0 or b.size == 0 or a[0] != b[0] { 0 } else { 1 + common_size(a[1..], b[1..]) }
}

pub proof fn prefixes_come_first(prefix: [u8], bytes: [u8]) {
  require bytes.starts_with(prefix)

  claim not bytes.less(prefix)

  less_past(bytes, prefix, prefix.size)
}

pub proof fn first_byte_decides(bytes: [u8], byte: u8) {
  claim bytes.less([byte]) == (bytes.size == 0 or bytes[0] < byte)

  byte_after_front([], byte, bytes)
}

pub proof fn endings_keep_order(a: [u8], b: [u8], longer_a: [u8], longer_b: [u8]) {
  require is_apart_below(a, b), longer_a.starts_with(a), longer_b.starts_with(b)

  claim is_apart_below(longer_a, longer_b)

  common = common_size(a, b)
  less_past(a, b, common)
  prove common < min(a.size, b.size) and a[common] < b[common]
  less_past(longer_a, longer_b, common)
}

pub proof fn inverting_reverses_order(a: [u8], b: [u8]) {
  require is_apart_below(a, b)

  claim is_apart_below(oriented(true, b), oriented(true, a))

  common = common_size(a, b)
  less_past(a, b, common)
  prove common < min(a.size, b.size) and a[common] < b[common]
  less_past(oriented(true, b), oriented(true, a), common)
}

pub proof fn past_divides_entries(key: [u8], entry: [u8]) {
  require key.size > 0, key[0] < 0xff

  claim entry.less(past(key)) == (entry.less(key) or entry.starts_with(key))
  decreases key.size

  front = key[..key.size - 1]
  if key[front.size] == 0xff { past_divides_entries(front, entry) }
  byte_after_front(front, key[front.size], entry)
  if key[front.size] < 0xff { byte_after_front(front, key[front.size] + 1, entry) }
  if entry.starts_with(front) { prefixes_come_first(front, entry) }
}

proof fn byte_after_front(front: [u8], byte: u8, entry: [u8]) {
  claim entry.less(front + [byte])
    == (entry.less(front)
      or (entry.starts_with(front) and (entry.size == front.size or entry[front.size] < byte)))

  common = common_size(entry, front)
  less_past(entry, front, common)
  less_past(entry, front + [byte], common)
  if common == front.size and entry.size > common and entry[common] == byte {
    less_past(entry, front + [byte], common + 1)
  }
}

// Leading bytes that two strings share leave their order to the rest.
pub proof fn leading_bytes_keep_order(leading: [u8], a: [u8], b: [u8]) {
  claim (leading + a).less(leading + b) == a.less(b)

  less_past(leading + a, leading + b, leading.size)
}

pub proof fn keys_order_entries(leading: [u8], a: [u8], b: [u8], a_entry: [u8], b_entry: [u8]) {
  require a_entry.starts_with(leading + a), b_entry.starts_with(leading + b)

  claim if is_apart_below(a, b) { a_entry.less(b_entry) }

  if is_apart_below(a, b) {
    leading_bytes_keep_order(leading, a, b)
    endings_keep_order(leading + a, leading + b, a_entry, b_entry)
  }
}

// An entry with other leading bytes is on the same side of all those that have these.
pub proof fn other_leading_bytes_decide(leading: [u8], rest: [u8], entry: [u8]) {
  require not entry.starts_with(leading)

  claim entry.less(leading + rest) == entry.less(leading)

  common = common_size(entry, leading)
  less_past(entry, leading, common)
  less_past(entry, leading + rest, common)
}

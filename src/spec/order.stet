// The order of entries, given only the bytes that they start with. None of this is compiled.

import ./bits { oriented }

// Whether `a` is less than `b`, and they differ before either ends.
pub spec fn is_apart_below(a: [u8], b: [u8]) -> Bool { a.less(b) and not b.starts_with(a) }

// The least bytes that are above all those that start with `key`, unless that's all 0xff.
pub spec fn past(key: [u8]) -> [u8] {
  last = key.last() else return []
  front = key[..key.size - 1]
  if last == 0xff { past(front) } else { front + [last + 1] }
}

pub proof fn endings_keep_order(a: [u8], b: [u8], longer_a: [u8], longer_b: [u8]) {
  require is_apart_below(a, b), longer_a.starts_with(a), longer_b.starts_with(b)

  claim is_apart_below(longer_a, longer_b)
}

pub proof fn inverting_reverses_order(a: [u8], b: [u8]) {
  require is_apart_below(a, b)

  claim is_apart_below(oriented(true, b), oriented(true, a))
}

pub proof fn past_divides_entries(key: [u8], entry: [u8]) {
  require key.size > 0, key[0] < 0xff

  claim entry.less(past(key)) == (entry.less(key) or entry.starts_with(key))
  decreases key.size

  front = key[..key.size - 1]
  if key[front.size] == 0xff { past_divides_entries(front, entry) }
  byte_after_front(front, key[front.size], entry)
  if key[front.size] < 0xff { byte_after_front(front, key[front.size] + 1, entry) }
}

proof fn byte_after_front(front: [u8], byte: u8, entry: [u8]) {
  claim entry.less(front + [byte])
    == (entry.less(front)
      or (entry.starts_with(front) and (entry.size == front.size or entry[front.size] < byte)))
}

pub proof fn zero_comes_next(bytes: [u8]) {
  claim every entry: [u8] { entry.less(bytes + [0]) == not bytes.less(entry) }
}

pub proof fn keys_order_entries(leading: [u8], a: [u8], b: [u8], a_entry: [u8], b_entry: [u8]) {
  require a_entry.starts_with(leading + a), b_entry.starts_with(leading + b)

  claim if is_apart_below(a, b) { a_entry.less(b_entry) }

  if is_apart_below(a, b) {
    endings_keep_order(leading + a, leading + b, a_entry, b_entry)
  }
}

// An entry with other leading bytes is on the same side of all those that have these.
pub proof fn other_leading_bytes_decide(leading: [u8], rest: [u8], entry: [u8]) {
  require not entry.starts_with(leading)

  claim entry.less(leading + rest) == entry.less(leading)
}

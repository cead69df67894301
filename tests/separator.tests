import fractionkey { Fraction, OutOfOrder, bounds, encode, encode_ints, separator }
import random
import ./samples

test "a separator stops at the first byte that differs" {
  expect separator([1, 2, 3], [1, 7, 9]) == [1, 7]
  expect separator([1], [1, 0, 0]) == [1, 0]
  expect separator([], [5, 5]) == [5]
}

test "equal or reversed keys have no separator" {
  expect separator(encode_ints(1, 2), encode_ints(2, 4)) fails OutOfOrder {}
  expect separator(encode_ints(1, 2), encode_ints(1, 3)) fails OutOfOrder {}
}

test "a separator's bounds contain the right value, and not the left" (seed: Int) {
  var rng = random.new(seed)
  stem = samples.terms(edit rng, 20)
  is_negative = rng.chance(0.5)
  var values =
    List.filled_by(8, _ => samples.value_of(is_negative, stem + samples.terms(edit rng, 9)))
  values.sort_with((a, b) => a.compare(b) < 0)
  values.dedup()
  for i in 1..values.size {
    interval = bounds(separator(encode(values[i - 1]), encode(values[i])))
    expect interval.contains(values[i]) and not interval.contains(values[i - 1])
  }
}

test "rows with the same value are divided by the bytes after their keys" {
  key = encode_ints(22, 7)
  divider = separator(key + [0, 4, 9], encode_ints(44, 14) + [0, 6, 9])
  expect key == [0xe0, 0x9e] and divider == key + [0, 6]

  // A search for the value alone goes to the page that has its first row.
  expect key < divider

  expect "{bounds(divider)}" == "[22/7, 22/7]"
}

test "the bounds of two entries' separator contain the right value, tied or not" (seed: Int) {
  var rng = random.new(seed)
  values = List.filled_by(4, _ => samples.fraction(edit rng, 9))
  var entries = Map<List<u8>, Fraction>()
  for value in values {
    for size in 0..4 { entries[encode(value) + rng.bytes(size)] = value }
  }

  for left, left_value in entries {
    for right, right_value in entries {
      if left >= right { continue }
      interval = bounds(separator(left, right))
      expect interval.contains(right_value)
      expect interval.contains(left_value) == (left_value == right_value)
    }
  }
}

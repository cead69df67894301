import fractionkey { BadKey, OutOfOrder, bounds, encode, encode_ints, key_size, separator }
import random
import ./samples

test "a separator stops at the first byte that differs" {
  expect separator([1, 2, 3], [1, 7, 9]) == [1, 7]
  expect separator([1], [1, 0, 0]) == [1, 0]
  expect separator([], [5, 5]) == [5]
}

test "equal or reversed keys have no separator" {
  expect separator(encode_ints(1, 2), encode_ints(2, 4)) fails OutOfOrder {}
  expect separator(encode_ints(1, 2), encode_ints(1, 3)) fails OutOfOrder {}
}

test "a separator's bounds contain the right value, and not the left" (seed: Int) {
  var rng = random.new(seed)
  stem = samples.terms(edit rng, 20)
  is_negative = rng.chance(0.5)
  var values =
    List.filled_by(8, _ => samples.value_of(is_negative, stem + samples.terms(edit rng, 9)))
  values.sort_with((a, b) => a.compare(b) < 0)
  values.dedup()
  for i in 1..values.size {
    interval = bounds(separator(encode(values[i - 1]), encode(values[i])))
    expect interval.contains(values[i]) and not interval.contains(values[i - 1])
  }
}

test "rows with the same value are divided by their other columns" {
  key = encode_ints(22, 7)
  divider = separator(key + [0, 4, 9], encode_ints(44, 14) + [0, 6, 9])
  expect divider == key + [0, 6]

  // A search for the value alone goes to the page that has its first row.
  expect key < divider

  expect bounds(divider) fails BadKey.trailing_bytes
  expect "{bounds(divider[..key_size(divider)])}" == "[22/7, 22/7]"
}

import fractionkey { Column, Fraction, ZeroDenominator, encode, encode_ints }
import random
import ./helpers { all_columns, hex, key_in, oriented }
import ./plain
import ./samples

test "a column is ascending by default, with nulls first" {
  expect Column {} == Column { direction: :ascending, nulls: :first }
}

test "a descending column's keys are in byte order, worked by hand" {
  column = Column { direction: :descending, nulls: each(:first, :last) }
  parts = [(22, 7), (355, 113), (1, 2), (1, 3), (0, 1), (-41, 12)]
  keys = parts.map(((n, d)) => key_in(column, Fraction.from_ints(n, d)))
  expect keys == ["1f61", "1f62ffff", "607f", "687f", "7f", "e1c7ff"].map(digits => hex(digits))
  expect keys.is_sorted()

  (n, d) = each((44, 14), (-22, -7))
  var out = List<u8>()
  column.append_ints(edit out, n, d)
  expect out == hex("1f61")
  expect key_in(column, Fraction.from_ints(n, d)) == hex("1f61")
}

test "zero over a negative number has no minus sign" {
  zero = Fraction.from_ints(0, -5)
  expect "{zero}" == "0/5"
  expect encode(zero) == hex("80") and encode_ints(0, -5) == hex("80")

  column = Column { direction: :descending }
  var out = List<u8>()
  column.append_ints(edit out, 0, -5)
  expect out == hex("7f") and key_in(column, zero) == hex("7f")
  expect column.read(out) == (Fraction.from_ints(0, 1), 1)
  expect column.read_ints(out) == ((0, 1), 1)
}

test "null is the same byte in either direction" {
  direction = each(fractionkey.Direction.all)
  expect key_in(Column { direction, nulls: :first }, none) == hex("01")
  expect key_in(Column { direction, nulls: :last }, none) == hex("fe")
}

test "a column adds the plain encoder's key, inverted if it descends" (
  seed: Int,
  leading: List<u8>,
) {
  column = each(all_columns())
  var rng = random.new(seed)
  value = samples.fraction(edit rng, 40)
  ascending = plain.key(value.numerator, value.denominator.to_integer())
  var out = copy leading
  column.append(edit out, value)
  column.append_null(edit out)
  expect out == leading + oriented(column, ascending) + key_in(column, none)
}

test "Ints have the same key in a column as their Fraction" (n: Int, d: Int, leading: List<u8>) {
  column = each(all_columns())
  var out = copy leading
  if d == 0 { return }
  column.append_ints(edit out, n, d)
  expect out == leading + key_in(column, Fraction.from_ints(n, d))
}

test "a denominator of zero adds nothing to a column" {
  column = each(all_columns())
  var out = hex("07ff")
  expect column.append_ints(edit out, each(0, 1, -1), 0) fails ZeroDenominator {}
  expect out == hex("07ff")
}

test "byte order is the column's order" (seed: Int) {
  column = each(all_columns())
  var rng = random.new(seed)
  (a, b) = (samples.fraction(edit rng, 3), samples.fraction(edit rng, 3))
  comes_first = if column.direction == :ascending { a.compare(b) < 0 } else { a.compare(b) > 0 }
  expect (key_in(column, a) < key_in(column, b)) == comes_first
  expect (key_in(column, none) < key_in(column, a)) == (column.nulls == :first)
}

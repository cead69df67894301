// How values and failures print.

import fractionkey {
  BadKey, Column, Fraction, OutOfOrder, TooLarge, ZeroDenominator, bounds, decode, encode_ints,
}
import ./helpers { all_columns, hex, oriented }

test "each failure has a message of its own" {
  var messages = Set.of(BadKey.all.map(reason => "{reason}"))
  messages.extend(["{TooLarge {}}", "{OutOfOrder {}}", "{ZeroDenominator {}}"])
  expect messages.size == 9
  expect messages.has("the key is incomplete")
}

test "decode says what's wrong with a key" {
  (digits, message) = each(
    ("e0", "the key is incomplete"),
    ("c000", "there are more bytes after the key"),
    ("ff", "the key ends before its first term"),
    ("7c", "the key gives zero a minus sign"),
    ("be", "the key's last term is 1, which belongs in the term before it"),
    ("e09f", "the key's last byte isn't padded with zeros"),
  )

  printed = "{decode(hex(digits))}" catch reason { "{reason}" }
  expect printed == message
}

test "a fraction prints as it was written, with the sign in front" {
  expect "{Fraction.from_ints(2, -4)} {Fraction.from_ints(-3, -1)}" == "-2/4 3"
}

test "bounds print as an interval" {
  expect "{bounds(encode_ints(-355, 113)[..2])}" == "(-22/7, -355/113]"
}

test "a column's interval prints just as a key's does" {
  column = each(all_columns())
  (digits, text) = each(("e0", "[3, 13/4]"), ("9f800001", "[1/2, 1/2]"), ("f7", "[1023, inf)"))
  expect "{column.bounds(oriented(column, hex(digits)))}" == text
  expect "{bounds(hex(digits))}" == text
}

test "a column's other bounds print in words" {
  column = each(all_columns())
  expect "{column.bounds(hex(if column.nulls == :first { "01" } else { "fe0004" }))}" == "null"
  expect "{column.bounds([])}" == "any value or null"
}

test "one end of an interval and a scan print by their parts" {
  interval = bounds(hex("e09d"))
  expect "{interval.lower} {interval.upper}" == "inclusive(355/113) exclusive(22/7)"
  expect "{bounds([]).lower}" == "unbounded"
  expect "{Column {}.scan_nulls([7])}" == "Scan \{ start: [7, 1], end: [7, 2] }"
}

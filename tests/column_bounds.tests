import big { Nat }
import fractionkey { BadKey, Column, Fraction, bounds, encode, separator }
import random
import ./helpers { all_columns, bit_flips, hex, key_in, oriented }
import ./samples

test "a descending entry's bounds narrow until its key ends, worked by hand" {
  column = Column { direction: :descending, nulls: each(:first, :last) }
  entry = hex("1f62ffff0006")
  shown = List.filled_by(entry.size, i => {
    :values(interval) = column.bounds(entry[..i + 1]) else panic("these bytes start a value")
    "{interval}"
  })

  expect shown[..3] == ["[3, 13/4]", "[355/113, 22/7)", "[355/113, 1442/459]"]
  for interval in shown[3..] { expect interval == "[355/113, 355/113]" }
}

test "the bounds of a column's null are null alone" {
  direction = each(fractionkey.Direction.all)
  expect Column { direction, nulls: :last }.bounds(hex("fe0006")) == :null
  expect Column { direction, nulls: :first }.bounds(hex("01")) == :null
  expect Column { direction, nulls: :last }.bounds(hex("01")) fails BadKey.no_terms
  expect Column { direction, nulls: :first }.bounds(hex("fe0006")) fails BadKey.no_terms
}

test "the bounds of no bytes are any value or null" {
  expect each(all_columns()).bounds([]) == :any_value_or_null
}

test "a column's bounds contain only what they say" {
  (half, two) = (Fraction.from_ints(1, 2), Fraction.from_ints(2, 1))
  found = ["", "01", "9f80"].map(digits => {
    within = Column {}.bounds(hex(digits))
    [within.contains(none), within.contains(half), within.contains(two)]
  })

  expect found == [[true, true, true], [true, false, false], [false, true, false]]
}

// A column's form of some bytes has to have the bounds of the ascending form, or the same fault.
fn expect_same_as_ascending(column: Column, ascending: [u8], limit: Size) {
  bytes = oriented(column, ascending)
  if bytes.starts_with(key_in(column, none)) { return }
  interval = bounds(ascending, limit) catch reason {
    found = column.bounds(bytes, limit) catch same {
      expect same == reason
      return
    }

    panic("damaged bytes have the bounds {found}")
  }

  expect column.bounds(bytes, limit) == :values(interval)
}

test "any one or two bytes have the bounds of their ascending form" {
  column = each(all_columns())
  for n in 0..1 << 8 { expect_same_as_ascending(column, [u8(n)], 4096) }
  for n in 0..1 << 16 { expect_same_as_ascending(column, u16(n).be_bytes(), 4096) }
}

test "a cut or damaged entry has the bounds of its ascending form" (seed: Int, limit: u8) {
  column = each(all_columns())
  var rng = random.new(seed)
  entry = encode(samples.fraction(edit rng, 8)) + rng.bytes(3)
  for size in 1..=entry.size { expect_same_as_ascending(column, entry[..size], limit) }
  for damaged in bit_flips(entry) { expect_same_as_ascending(column, damaged, limit) }
}

test "a column has the same default limit on missing bits" {
  column = each(all_columns())
  key = encode(samples.value_of(each(false, true), [Nat.from_u64(1).shl(each(4100..4108))]))
  for size in 1..8 {
    expect column.bounds(oriented(column, key[..size])) == :values(bounds(key[..size]))
  }
}

test "a header that promises an enormous term has the same ceiling in a column" {
  ascending = each(concat([[0xf7], List.filled(20, u8(0xff))]), hex("080000000000000000000000"))
  expect_same_as_ascending(each(all_columns()), ascending, 1 << 56)
}

test "a separator's bounds contain what's on its right, null or not" (seed: Int) {
  column = each(all_columns())
  var rng = random.new(seed)
  var values: List<Fraction?> = [none]
  for _ in 0..6 { values.push(samples.fraction(edit rng, 3)) }
  var rows = (values + values).map(value => (key_in(column, value) + rng.bytes(8), value))
  rows.sort_by(row => row.0[..])
  for i in 1..rows.size {
    expect column.bounds(separator(rows[i - 1].0, rows[i].0)).contains(rows[i].1)
  }
}

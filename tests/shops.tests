// Indexes whose leading bytes are a shop's name, in each of the forms that README.md advises.

import fractionkey { Bounds, Column, Fraction, Scan }
import ./engine { Index }
import ./helpers { all_columns, hex, key_in, short_strings }

const all_values = Bounds { lower: :unbounded, upper: :unbounded }

type Form = fixed_size | size_first | end_marker

// Returns a name's leading bytes, or none if the caller has to refuse it.
fn Form.leading(self, name: [u8]) -> List<u8>? {
  match self {
    :fixed_size => if name.size == 2 { copy name } else { none }
    :size_first => concat([[try u8.of(name.size)], name])
    :end_marker => if name.has(0x00) { none } else { name + [0x00] }
  }
}

// These are "ab" and "ab\0c", with the end marker ff and then with their sizes first. The last test
// here shows what happens if the marker is 00.
test "a name that holds 00 keeps its rows out of another shop's scan, if 00 isn't the marker" {
  column = each(all_columns())
  leadings = each(["6162ff", "61620063ff"], ["026162", "0461620063"]).map(hex)
  (half, null) = (key_in(column, Fraction.from_ints(1, 2)), key_in(column, none))
  index = Index(leadings.flat_map(leading => [leading + half + [0, 2], leading + null + [0, 3]]))
  for leading in leadings {
    expect index.found(column.scan(leading, all_values)) == [leading + half + [0, 2]]
    expect index.found(column.scan_nulls(leading)) == [leading + null + [0, 3]]
  }
}

test "names with an end marker have their own values and nulls, worked by hand" {
  index = Index(["616200010003", "6162009f800001", "61626300010004", "616263009f800002"].map(hex))
  expect index.found(Column {}.scan(hex("616200"), all_values)) == [hex("6162009f800001")]
  expect index.found(Column {}.scan_nulls(hex("616200"))) == [hex("616200010003")]
}

test "names with their size first have their own rows, worked by hand" {
  index = Index(["0261629f800001", "036162639f800002", "04616200639f800003"].map(hex))
  for i, leading in ["026162", "03616263", "0461620063"] {
    expect index.found(Column {}.scan(hex(leading), all_values)) == [index.entries[i]]
  }
}

test "a column's key can be in the leading bytes of the next column" {
  index = Index(["079f801f610001", "079f807f0002", "079f80fe0003", "07c01f610004"].map(hex))
  second = Column { direction: :descending, nulls: :last }
  positive = Bounds { lower: :exclusive(Fraction.from_ints(0, 1)), upper: :unbounded }
  expect index.found(second.scan(hex("079f80"), positive)) == [index.entries[0]]
  expect index.found(second.scan_nulls(hex("079f80"))) == [index.entries[2]]
}

test "in each form, every short name's scans find just its own rows" {
  (column, form) = (each(all_columns()), each(Form.all))

  // These bytes could be taken for an end marker, a size, a null or the start of a key.
  names = short_strings(hex("0001029ffeff"), 3)
  leadings = names.filter_map(name => form.leading(name))
  (half, null) = (key_in(column, Fraction.from_ints(1, 2)), key_in(column, none))
  index = Index(leadings.flat_map(leading => [leading + half, leading + null]))
  expect leadings.size >= 36
  for leading in leadings {
    expect index.found(column.scan(leading, all_values)) == [leading + half]
    expect index.found(column.scan_nulls(leading)) == [leading + null]
  }
}

test "breaking the rule shows one shop another's rows, as the warnings say" {
  (scan, other_row) = each(
    (Column {}.scan("ab", all_values), "6162639f800002"),
    (Column {}.scan(hex("616200"), all_values), "61620063009f800002"),
    (Column {}.scan_nulls("ab"), "6162019f800002"),
  )

  expect Index([hex(other_row)]).found(scan) == [hex(other_row)]
}

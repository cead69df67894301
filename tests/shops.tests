// Indexes whose leading bytes are a shop's name, in each of the forms that README.md advises.

import fractionkey { Bounds, Column, Scan }
import ./columns { hex }

const all_values = Bounds { lower: :unbounded, upper: :unbounded }

fn with_end_marker(name: [u8]) -> List<u8> { name + [0x00] }

fn found(index: [List<u8>], scan: Scan) -> List<List<u8>> {
  index.filter(entry => scan.start <= entry and entry < scan.end)
}

test "a name that holds the end marker doesn't put its rows in another shop's scan" {
  index = ["6162", "61620063"].map(name => with_end_marker(hex(name)) + hex("9f800002"))
  expect found(index, Column {}.scan(hex("616200"), all_values)) == [hex("6162009f800002")]
}

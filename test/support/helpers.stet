// Helpers that the scripts in test/ share. A script can't import a .tests file.

import fractionkey { Column }

// A built program leaves the values out of a panic's message, so the rule is printed first.
pub fn check(is_true: Bool, rule: Str) {
  if not is_true {
    Console.print("broken: {rule}")
    panic("a rule was broken")
  }
}

// Returns the key of 22/7, with 64 MB after it.
pub fn long_entry(column: Column) -> List<u8> {
  var entry = List<u8>()
  column.append_ints(edit entry, 22, 7)
  entry.grow_by(64_000_000, 0xff)
  entry
}

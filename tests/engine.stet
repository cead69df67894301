// Does what a storage engine would, for both the tests and the scripts.

import fractionkey { Scan }

pub type Index { pub readonly entries: List<List<u8>> }

// The entries may be in any order.
pub fn Index.new(take entries: List<List<u8>>) -> Index {
  entries.sort()
  Index { entries }
}

// Returns the entries that a scan finds, in byte order.
pub fn Index.found(self, scan: Scan) -> [List<u8>] {
  if scan.start > scan.end { panic("a scan's start is above its end") }
  first = @entries.partition_point(entry => entry < scan.start)
  end = @entries.partition_point(entry => entry < scan.end)
  @entries[first..end]
}

// A model of a storage engine that reads a scan in batches, for rule 10 in proved.stet. Users don't
// call it.

part of proved

// The entries are in order, and no two are the same.
spec fn is_index(entries: [List<u8>]) -> Bool {
  every i in 0..entries.size {
    every j in 0..i { entries[j].less(entries[i]) }
  }
}

spec fn found_in(index: [List<u8>], scan: Scan) -> [List<u8>] {
  index.filter(entry => scan.finds(entry))
}

fn run_scan(index: [List<u8>], scan: Scan) -> List<List<u8>> {
  claim result == found_in(index, scan)

  index.filter(entry => is_in(scan, entry))
}

// Reads a batch of each size, and resumes from the last entry read. It resumes the scan that it
// resumed last time if `keeps_the_scan`, and otherwise the query's own.
pub fn read_forwards(
  index: [List<u8>],
  query: Scan,
  sizes: [Size],
  keeps_the_scan: Bool,
) -> List<List<u8>> {
  proved require is_index(index)

  spec all = found_in(index, query)

  claim result == all[..min(sizes.sum(), all.size)]

  var scan = query, seen = List<List<u8>>()
  for size in sizes {
    invariant found_in(index, scan) == all[seen.size..]

    left = run_scan(index, scan)
    batch = left.first_items(size)
    position = batch.last() else continue
    seen.extend(batch)
    from = if keeps_the_scan { scan } else { query }
    rest = from.after(position)
    proof {
      found_entries_are_in_order(index, from)
      at = if keeps_the_scan { batch.size - 1 } else { seen.size - 1 }
      narrowing_keeps_a_run(index, from, rest, at + 1, found_in(index, from).size)
    }

    scan = rest
  }

  seen
}

// The same from the far end. Each batch is put before those that were read earlier.
pub fn read_backwards(
  index: [List<u8>],
  query: Scan,
  sizes: [Size],
  keeps_the_scan: Bool,
) -> List<List<u8>> {
  proved require is_index(index)

  spec all = found_in(index, query)

  claim result == all[max(all.size - sizes.sum(), 0)..]

  var scan = query, seen = List<List<u8>>()
  for size in sizes {
    invariant found_in(index, scan) == all[..all.size - seen.size]

    left = run_scan(index, scan)
    batch = left.last_items(size)
    position = batch.first() else continue
    seen = batch + seen
    from = if keeps_the_scan { scan } else { query }
    rest = from.before(position)
    proof {
      found_entries_are_in_order(index, from)
      narrowing_keeps_a_run(index, from, rest, 0, left.size - batch.size)
    }

    scan = rest
  }

  seen
}

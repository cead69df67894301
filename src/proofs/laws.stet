// The lemmas that proved.stet and its model engine use.

part of proved

proof fn separator_ends_at_the_difference(left: [u8], right: [u8], common: Size) {
  require common < min(left.size, right.size), left[..common] == right[..common]
  require left[common] < right[common]

  claim separator(left, right) == right[..common + 1]
}

proof fn found_entries_are_in_order(index: [List<u8>], scan: Scan) {
  require is_index(index)

  claim is_index(found_in(index, scan))
  decreases index.size

  if index.size > 0 { found_entries_are_in_order(index[..index.size - 1], scan) }
}

proof fn narrowing_keeps_a_run(index: [List<u8>], wide: Scan, narrow: Scan, first: Int, end: Int) {
  spec all = found_in(index, wide)

  require 0 <= first <= end <= all.size
  require every entry: [u8] {
    if narrow.finds(entry) { wide.finds(entry) }
  }

  require every i in 0..all.size { narrow.finds(all[i]) == (first <= i < end) }

  claim found_in(index, narrow) == all[first..end]

  decreases index.size

  if index.size > 0 {
    front = index[..index.size - 1]
    size = found_in(front, wide).size
    narrowing_keeps_a_run(front, wide, narrow, min(first, size), min(end, size))
  }
}

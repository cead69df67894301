// Works out which values a truncated key could have come from.

import big { Nat }
import ./format { Value }
import ./fraction { Fraction }
import ./interval { Bound, Bounds }
import ./reader { CutTerm }
import ./recurrence { Expansion, is_written_as }
import ./spec/head { Head }
import ./spec/terms as series { Ratio, difference, prepended, ratio }
import ./spec/values
import ./tail { Tail }

part proofs/cut_key

// A value moves in just one direction as its tail grows, so the smallest and largest tails that the
// cut allows give its bounds.
pub fn around(known: Expansion, cut: CutTerm, max_missing_bits: Size) -> Bounds {
  proved require cut.follows(known.head)

  claim every value: Value {
    if cut.admits(known.head, value) { result.holds(value) }
  }

  near = with_smallest_tail(known, cut, max_missing_bits)
  far = with_largest_tail(known, cut, max_missing_bits)
  if cut.is_inverted {
    Bounds { lower: far, upper: near }
  } else {
    Bounds { lower: near, upper: far }
  }
}

// The smallest tail is the smallest term with nothing after it, though a key may not end that way.
fn with_smallest_tail(known: Expansion, cut: CutTerm, max_missing_bits: Size) -> Bound {
  proved require cut.follows(known.head)

  claim every value: Value {
    if cut.admits(known.head, value) { result.allows(value, is_upper: cut.is_inverted) }
  }

  missing = min(cut.fewest_missing, max_missing_bits)
  term = cut.leading.shl(missing)
  spec smallest = term.value()
  can_end = term.limbs != [1] or cut.can_end_with_one
  limit = known.followed_by(whole_tail(term))
  prove every value: Value {
    if cut.admits(known.head, value) {
      gap = value.difference(limit.value())
      (if cut.is_inverted { gap <= 0 } else { gap >= 0 }) and (can_end or gap != 0)
    }
  } by {
    tail_is_at_least(known.head, cut, value, missing, smallest)
    tails_order_values(known.head, value, limit, ratio(smallest, 1))
  }

  if can_end { :inclusive(limit) } else { :exclusive(limit) }
}

// A tail is less than its first term plus 1. Without a limit on that term, the value can come as
// close as it likes to that of the known terms alone.
fn with_largest_tail(known: Expansion, cut: CutTerm, max_missing_bits: Size) -> Bound {
  proved require cut.follows(known.head)

  claim every value: Value {
    if cut.admits(known.head, value) { result.allows(value, is_upper: not cut.is_inverted) }
  }

  if cut.most_missing is some(missing) and missing <= max_missing_bits {
    beyond = cut.leading.add(Nat.from_u64(1)).shl(missing)
    spec largest = beyond.value()
    limit = known.followed_by(whole_tail(beyond))
    prove every value: Value {
      if cut.admits(known.head, value) {
        gap = value.difference(limit.value())
        if cut.is_inverted { gap > 0 } else { gap < 0 }
      }
    } by {
      tail_is_less(known.head, cut, value, largest)
      tails_order_values(known.head, value, limit, ratio(largest, 1))
    }

    return :exclusive(limit)
  }

  if cut.is_first { return :unbounded }
  limit = known.value()
  prove every value: Value {
    if cut.admits(known.head, value) {
      gap = value.difference(limit.value())
      (if cut.is_inverted { gap >= 0 } else { gap <= 0 }) and (cut.can_be_end or gap != 0)
    }
  } by {
    tails_order_values(known.head, value, limit, ratio(1, 0))
  }

  if cut.can_be_end { :inclusive(limit) } else { :exclusive(limit) }
}

fn whole_tail(take term: Nat) -> Tail {
  proved require term.value() >= 1

  claim result.value() == ratio(term.value(), 1)

  one = Nat.from_u64(1)
  Tail(term, one)
}

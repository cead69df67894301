// Works out which values a truncated key could have come from.

import big { Nat }
import ./format { Value }
import ./fraction { Fraction }
import ./reader { CutTerm }
import ./recurrence { Expansion, is_written_as }
import ./spec/head { Head }
import ./spec/terms as series { Ratio, difference, prepended, ratio }
import ./spec/values
import ./tail { Tail }

part proofs/interval

pub type Bound = unbounded | inclusive(Fraction) | exclusive(Fraction)
pub data Bounds { lower: Bound, upper: Bound }

// Without this, other packages couldn't print one, since a Fraction holds lists.
pub Bound is Shown {
  fn text(self) -> Text {
    match self {
      :unbounded => "unbounded"
      :inclusive(limit) => "inclusive({limit})"
      :exclusive(limit) => "exclusive({limit})"
    }
  }
}

// Prints an interval, such as "(3, 22/7]".
pub Bounds is Shown {
  fn text(self) -> Text {
    opening: Text = match @lower {
      :unbounded => "(-inf"
      :inclusive(limit) => "[{limit}"
      :exclusive(limit) => "({limit}"
    }

    match @upper {
      :unbounded => "{opening}, inf)"
      :inclusive(limit) => "{opening}, {limit}]"
      :exclusive(limit) => "{opening}, {limit})"
    }
  }
}

// Whether a value is on the inner side of a bound, which is the upper one if `is_upper`.
pub spec fn Bound.allows(self, value: Value, is_upper: Bool) -> Bool {
  inward = if is_upper { -1 } else { 1 }
  match self {
    :unbounded => true
    :inclusive(limit) => inward * value.difference(limit.value()) >= 0
    :exclusive(limit) => inward * value.difference(limit.value()) > 0
  }
}

pub spec fn Bound.limit_or(self, otherwise: Value) -> Value {
  if self is :inclusive(limit) | :exclusive(limit) { limit.value() } else { otherwise }
}

pub spec fn Bounds.holds(self, value: Value) -> Bool {
  @lower.allows(value, is_upper: false) and @upper.allows(value, is_upper: true)
}

// Whether both ends are this value.
pub spec fn Bounds.is_just(self, value: Value) -> Bool {
  @lower is :inclusive(only) and only.value().key() == value.key() and @upper == @lower
}

pub fn Bounds.contains(self, value: Fraction) -> Bool {
  claim result == @holds(value.value())

  is_high_enough = match @lower {
    :unbounded => true
    :inclusive(limit) => value.compare(limit) >= 0
    :exclusive(limit) => value.compare(limit) > 0
  }

  if not is_high_enough { return false }
  match @upper {
    :unbounded => true
    :inclusive(limit) => value.compare(limit) <= 0
    :exclusive(limit) => value.compare(limit) < 0
  }
}

// A value moves in just one direction as its tail grows, so the smallest and largest tails that the
// cut allows give its bounds.
pub fn around(known: Expansion, cut: CutTerm, max_missing_bits: Size) -> Bounds {
  proved require cut.follows(known.head)

  claim every value: Value {
    if cut.admits(known.head, value) { result.holds(value) }
  }

  near = with_smallest_tail(known, cut, max_missing_bits)
  far = with_largest_tail(known, cut, max_missing_bits)
  if cut.is_inverted {
    Bounds { lower: far, upper: near }
  } else {
    Bounds { lower: near, upper: far }
  }
}

// The smallest tail is the smallest term with nothing after it, though a key may not end that way.
fn with_smallest_tail(known: Expansion, cut: CutTerm, max_missing_bits: Size) -> Bound {
  proved require cut.follows(known.head)

  claim every value: Value {
    if cut.admits(known.head, value) { result.allows(value, is_upper: cut.is_inverted) }
  }

  missing = min(cut.fewest_missing, max_missing_bits)
  term = cut.leading.shl(missing)
  spec smallest = term.value()
  can_end = term.limbs != [1] or cut.can_end_with_one
  limit = known.followed_by(whole_tail(term))
  prove every value: Value {
    if cut.admits(known.head, value) {
      gap = value.difference(limit.value())
      (if cut.is_inverted { gap <= 0 } else { gap >= 0 }) and (can_end or gap != 0)
    }
  } by {
    tail_is_at_least(known.head, cut, value, missing, smallest)
    tails_order_values(known.head, value, limit, ratio(smallest, 1))
  }

  if can_end { :inclusive(limit) } else { :exclusive(limit) }
}

// A tail is less than its first term plus 1. Without a limit on that term, the value can come as
// close as it likes to that of the known terms alone.
fn with_largest_tail(known: Expansion, cut: CutTerm, max_missing_bits: Size) -> Bound {
  proved require cut.follows(known.head)

  claim every value: Value {
    if cut.admits(known.head, value) { result.allows(value, is_upper: not cut.is_inverted) }
  }

  if cut.most_missing is some(missing) and missing <= max_missing_bits {
    beyond = cut.leading.add(Nat.from_u64(1)).shl(missing)
    spec largest = beyond.value()
    limit = known.followed_by(whole_tail(beyond))
    prove every value: Value {
      if cut.admits(known.head, value) {
        gap = value.difference(limit.value())
        if cut.is_inverted { gap > 0 } else { gap < 0 }
      }
    } by {
      tail_is_less(known.head, cut, value, largest)
      tails_order_values(known.head, value, limit, ratio(largest, 1))
    }

    return :exclusive(limit)
  }

  if cut.is_first { return :unbounded }
  limit = known.value()
  prove every value: Value {
    if cut.admits(known.head, value) {
      gap = value.difference(limit.value())
      (if cut.is_inverted { gap >= 0 } else { gap <= 0 }) and (cut.can_be_end or gap != 0)
    }
  } by {
    tails_order_values(known.head, value, limit, ratio(1, 0))
  }

  if cut.can_be_end { :inclusive(limit) } else { :exclusive(limit) }
}

fn whole_tail(take term: Nat) -> Tail {
  proved require term.value() >= 1

  claim result.value() == ratio(term.value(), 1)

  one = Nat.from_u64(1)
  Tail(term, one)
}

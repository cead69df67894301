// Works out which values a truncated key could have come from.

import big { Nat }
import ./fraction { Fraction }
import ./reader { CutTerm }
import ./recurrence { Expansion }
import ./tail { Tail }

pub type Bound = unbounded | inclusive(Fraction) | exclusive(Fraction)
pub data Bounds { lower: Bound, upper: Bound }

// Prints an interval, such as "(3, 22/7]".
pub Bounds is Shown {
  fn text(self) -> Text {
    opening: Text = match @lower {
      :unbounded => "(-inf"
      :inclusive(limit) => "[{limit}"
      :exclusive(limit) => "({limit}"
    }

    match @upper {
      :unbounded => "{opening}, inf)"
      :inclusive(limit) => "{opening}, {limit}]"
      :exclusive(limit) => "{opening}, {limit})"
    }
  }
}

pub fn Bounds.contains(self, value: Fraction) -> Bool {
  is_high_enough = match @lower {
    :unbounded => true
    :inclusive(limit) => value.compare(limit) >= 0
    :exclusive(limit) => value.compare(limit) > 0
  }

  if not is_high_enough { return false }
  match @upper {
    :unbounded => true
    :inclusive(limit) => value.compare(limit) <= 0
    :exclusive(limit) => value.compare(limit) < 0
  }
}

// A value moves in just one direction as its tail grows, so the smallest and largest tails that the
// cut allows give its bounds.
pub fn around(known: Expansion, cut: CutTerm, max_missing_bits: Size) -> Bounds {
  near = with_smallest_tail(known, cut, max_missing_bits)
  far = with_largest_tail(known, cut, max_missing_bits)
  if cut.is_inverted {
    Bounds { lower: far, upper: near }
  } else {
    Bounds { lower: near, upper: far }
  }
}

// The smallest tail is the smallest term with nothing after it, though a key may not end that way.
fn with_smallest_tail(known: Expansion, cut: CutTerm, max_missing_bits: Size) -> Bound {
  term = cut.leading.shl(min(cut.fewest_missing, max_missing_bits))
  can_end = term.limbs != [1] or cut.can_end_with_one
  limit = known.followed_by(whole_tail(term))
  if can_end { :inclusive(limit) } else { :exclusive(limit) }
}

// A tail is less than its first term plus 1. Without a limit on that term, the value can come as
// close as it likes to that of the known terms alone.
fn with_largest_tail(known: Expansion, cut: CutTerm, max_missing_bits: Size) -> Bound {
  if cut.most_missing is some(missing) and missing <= max_missing_bits {
    beyond = cut.leading.add(Nat.from_u64(1)).shl(missing)
    return :exclusive(known.followed_by(whole_tail(beyond)))
  }

  if cut.is_first { return :unbounded }
  if cut.can_be_end { :inclusive(known.value()) } else { :exclusive(known.value()) }
}

fn whole_tail(take term: Nat) -> Tail { Tail(term, Nat.from_u64(1)) }

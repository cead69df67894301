import big { Nat }
import ./batch { Batch }

// The value of a continued fraction from some term on, as above / below, which is at least 1. Both
// are limbs, with the lowest first, and are changed in place. If `below` is 0, there are no terms.
pub type Tail { pub readonly above: List<u64>, pub readonly below: List<u64> }
  where above.size == below.size, above.size > 0

pub fn Tail.new(take above: Nat, take below: Nat) -> Tail {
  require 0 < above.limbs.size, below.limbs.size <= above.limbs.size

  var padded = take below.limbs
  padded.grow_to(above.limbs.size, 0)
  Tail { above: above.limbs, below: padded }
}

pub fn Tail.empty() -> Tail { Tail { above: [1], below: [0] } }

// Returns `above` and `below`.
pub fn Tail.into_parts(take self) -> (Nat, Nat) {
  Tail { above, below } = take self
  (into_nat(above), into_nat(below))
}

pub fn Tail.prepend_batch(edit self, batch: Batch) {
  (above_top, below_top) = batch.prepend_to(edit @above, edit @below)
  if above_top > 0 {
    @above.push(above_top)
    @below.push(below_top)
  }
}

// The tail has to start with the batch's terms.
pub fn Tail.remove_batch(edit self, batch: Batch) {
  batch.remove_from(edit @above, edit @below)

  // A batch takes less than a limb off a number.
  top = @above.size - 1
  if top > 0 and @above[top] == 0 {
    @above.truncate(top)
    @below.truncate(top)
  }
}

pub fn Tail.with_first_term(take self, term: Nat) -> Tail {
  (above, below) = @into_parts()
  Tail(term.mul(above).add(below), above)
}

fn into_nat(take limbs: List<u64>) -> Nat {
  while limbs.last() == 0 { _ = limbs.pop() }
  Nat { limbs }
}

import big { Nat, limbs_value, place_value }
import ./batch { Batch, value_of }
import ./spec/terms as series { Ratio, prepended, ratio, removed }

part proofs/tail

// The value of a continued fraction from some term on, as above / below, which is at least 1. Both
// are limbs, with the lowest first, and are changed in place. If `below` is 0, there are no terms.
pub type Tail { pub readonly above: List<u64>, pub readonly below: List<u64> }
  where above.size == below.size, above.size > 0
  claim @above[@above.size - 1] != 0 and limbs_value(@below) <= limbs_value(@above)

pub spec fn Tail.value(self) -> Ratio { value_of(@above, @below) }

pub fn Tail.new(take above: Nat, take below: Nat) -> Tail {
  require 0 < above.limbs.size, below.limbs.size <= above.limbs.size

  proved require below.value() <= above.value()

  claim result.value() == ratio(above.value(), below.value())

  spec limbs = below.limbs
  var padded = take below.limbs
  padded.grow_to(above.limbs.size, 0)
  proof zeros_add_nothing(padded, limbs.size)
  Tail { above: above.limbs, below: padded }
}

pub fn Tail.empty() -> Tail {
  claim result.value() == ratio(1, 0)

  Tail { above: [1], below: [0] }
}

// Returns `above` and `below`.
pub fn Tail.into_parts(take self) -> (Nat, Nat) {
  claim ratio(result.0.value(), result.1.value()) == @value()

  Tail { above, below } = take self
  (into_nat(above), into_nat(below))
}

pub fn Tail.prepend_batch(edit self, batch: Batch) {
  claim @value() == prepended(batch.terms, (old self).value())

  proof {
    series.prepending_grows(batch.terms, @value())
    size_bounds_value(@above)
  }

  (above_top, below_top) = batch.prepend_to(edit @above, edit @below)
  proof {
    size_bounds_value(@above)
    size_bounds_value(@above + [above_top])
    size_bounds_value(@below + [below_top])
    big.value_after_push(@above, above_top)
    big.value_after_push(@below, below_top)
  }

  if above_top > 0 {
    @above.push(above_top)
    @below.push(below_top)
  }
}

pub fn Tail.remove_batch(edit self, batch: Batch) {
  spec rest = removed(batch.terms, (old self).value())

  // The tail has to start with the batch's terms.
  proved require rest.is_proper()

  claim @value() == rest

  proof {
    size_bounds_value(@above)
    batch_takes_less_than_a_limb(batch, @value())
  }

  batch.remove_from(edit @above, edit @below)

  // A batch takes less than a limb off a number.
  top = @above.size - 1
  proof {
    size_bounds_value(@above)
    size_bounds_value(@below)
  }

  if top > 0 and @above[top] == 0 {
    proof {
      zeros_add_nothing(@above, top)
      size_bounds_value(@above[..top])
    }

    @above.truncate(top)
    @below.truncate(top)
  }
}

pub fn Tail.with_first_term(take self, term: Nat) -> Tail {
  proved require term.value() >= 1

  claim result.value() == prepended([term.value()], @value())

  proof size_bounds_value(@above)
  (above, below) = @into_parts()
  longer = term.mul(above).add(below)
  proof larger_is_no_shorter(longer, above)
  Tail(longer, above)
}

fn into_nat(take limbs: List<u64>) -> Nat {
  claim result.value() == limbs_value(limbs)

  while limbs.last() == 0 {
    proof zeros_add_nothing(limbs, limbs.size - 1)
    _ = limbs.pop()
  }

  Nat { limbs }
}

// Combines a run of terms in one matrix of words, so that long numbers only have to be updated once
// for the whole run, which has about 36 terms in a random fraction.

import big { limbs_value }
import ./spec/terms as series {
  Ratio, are_positive, convergent, prepended, previous, ratio, removed,
}

part proofs/batch

// With this limit, two products of a coefficient and a limb fit in an i128, along with a carry.
pub type Coefficient = u64 where it < 1 << 62

// The run's terms, followed by those of a / b, make (p * a + last_p * b) / (q * a + last_q * b).
// So p / q is the value of the run alone, and last_p / last_q is its value without its final term.
pub type Batch {
  pub readonly p: Coefficient,
  pub readonly q: Coefficient,
  pub readonly last_p: Coefficient,
  pub readonly last_q: Coefficient,
  pub readonly terms: ProofOnly<List<Int>>,
}
  claim are_positive(@terms)
  claim convergent(@terms) == ratio(@p, @q) and previous(@terms) == ratio(@last_p, @last_q)

pub spec fn value_of(above: [u64], below: [u64]) -> Ratio {
  ratio(limbs_value(above), limbs_value(below))
}

pub inline fn Batch.empty() -> Batch {
  claim result.terms == []

  Batch { p: 1, q: 0, last_p: 0, last_q: 1, terms: proof_only([]) }
}

pub inline fn Batch.is_empty(self) -> Bool {
  claim result == (@terms.size == 0)

  proof series.prepending_grows(@terms, ratio(1, 0))
  @q == 0
}

// Returns the run with one more term, or none if there's no room for it.
pub inline fn Batch.extended(self, term: u64) -> Batch? {
  proved require term >= 1

  spec longer = convergent(@terms + [term])

  claim if result is some(batch) { batch.terms == @terms + [term] }
  claim if longer.above < 1 << 62 { result is not none }

  proof {
    series.next_convergent(@terms, term)
    series.prepending_grows(@terms, ratio(1, 0))
    series.prepending_grows(@terms + [term], ratio(1, 0))
  }

  small = try Coefficient.of(term)
  p = try Coefficient.of(i128(@p) * small + @last_p)
  q = try Coefficient.of(i128(@q) * small + @last_q)
  Batch { p, q, last_p: @p, last_q: @q, terms: proof_only(@terms + [small]) }
}

// Puts the run's terms in front of those of a / b, and returns the new top limb of each number.
pub fn Batch.prepend_to(self, edit a: [u64], edit b: [u64]) -> (u64, u64) {
  require a.size == b.size

  claim value_of(a + [result.0], b + [result.1]) == prepended(@terms, value_of(old a, old b))

  var a_carry = u64(0), b_carry = u64(0)
  for i in 0..a.size {
    invariant is_combination(a[..i], a_carry, @p, (old a)[..i], @last_p, (old b)[..i])
    invariant is_combination(b[..i], b_carry, @q, (old a)[..i], @last_q, (old b)[..i])

    a_sum = i128(@p) * a[i] + i128(@last_p) * b[i] + a_carry
    b_sum = i128(@q) * a[i] + i128(@last_q) * b[i] + b_carry
    proof {
      combining_a_limb(a[..i], a_carry, @p, old a, @last_p, old b, a_sum)
      combining_a_limb(b[..i], b_carry, @q, old a, @last_q, old b, b_sum)
    }

    a[i] = u64.wrap(a_sum)
    b[i] = u64.wrap(b_sum)
    a_carry = u64(a_sum >> 64)
    b_carry = u64(b_sum >> 64)
  }

  proof {
    prove a[..a.size] == a
      and b[..a.size] == b
      and (old a)[..a.size] == old a
      and (old b)[..a.size] == old b
    unfold is_combination(a, a_carry, @p, old a, @last_p, old b)
    unfold is_combination(b, b_carry, @q, old a, @last_q, old b)
    big.value_after_push(b, b_carry)
    series.prepending_is_linear(@terms, value_of(old a, old b))
  }

  (a_carry, b_carry)
}

// Undoes `prepend_to`. The terms of a / b have to start with the run's.
pub inline fn Batch.remove_from(self, edit a: [u64], edit b: [u64]) {
  require a.size == b.size

  spec rest = removed(@terms, value_of(old a, old b))

  proved require rest.above >= 0 and rest.below >= 0

  claim value_of(a, b) == rest

  proof {
    series.removing_is_linear(@terms, value_of(a, b))
    series.removing_undoes_prepending(@terms, value_of(a, b))
    series.prepending_grows(@terms, rest)
    series.determinant_alternates(@terms)
    big.value_upper_bound(a)
    big.value_upper_bound(b)
    prove (@p *% @last_q -% @last_p *% @q == 1) == (@terms.size % 2 == 0)
  }

  // The determinant is 1 or -1, so its low bits say which. Each call becomes a loop of its own.
  if @p *% @last_q -% @last_p *% @q == 1 {
    @apply_inverse(edit a, edit b, is_negated: false)
  } else {
    @apply_inverse(edit a, edit b, is_negated: true)
  }
}

inline fn Batch.apply_inverse(self, edit a: [u64], edit b: [u64], is_negated: Bool) {
  require a.size == b.size

  spec sign = if is_negated { -1 } else { 1 }
  spec new_a = sign * @last_q * limbs_value(old a) - sign * @last_p * limbs_value(old b)
  spec new_b = sign * @p * limbs_value(old b) - sign * @q * limbs_value(old a)

  proved require 0 <= new_a < big.place_value(2 * a.size)
    and 0 <= new_b < big.place_value(2 * a.size)

  claim value_of(a, b) == ratio(new_a, new_b)

  var a_carry = 0, b_carry = 0
  for i in 0..a.size {
    // Each limb is overwritten in place, but only after it has been read.
    invariant a[i..] == (old a)[i..] and b[i..] == (old b)[i..]

    a_part = i128(@last_q) * a[i] - i128(@last_p) * b[i]
    b_part = i128(@p) * b[i] - i128(@q) * a[i]
    a_sum = if is_negated { a_carry - a_part } else { a_carry + a_part }
    b_sum = if is_negated { b_carry - b_part } else { b_carry + b_part }
    proof {
      combining_a_limb(a[..i], a_carry, sign * @last_q, old a, -sign * @last_p, old b, a_sum)
      combining_a_limb(b[..i], b_carry, -sign * @q, old a, sign * @p, old b, b_sum)
    }

    a[i] = u64.wrap(a_sum)
    b[i] = u64.wrap(b_sum)
    a_carry = Int(a_sum >> 64)
    b_carry = Int(b_sum >> 64)
  }

  proof {
    nothing_is_carried_out(a, a_carry, sign * @last_q, old a, -sign * @last_p, old b)
    nothing_is_carried_out(b, b_carry, -sign * @q, old a, sign * @p, old b)
  }
}

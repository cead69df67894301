// The arithmetic of continued fractions, for proofs. None of this is compiled.

import big

// The value above / below, which needn't be in lowest terms. It's infinite if `below` is 0.
pub spec data Ratio { above: Int, below: Int }

pub spec fn ratio(above: Int, below: Int) -> Ratio { Ratio { above, below } }

// Whether a ratio is finite and more than 1, so that it can follow any term.
pub spec fn Ratio.is_proper(self) -> Bool { 0 < @below < @above }

// This is negative, 0 or positive, as `r` is less than, equal to or greater than `s`.
pub spec fn difference(r: Ratio, s: Ratio) -> Int { r.above * s.below - s.above * r.below }

// The quotients that Euclid's algorithm gives.
pub spec fn terms_of(r: Ratio) -> [Int] {
  decreases r.below

  if r.below <= 0 {
    []
  } else {
    [r.above / r.below] + terms_of(ratio(r.below, r.above % r.below))
  }
}

pub spec fn are_positive(terms: [Int]) -> Bool {
  every i in 0..terms.size { terms[i] >= 1 }
}

// Whether these are the terms of some value. A last term of 1 belongs in the term before it.
pub spec fn are_canonical(terms: [Int]) -> Bool {
  are_positive(terms) and terms.size > 0 and (terms.size == 1 or terms[terms.size - 1] > 1)
}

// The value of the continued fraction that has these terms, and then those of `r`.
pub spec fn prepended(terms: [Int], r: Ratio) -> Ratio {
  decreases terms.size

  if terms.size == 0 { return r }
  prepended(terms[..terms.size - 1], ratio(terms[terms.size - 1] * r.above + r.below, r.above))
}

// Undoes `prepended`. If `r` doesn't start with these terms, a part of the result may be negative.
pub spec fn removed(terms: [Int], r: Ratio) -> Ratio {
  decreases terms.size

  if terms.size == 0 { return r }
  rest = removed(terms[..terms.size - 1], r)
  ratio(rest.below, rest.above - terms[terms.size - 1] * rest.below)
}

// The value of these terms alone, in lowest terms.
pub spec fn convergent(terms: [Int]) -> Ratio { prepended(terms, ratio(1, 0)) }

// Their value without the final one.
pub spec fn previous(terms: [Int]) -> Ratio { prepended(terms, ratio(0, 1)) }

pub proof fn one_more_term(terms: [Int], term: Int, r: Ratio) {
  claim prepended(terms + [term], r) == prepended(terms, ratio(term * r.above + r.below, r.above))
}

pub proof fn prepending_twice(first: [Int], second: [Int], r: Ratio) {
  claim prepended(first + second, r) == prepended(first, prepended(second, r))
  decreases second.size

  if second.size > 0 {
    front = second[..second.size - 1]
    term = second[second.size - 1]
    prepending_twice(first, front, ratio(term * r.above + r.below, r.above))
  }
}

// So a run of terms can be applied as one matrix.
pub proof fn prepending_is_linear(terms: [Int], r: Ratio) {
  claim prepended(terms, r).above
    == convergent(terms).above * r.above + previous(terms).above * r.below
  claim prepended(terms, r).below
    == convergent(terms).below * r.above + previous(terms).below * r.below
  decreases terms.size

  if terms.size > 0 {
    front = terms[..terms.size - 1]
    term = terms[terms.size - 1]
    prepending_is_linear(front, ratio(term * r.above + r.below, r.above))
    prepending_is_linear(front, ratio(term, 1))
  }
}

pub proof fn next_convergent(terms: [Int], term: Int) {
  claim convergent(terms + [term]).above == convergent(terms).above * term + previous(terms).above
  claim convergent(terms + [term]).below == convergent(terms).below * term + previous(terms).below
  claim previous(terms + [term]) == convergent(terms)

  prepending_is_linear(terms, ratio(term, 1))
}

// Each term turns the order of two tails around.
pub proof fn prepending_alternates_order(terms: [Int], r: Ratio, s: Ratio) {
  claim difference(prepended(terms, r), prepended(terms, s))
    == if terms.size % 2 == 0 { difference(r, s) } else { -difference(r, s) }
  decreases terms.size

  if terms.size > 0 {
    term = terms[terms.size - 1]
    prepending_alternates_order(
      terms[..terms.size - 1],
      ratio(term * r.above + r.below, r.above),
      ratio(term * s.above + s.below, s.above),
    )
  }
}

pub proof fn determinant_alternates(terms: [Int]) {
  claim difference(convergent(terms), previous(terms)) == if terms.size % 2 == 0 { 1 } else { -1 }

  prepending_alternates_order(terms, ratio(1, 0), ratio(0, 1))
}

pub proof fn removing_undoes_prepending(terms: [Int], r: Ratio) {
  claim prepended(terms, removed(terms, r)) == r
  decreases terms.size

  if terms.size > 0 { removing_undoes_prepending(terms[..terms.size - 1], r) }
}

pub proof fn removing_twice(first: [Int], second: [Int], r: Ratio) {
  claim removed(first + second, r) == removed(second, removed(first, r))
  decreases second.size

  if second.size > 0 {
    front = second[..second.size - 1]
    removing_twice(first, front, r)
  }
}

pub proof fn removing_is_linear(terms: [Int], r: Ratio) {
  spec above = previous(terms).below * r.above - previous(terms).above * r.below
  spec below = convergent(terms).above * r.below - convergent(terms).below * r.above

  claim removed(terms, r)
    == if terms.size % 2 == 0 { ratio(above, below) } else { ratio(-above, -below) }

  decreases terms.size

  if terms.size > 0 {
    front = terms[..terms.size - 1]
    removing_is_linear(front, r)
    next_convergent(front, terms[terms.size - 1])
  }
}

pub proof fn prepending_grows(terms: [Int], r: Ratio) {
  require are_positive(terms), r.above >= 0, r.below >= 0

  claim prepended(terms, r).above >= r.above and prepended(terms, r).below >= 0
  claim if r.above >= r.below { prepended(terms, r).below >= r.below }
  claim if terms.size > 0 {
    prepended(terms, r).above >= prepended(terms, r).below
      and prepended(terms, r).above >= r.above + r.below
      and prepended(terms, r).below >= r.above
  }

  decreases terms.size

  if terms.size > 0 {
    term = terms[terms.size - 1]
    prepending_grows(terms[..terms.size - 1], ratio(term * r.above + r.below, r.above))
  }
}

// A value in lowest terms is no shorter than any of its terms, or than the value of its first ones.
pub proof fn terms_bound_the_convergent(terms: [Int], count: Int) {
  require are_positive(terms), 0 <= count <= terms.size

  claim convergent(terms[..count]).above <= convergent(terms).above
  claim if count < terms.size { terms[count] <= convergent(terms).above }
  decreases terms.size - count

  front = terms[..count]
  if count < terms.size {
    terms_bound_the_convergent(terms, count + 1)
    next_convergent(front, terms[count])
    prepending_grows(front, ratio(1, 0))
    prepending_grows(front, ratio(0, 1))
  }
}

// Euclid's algorithm finds the terms that were put in front of a proper tail.
pub proof fn terms_are_found(terms: [Int], r: Ratio) {
  require are_positive(terms), r.is_proper()

  claim terms_of(prepended(terms, r)) == terms + terms_of(r)
  decreases terms.size

  if terms.size > 0 {
    term = terms[terms.size - 1]
    longer = ratio(term * r.above + r.below, r.above)
    big.division_is_unique(longer.above, r.above, term, r.below)
    terms_are_found(terms[..terms.size - 1], longer)
  }
}

pub proof fn canonical_terms_are_found(terms: [Int]) {
  require are_canonical(terms)

  claim terms_of(convergent(terms)) == terms
  claim convergent(terms).above >= convergent(terms).below > 0
  claim (convergent(terms).above == convergent(terms).below) == (terms == [1])

  term = terms[terms.size - 1]
  front = terms[..terms.size - 1]
  prove terms_of(ratio(term, 1)) == [term]
  if terms.size > 1 { terms_are_found(front, ratio(term, 1)) }
}

pub proof fn euclid_is_canonical(r: Ratio) {
  require 0 < r.below <= r.above

  claim are_canonical(terms_of(r))
  claim if r.is_proper() { terms_of(r) != [1] }
  decreases r.below

  rest = ratio(r.below, r.above % r.below)
  if rest.below > 0 { euclid_is_canonical(rest) }
}

// What's left of a ratio once Euclid's algorithm has found `count` terms.
pub spec fn tail_after(r: Ratio, count: Int) -> Ratio {
  decreases r.below

  if count <= 0 or r.below <= 0 {
    r
  } else {
    tail_after(ratio(r.below, r.above % r.below), count - 1)
  }
}

pub proof fn ratio_splits(r: Ratio, count: Int) {
  require r.above > 0, 0 <= r.below <= r.above, 0 <= count <= terms_of(r).size

  claim r == prepended(terms_of(r)[..count], tail_after(r, count))
  claim terms_of(tail_after(r, count)) == terms_of(r)[count..]
  claim 0 <= tail_after(r, count).below <= tail_after(r, count).above
    and tail_after(r, count).above > 0
  claim if count > 0 { tail_after(r, count).below < tail_after(r, count).above }
  decreases count

  if count > 0 {
    rest = ratio(r.below, r.above % r.below)
    term = r.above / r.below
    ratio_splits(rest, count - 1)
    prepending_twice([term], terms_of(rest)[..count - 1], tail_after(r, count))
  }
}

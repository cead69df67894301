// Rebuilds a fraction from its terms.

import big { Integer, Nat }
import ./batch { Batch }
import ./fraction { Fraction }
import ./reader { BadKey, Reader }
import ./spec/head { Head }
import ./spec/reading { fits_no_key }
import ./spec/terms as series { Ratio, are_positive, convergent, prepended, previous, ratio }
import ./tail { Tail }

type Step = batch(Batch) | single(Nat)

spec fn terms_in(steps: [Step]) -> [Int] {
  last = steps.last() else return []
  terms_in(steps[..steps.size - 1]) + match last {
    :batch(batch) => batch.terms
    :single(term) => [term.value()]
  }
}

// The complete terms of a key. They're all read before any long arithmetic is done, so a bad key is
// rejected in linear time. Then they're applied from the last to the first, which only has to keep
// two long numbers, where going forward would keep four.
pub type Expansion {
  is_negative: Bool,
  steps: List<Step>,
  last: Batch,

  // Whether the key's end came before the bytes ran out.
  pub readonly is_complete: Bool,
  pub readonly head: ProofOnly<Head>,
}
  claim @head == Head { is_negative: @is_negative, terms: terms_in(@steps) + @last.terms }
  claim are_positive(@head.terms)

pub inline fn Expansion.read(edit reader: Reader) -> Expansion fails BadKey {
  proved require reader.is_at_term() and reader.head.terms == []

  claim reader.bytes == old reader.bytes
  claim if fails { fits_no_key(reader.bytes) }
  claim if succeeds { result.head == reader.head }
  claim if succeeds {
    if result.is_complete { reader.is_at_end() } else { reader.is_at_cut() }
  }

  var steps = List<Step>(), last = Batch.empty(), is_complete = false
  loop {
    invariant reader.bytes == old reader.bytes and reader.is_at_term() and not is_complete
    decreases reader.bits_left()

    match reader.next() {
      :word(term) => last = last.extended(term) else start_batch(edit steps, last, term)
      :long(digits) => {
        add_step(edit steps, :batch(replace(edit last, Batch.empty())))
        add_step(edit steps, :single(reader.load(digits)))
      }
      :end => {
        is_complete = true
        break
      }
      :cut => break
    }
  }

  Expansion {
    is_negative: reader.is_negative,
    steps,
    last,
    is_complete,
    head: proof_only(reader.head),
  }
}

// Stores a batch that has no room for `term`, and returns the next one.
fn start_batch(edit steps: List<Step>, full: Batch, term: u64) -> Batch {
  proved require term >= 1

  claim terms_in(steps) + result.terms == terms_in(old steps) + full.terms + [term]

  add_step(edit steps, :batch(full))
  if Batch.empty().extended(term) is some(batch) { return batch }
  add_step(edit steps, :single(Nat.from_u64(term)))
  Batch.empty()
}

inline fn add_step(edit steps: List<Step>, take step: Step) {
  claim terms_in(steps) == terms_in(old steps) + terms_in([step])

  steps.push(step)
}

// Whether a fraction has this sign, and its magnitude is 1 less than `r`.
pub spec fn is_written_as(value: Fraction, is_negative: Bool, r: Ratio) -> Bool {
  value.denominator.value() == r.below
    and value.numerator.value() == if is_negative { r.below - r.above } else { r.above - r.below }
}

// Returns the value of the key that has just these terms, in lowest terms.
pub fn Expansion.value(self) -> Fraction {
  proved require @head.terms.size > 0

  claim is_written_as(result, @head.is_negative, convergent(@head.terms))

  proof series.prepending_grows(@head.terms, ratio(1, 0))
  if not @steps.is_empty() { return @followed_by(Tail.empty()) }
  @signed(Nat.from_u64(@last.p - @last.q), Nat.from_u64(@last.q))
}

// Returns the value of the key that has these terms and then those of `rest`.
pub fn Expansion.followed_by(self, take rest: Tail) -> Fraction {
  proved require @head.terms.size > 0 or rest.value().below > 0

  spec whole = prepended(@head.terms, (old rest).value())

  claim is_written_as(result, @head.is_negative, whole)

  spec tail_value = rest.value()
  proof {
    tail.size_bounds_value(rest.above)
    series.prepending_grows(@head.terms, tail_value)
    series.prepending_twice(terms_in(@steps), @last.terms, tail_value)
  }

  rest.prepend_batch(@last)
  for i, step in reverse @steps {
    invariant prepended(terms_in(@steps[..i]), rest.value()) == prepended(@head.terms, tail_value)
    invariant are_positive(terms_in(@steps[..i]))

    proof {
      prove terms_in(@steps[..i + 1]) == terms_in(@steps[..i]) + terms_in([step])
      series.prepending_twice(terms_in(@steps[..i]), terms_in([step]), rest.value())
      prove if step is :single(term) {
        terms_in(@steps[..i + 1])[terms_in(@steps[..i]).size] == term.value()
      }
    }

    match step {
      :batch(batch) => rest.prepend_batch(batch)
      :single(term) => rest = rest.with_first_term(term)
    }
  }

  (above, below) = rest.into_parts()
  magnitude = above.checked_sub(below) else never
  @signed(magnitude, below)
}

fn Expansion.signed(self, take magnitude: Nat, take denominator: Nat) -> Fraction {
  proved require denominator.value() > 0

  claim is_written_as(
    result,
    @is_negative,
    ratio(magnitude.value() + denominator.value(), denominator.value()),
  )

  Fraction { numerator: Integer.from_sign_and_magnitude(@is_negative, magnitude), denominator }
}

// Reads the rest of a key, and returns its magnitude in lowest terms. If that doesn't fit in words,
// it stops early and returns none.
pub inline fn read_words(edit reader: Reader) -> (u64, u64)? fails BadKey {
  proved require reader.is_at_term() and reader.head.terms == []

  claim reader.bytes == old reader.bytes
  claim if fails {
    fits_no_key(reader.bytes) or reading.holds_no_key(reader.bytes)
  }

  claim if succeeds and result is some(words) {
    reader.is_at_end() and convergent(reader.head.terms) == ratio(words.0 + words.1, words.1)
  }

  claim if succeeds and result is none {
    reader.is_at_term() and convergent(reader.head.terms).above > u64.max_value()
  }

  // The fraction that the terms so far make, and the one before it. Starting from these gives
  // |x| + 1.
  var numerator = u64(1), denominator = u64(0)
  var previous_numerator = u64(0), previous_denominator = u64(1)
  loop {
    invariant convergent(reader.head.terms) == ratio(numerator, denominator)
    invariant previous(reader.head.terms) == ratio(previous_numerator, previous_denominator)
    decreases reader.bits_left()

    spec earlier = reader.head.terms
    proof series.prepending_grows(earlier, ratio(1, 0))
    match reader.next() {
      :word(term) => {
        proof {
          series.next_convergent(earlier, term)
          series.prepending_grows(reader.head.terms, ratio(1, 0))
        }

        next = try (try numerator.checked_mul(term)).checked_add(previous_numerator)
        (numerator, previous_numerator) = (next, numerator)
        (denominator, previous_denominator) =
          (denominator * term + previous_denominator, denominator)
      }
      :long(_) => {
        proof series.terms_bound_the_convergent(reader.head.terms, earlier.size)
        return none
      }
      :end => return (numerator - denominator, denominator)
      :cut => fail :truncated
    }
  }
}

// Rebuilds a fraction from its terms.

import big { Integer, Nat }
import ./batch { Batch }
import ./fraction { Fraction }
import ./reader { BadKey, Reader }
import ./tail { Tail }

type Step = batch(Batch) | single(Nat)

// The complete terms of a key. They're all read before any long arithmetic is done, so a bad key is
// rejected in linear time. Then they're applied from the last to the first, which only has to keep
// two long numbers, where going forward would keep four.
pub type Expansion {
  is_negative: Bool,
  steps: List<Step>,
  last: Batch,

  // Whether the key's end came before the bytes ran out.
  pub readonly is_complete: Bool,
}

pub inline fn Expansion.read(edit reader: Reader) -> Expansion fails BadKey {
  var steps = List<Step>(), last = Batch.empty(), is_complete = false
  loop {
    decreases reader.bits_left()

    match reader.next() {
      :word(term) => last = last.extended(term) else start_batch(edit steps, last, term)
      :long(digits) => {
        steps.push(:batch(replace(edit last, Batch.empty())))
        steps.push(:single(reader.load(digits)))
      }
      :end => {
        is_complete = true
        break
      }
      :cut => break
    }
  }

  Expansion { is_negative: reader.is_negative, steps, last, is_complete }
}

// Stores a batch that has no room for `term`, and returns the next one.
fn start_batch(edit steps: List<Step>, full: Batch, term: u64) -> Batch {
  steps.push(:batch(full))
  if Batch.empty().extended(term) is some(batch) { return batch }
  steps.push(:single(Nat.from_u64(term)))
  Batch.empty()
}

// Returns the value of the key that has just these terms, in lowest terms.
pub fn Expansion.value(self) -> Fraction {
  if not @steps.is_empty() { return @followed_by(Tail.empty()) }
  @signed(Nat.from_u64(@last.p - @last.q), Nat.from_u64(@last.q))
}

// Returns the value of the key that has these terms and then those of `rest`.
pub fn Expansion.followed_by(self, take rest: Tail) -> Fraction {
  rest.prepend_batch(@last)
  for step in reverse @steps {
    match step {
      :batch(batch) => rest.prepend_batch(batch)
      :single(term) => rest = rest.with_first_term(term)
    }
  }

  (above, below) = rest.into_parts()
  magnitude = above.checked_sub(below) else panic("the first term is at least 1")
  @signed(magnitude, below)
}

fn Expansion.signed(self, take magnitude: Nat, take denominator: Nat) -> Fraction {
  Fraction { numerator: Integer.from_sign_and_magnitude(@is_negative, magnitude), denominator }
}

// Reads the rest of a key, and returns its magnitude in lowest terms. If that doesn't fit in words,
// it stops early and returns none.
pub inline fn read_words(edit reader: Reader) -> (u64, u64)? fails BadKey {
  // The fraction that the terms so far make, and the one before it. Starting from these gives
  // |x| + 1.
  var numerator = u64(1), denominator = u64(0)
  var previous_numerator = u64(0), previous_denominator = u64(1)
  loop {
    decreases reader.bits_left()

    match reader.next() {
      :word(term) => {
        next = try (try numerator.checked_mul(term)).checked_add(previous_numerator)
        (numerator, previous_numerator) = (next, numerator)
        (denominator, previous_denominator) =
          (denominator * term + previous_denominator, denominator)
      }
      :long(_) => return none
      :end => return (numerator - denominator, denominator)
      :cut => fail :truncated
    }
  }
}

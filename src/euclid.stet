// Expands a fraction into its terms by Euclid's algorithm, and writes them as a key.

import big { Nat, NatDivision, limbs_value }
import ./batch { Batch, value_of }
import ./spec/head { Head }
import ./spec/terms as series {
  Ratio, are_positive, convergent, previous, ratio, removed, terms_of,
}
import ./tail { Tail }
import ./writer { Writer }

part proofs/euclid

// The key of a value with this sign and magnitude.
pub spec fn key_of(is_negative: Bool, numerator: Int, denominator: Int) -> [u8] {
  Head { is_negative, terms: terms_of(ratio(numerator + denominator, denominator)) }.key()
}

pub fn write_key(edit out: List<u8>, is_negative: Bool, numerator: Nat, denominator: Nat) {
  require denominator.limbs.size > 0

  claim out == old out + key_of(is_negative, numerator.value(), denominator.value())

  if denominator.limbs.size == 1 and numerator.to_u64() is some(word) and word < u64.max_value() {
    return write_word_key(edit out, is_negative, word, denominator.limbs[0])
  }

  var writer = Writer(is_negative, proof_only(out))
  sum = numerator.add(denominator)
  proof tail.larger_is_no_shorter(sum, denominator)
  var rest = Tail(sum, copy denominator)
  spec whole = Head { is_negative, terms: terms_of(rest.value()) }
  while rest.above.size > 1 {
    invariant writer.head.with_terms(terms_of(rest.value())) == whole
    decreases rest.value().above + rest.value().below

    batch = write_certain_terms(edit writer, edit out, rest)
    if not batch.is_empty() {
      proof {
        series.removing_undoes_prepending(batch.terms, rest.value())
        series.terms_are_found(batch.terms, removed(batch.terms, rest.value()))
        series.prepending_grows(batch.terms, removed(batch.terms, rest.value()))
      }

      rest.remove_batch(batch)
      continue
    }

    // A large term or the end is near, and only a full division can settle it.
    (above, below) = rest.into_parts()
    NatDivision { quotient, remainder } = above.div_rem(below) else return writer.finish(edit out)
    proof tail.larger_is_no_shorter(below, remainder)

    writer.term(edit out, quotient)
    rest = Tail(below, remainder)
  }

  prove rest.value() == ratio(rest.above[0], rest.below[0])

  finish_in_words(edit writer, edit out, rest.above[0], rest.below[0])
}

// Writes and returns the terms that follow from the top 128 bits of `rest`, whatever its other bits
// are. This is Lehmer's method, in two rounds that each work on single words.
inline fn write_certain_terms(edit writer: Writer, edit out: List<u8>, rest: Tail) -> Batch {
  require rest.above.size > 1
  proved require writer.is_writing(out)

  claim writer.is_writing(out) and writer.before == (old writer).before
  claim writer.head == (old writer).head.with_terms(result.terms)

  // The terms are right, since what's left after them is more than 1.
  claim if result.terms.size > 0 { removed(result.terms, rest.value()).is_proper() }

  top = rest.above.size - 1
  shift = rest.above[top].leading_zeros()
  var above = [shifted_limb(rest.above, top - 1, shift), shifted_limb(rest.above, top, shift)]
  var below = [shifted_limb(rest.below, top - 1, shift), shifted_limb(rest.below, top, shift)]
  spec exact = scaled(rest.value(), 1 << shift)
  spec unit = big.place_value(2 * (top - 1))
  proof top_bits_are_near(rest, shift, above, below)
  first = write_round(edit writer, edit out, Batch.empty(), above[1], below[1])
  proof first_round_is_right(first.terms, above, below, exact, unit)

  // This multiplies the error from the ignored bits by less than 2^32. The second round then drops
  // more than 32 bits, so each of its words is within 2 of the true value.
  first.remove_from(edit above, edit below)
  proof two_limbs(above, below)
  gap = above[1].leading_zeros()
  (dividend, divisor) = (shifted_limb(above, 1, gap), shifted_limb(below, 1, gap))
  proof second_words_are_near(removed(first.terms, exact), unit, above, below, gap)
  both = write_round(edit writer, edit out, first, dividend, divisor)
  proof {
    second = both.terms[first.terms.size..]
    margin_suffices(
      second,
      dividend,
      divisor,
      removed(first.terms, exact),
      unit * (1 << (64 - gap)),
    )
    series.removing_twice(first.terms, second, exact)
    scaling_keeps_terms(both.terms, rest.value(), 1 << shift)
  }

  both
}

// While remainders are at least this, a round's p + last_p is under 2^31. So the error in its words
// moves a remainder, or its distance from the divisor, by less than 2^33. If both are at least
// this, the true remainder is strictly between 0 and the divisor, and the quotient is right.
// `margin_suffices` proves that.
const margin = u64(1) << 33

// Writes the certain terms of an approximate ratio, and returns `earlier` with those added.
fn write_round(
  edit writer: Writer,
  edit out: List<u8>,
  earlier: Batch,
  dividend: u64,
  divisor: u64,
) -> Batch {
  proved require writer.is_writing(out), divisor <= dividend, is_short(earlier.terms)

  claim writer.is_writing(out) and writer.before == (old writer).before
  claim earlier.terms.is_prefix_of(result.terms)
  claim writer.head == (old writer).head.with_terms(result.terms[earlier.terms.size..])
  claim has_margin(result.terms[earlier.terms.size..], dividend, divisor)

  var batch = earlier, larger = dividend, smaller = divisor
  spec var found: [Int] = []
  while smaller != 0 {
    invariant writer.head == (old writer).head.with_terms(found)
    invariant batch.terms == earlier.terms + found
    invariant ratio(larger, smaller) == removed(found, ratio(dividend, divisor))
      and smaller <= larger
    decreases smaller

    term = larger / smaller
    remainder = larger % smaller
    if remainder < margin or smaller - remainder < margin { break }
    proof round_continues(earlier.terms, found, dividend, divisor, larger, smaller)
    spec found = found + [term]
    (larger, smaller) = (smaller, remainder)
    writer.word_term(edit out, term)
    batch = batch.extended(term) else never
  }

  batch
}

// Returns limb `at` of a number that's been shifted left.
inline fn shifted_limb(limbs: [u64], at: Size, shift: Int) -> u64 {
  require at < limbs.size, 0 <= shift < 64

  claim result == (limbs[at] <<% shift) + if at > 0 { spilled(limbs[at - 1], shift) } else { 0 }

  lower = if at > 0 { limbs[at - 1] } else { u64(0) }
  (limbs[at] <<% shift) | ((lower >> 1) >> (63 - shift))
}

pub fn write_word_key(edit out: List<u8>, is_negative: Bool, numerator: u64, denominator: u64) {
  require denominator > 0, numerator < u64.max_value()

  claim out == old out + key_of(is_negative, numerator, denominator)

  var writer = Writer(is_negative, proof_only(out))
  writer.word_term(edit out, numerator / denominator + 1)
  finish_in_words(edit writer, edit out, denominator, numerator % denominator)
}

// Writes the terms of dividend / divisor, of which there are none if the divisor is 0, and the end.
inline fn finish_in_words(edit writer: Writer, edit out: List<u8>, dividend: u64, divisor: u64) {
  proved require writer.is_writing(out), divisor <= dividend

  spec whole = (old writer).head.with_terms(terms_of(ratio(dividend, divisor)))

  claim out == (old writer).before + whole.key()

  var larger = dividend, smaller = divisor
  while smaller != 0 {
    invariant writer.head.with_terms(terms_of(ratio(larger, smaller))) == whole
    decreases smaller

    term = larger / smaller
    (larger, smaller) = (smaller, larger % smaller)
    writer.word_term(edit out, term)
  }

  writer.finish(edit out)
}

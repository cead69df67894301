// Expands a fraction into its terms by Euclid's algorithm, and writes them as a key.

import big { Nat }
import ./writer { Writer }

pub fn write_key(edit out: List<u8>, is_negative: Bool, numerator: Nat, denominator: Nat) {
  require denominator.limbs.size > 0

  if denominator.limbs.size == 1 and numerator.to_u64() is some(word) and word < u64.max_value() {
    return write_word_key(edit out, is_negative, word, denominator.limbs[0])
  }

  var writer = Writer(is_negative)
  var larger = numerator.add(denominator), smaller = copy denominator
  while larger.limbs.size > 1 {
    division = larger.div_rem(smaller) else return writer.finish(edit out)
    writer.term(edit out, division.quotient)
    larger = replace(edit smaller, division.remainder)
  }

  finish_in_words(edit writer, edit out, larger.limbs[0], smaller.low_limbs(1)[0])
}

pub fn write_word_key(edit out: List<u8>, is_negative: Bool, numerator: u64, denominator: u64) {
  require denominator > 0, numerator < u64.max_value()

  var writer = Writer(is_negative)
  writer.word_term(edit out, numerator / denominator + 1)
  finish_in_words(edit writer, edit out, denominator, numerator % denominator)
}

// Writes the terms of dividend / divisor, of which there are none if the divisor is 0, and the end.
inline fn finish_in_words(edit writer: Writer, edit out: List<u8>, dividend: u64, divisor: u64) {
  var larger = dividend, smaller = divisor
  while smaller != 0 {
    decreases smaller

    term = larger / smaller
    (larger, smaller) = (smaller, larger % smaller)
    writer.word_term(edit out, term)
  }

  writer.finish(edit out)
}

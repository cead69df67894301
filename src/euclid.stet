// Expands a fraction into its terms by Euclid's algorithm, and writes them as a key.

import ./writer { Writer }

pub fn write_word_key(edit out: List<u8>, is_negative: Bool, numerator: u64, denominator: u64) {
  require denominator > 0, numerator < u64.max_value()

  var writer = Writer(is_negative)
  writer.word_term(edit out, numerator / denominator + 1)
  finish_in_words(edit writer, edit out, denominator, numerator % denominator)
}

// Writes the terms of dividend / divisor, of which there are none if the divisor is 0, and the end.
inline fn finish_in_words(edit writer: Writer, edit out: List<u8>, dividend: u64, divisor: u64) {
  var larger = dividend, smaller = divisor
  while smaller != 0 {
    decreases smaller

    term = larger / smaller
    (larger, smaller) = (smaller, larger % smaller)
    writer.word_term(edit out, term)
  }

  writer.finish(edit out)
}

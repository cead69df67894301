// Encodes exact fractions as keys whose byte order is their numerical order.
//
// The *terms* of x are the quotients that Euclid's algorithm gives for |x| + 1, which are its
// continued fraction. Adding 1 makes the first term positive, like all the others. A key has these
// bits, starting from the top of its first byte:
//
//   the sign    0 if x is negative, and otherwise 1
//   each term   a header that gives its width in bits, and then its bits after the leading 1
//   the end     1111, which sorts above every header, like an infinite term
//   padding     zeros, up to a whole byte
//
//   width       1    2     3      4        5 or 6     7 to 10      11 to 18
//   header      0    10    110    1110 0   1110 10x   1110 110xx   1110 1110xxx   and so on
//
// A larger term makes |x| larger in the first position, smaller in the second, and so on. So the
// bits of every other term are inverted, starting from the second if x is 0 or more, and from the
// first if it's negative. The end counts as a term for this.

pub module

import ./src/euclid

pub data ZeroDenominator {}

ZeroDenominator is Shown {
  fn text(self) -> Text { "a fraction's denominator can't be 0" }
}

// Returns the key of numerator / denominator, which needn't be in lowest terms.
pub fn encode_ints(numerator: Int, denominator: Int) -> List<u8> fails ZeroDenominator {
  var key = List<u8>()
  append_ints(edit key, numerator, denominator)
  key
}

// Like `encode_ints`, but adds the key to the end of `out`, and only allocates if that has to grow.
pub fn append_ints(edit out: List<u8>, numerator: Int, denominator: Int) fails ZeroDenominator {
  if denominator == 0 { fail ZeroDenominator {} }
  is_negative = numerator != 0 and (numerator < 0) != (denominator < 0)
  euclid.write_word_key(edit out, is_negative, magnitude(numerator), magnitude(denominator))
}

fn magnitude(n: Int) -> u64 { u64(i128(n).abs()) }

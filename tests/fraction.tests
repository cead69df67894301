// A Fraction stays as it was written, but its key goes by its value.

import fractionkey { Fraction, ZeroDenominator, decode, encode, encode_ints }

test "a Fraction has the same key as its Ints" (numerator: Int, denominator: Int) {
  if denominator == 0 {
    expect Fraction.from_ints(numerator, denominator) fails ZeroDenominator {}
  } else {
    expect encode(Fraction.from_ints(numerator, denominator)) == encode_ints(numerator, denominator)
  }
}

test "a Set tells equal fractions apart, but not their keys" {
  (price, reduced) = (Fraction.from_ints(1250, 100), Fraction.from_ints(25, 2))
  expect Set.of([price, reduced]).size == 2
  expect Set.of([encode(price), encode(reduced)]).size == 1
  expect encode(price) == [0xf2, 0xbf]
  expect decode(encode(price)) == reduced
  expect decode(encode(price)).compare(price) == 0
}

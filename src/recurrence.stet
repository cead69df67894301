// Rebuilds a fraction from its terms.

import ./reader { BadKey, Reader }

// Reads the rest of a key, and returns its magnitude in lowest terms. If that doesn't fit in words,
// it stops early and returns none.
pub inline fn read_words(edit reader: Reader) -> (u64, u64)? fails BadKey {
  // The fraction that the terms so far make, and the one before it. Starting from these gives
  // |x| + 1.
  var numerator = u64(1), denominator = u64(0)
  var previous_numerator = u64(0), previous_denominator = u64(1)
  loop {
    match reader.next() {
      :word(term) => {
        next = try (try numerator.checked_mul(term)).checked_add(previous_numerator)
        (numerator, previous_numerator) = (next, numerator)
        (denominator, previous_denominator) =
          (denominator * term + previous_denominator, denominator)
      }
      :long => return none
      :end => return (numerator - denominator, denominator)
      :cut => fail :truncated
    }
  }
}

// Fractions that are built from their terms, since random numerators and denominators almost never
// have a large term or a long run of ones.

import big { Integer, Nat }
import fractionkey { Fraction }
import random { Rng }

pub fn number(edit rng: Rng, width: Int) -> Nat {
  top = Nat.from_u64(1).shl(width - 1)
  limbs = match rng.below(6) {
    0 => List<u64>()
    1 => List.filled(width / 64 + 1, u64.max_value())
    else => List.filled_by(width / 64 + 1, _ => rng.next())
  }

  top.add(Nat.from_limbs(limbs).low_bits(width - 1))
}

// The last term may be 1.
pub fn terms(edit rng: Rng, max_count: Int) -> List<Nat> {
  usual_width = [1, 2, 4, 8, 34, 66][rng.below(6)]
  List.filled_by(1 + rng.below(max_count), _ => {
    max_width = if rng.below(30) == 0 { 200 } else { usual_width }
    width = 1 + rng.below(max_width)
    number(edit rng, width)
  })
}

// Returns the fraction with these terms, which is always in lowest terms.
pub fn value_of(is_negative: Bool, quotients: [Nat]) -> Fraction {
  var above = Nat.from_u64(1), below = Nat.zero()
  for term in reverse quotients { (above, below) = (term.mul(above).add(below), above) }
  magnitude = above.checked_sub(below) else panic("the first term is at least 1")
  Fraction {
    numerator: Integer.from_sign_and_magnitude(is_negative, magnitude),
    denominator: below,
  }
}

pub fn fraction(edit rng: Rng, max_terms: Int) -> Fraction {
  is_negative = rng.chance(0.5)
  value_of(is_negative, terms(edit rng, max_terms))
}

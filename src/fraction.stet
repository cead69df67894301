import big { Integer, Nat }
import ./format { Value }
import ./tail

pub data ZeroDenominator {}

pub ZeroDenominator is Shown {
  fn text(self) -> Text { "a fraction's denominator can't be 0" }
}

// An exact fraction of any size. It's kept as it was written, since reducing it would cost as much
// as encoding it. So `==`, Sets and Maps tell 1/2 from 2/4, and `compare` and keys don't.
pub data Fraction { numerator: Integer, denominator: Nat } where denominator.limbs.size > 0

pub Fraction is Shown {
  fn text(self) -> Text {
    if @denominator.limbs == [1] { "{@numerator}" } else { "{@numerator}/{@denominator}" }
  }
}

pub spec fn Fraction.value(self) -> Value {
  proof parts_have_signs(self)

  Value { numerator: @numerator.value(), denominator: @denominator.value() }
}

// The value of numerator / denominator, with the sign on its numerator.
pub spec fn signed_value(numerator: Int, denominator: Int) -> Value {
  require denominator != 0

  Value {
    numerator: if denominator < 0 { -numerator } else { numerator },
    denominator: denominator.abs(),
  }
}

pub fn Fraction.new(take numerator: Integer, take denominator: Integer) -> Fraction
    fails ZeroDenominator {
  claim fails == (denominator.value() == 0)
  claim if succeeds {
    result.value() == signed_value(numerator.value(), denominator.value())
  }

  if denominator.is_zero() { fail ZeroDenominator {} }
  is_negative = numerator.negative != denominator.negative
  Fraction {
    numerator: Integer.from_sign_and_magnitude(is_negative, numerator.magnitude),
    denominator: denominator.magnitude,
  }
}

pub fn Fraction.from_ints(numerator: Int, denominator: Int) -> Fraction fails ZeroDenominator {
  claim fails == (denominator == 0)
  claim if succeeds { result.value() == signed_value(numerator, denominator) }

  Fraction(Integer.from_int(numerator), Integer.from_int(denominator))
}

// Returns -1, 0 or 1, as this value is less than, equal to or greater than `other`.
pub fn Fraction.compare(self, other: Fraction) -> Int {
  spec mine = @numerator.value() * other.denominator.value()
  spec theirs = other.numerator.value() * @denominator.value()

  claim result == if mine < theirs { -1 } else if mine == theirs { 0 } else { 1 }

  left = @numerator.mul(other.denominator.to_integer())
  left.compare(other.numerator.mul(@denominator.to_integer()))
}

pub proof fn parts_have_signs(value: Fraction) {
  claim value.denominator.value() > 0
  claim value.numerator.negative == (value.numerator.value() < 0)

  tail.size_bounds_value(value.denominator.limbs)
  tail.size_bounds_value(value.numerator.magnitude.limbs)
}

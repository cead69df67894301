// An interval of values, which `bounds` returns and a scan is asked for.

import ./format { Value }
import ./fraction { Fraction }

pub type Bound = unbounded | inclusive(Fraction) | exclusive(Fraction)
pub data Bounds { lower: Bound, upper: Bound }

// Without this, other packages couldn't print one, since a Fraction holds lists.
pub Bound is Shown {
  fn text(self) -> Text {
    match self {
      :unbounded => "unbounded"
      :inclusive(limit) => "inclusive({limit})"
      :exclusive(limit) => "exclusive({limit})"
    }
  }
}

// Prints an interval, such as "(3, 22/7]".
pub Bounds is Shown {
  fn text(self) -> Text {
    opening: Text = match @lower {
      :unbounded => "(-inf"
      :inclusive(limit) => "[{limit}"
      :exclusive(limit) => "({limit}"
    }

    match @upper {
      :unbounded => "{opening}, inf)"
      :inclusive(limit) => "{opening}, {limit}]"
      :exclusive(limit) => "{opening}, {limit})"
    }
  }
}

// Whether a value is on the inner side of a bound, which is the upper one if `is_upper`.
pub spec fn Bound.allows(self, value: Value, is_upper: Bool) -> Bool {
  inward = if is_upper { -1 } else { 1 }
  match self {
    :unbounded => true
    :inclusive(limit) => inward * value.difference(limit.value()) >= 0
    :exclusive(limit) => inward * value.difference(limit.value()) > 0
  }
}

pub spec fn Bound.limit_or(self, otherwise: Value) -> Value {
  if self is :inclusive(limit) | :exclusive(limit) { limit.value() } else { otherwise }
}

pub spec fn Bounds.holds(self, value: Value) -> Bool {
  @lower.allows(value, is_upper: false) and @upper.allows(value, is_upper: true)
}

// Whether both ends are this value.
pub spec fn Bounds.is_just(self, value: Value) -> Bool {
  @lower is :inclusive(only) and only.value().key() == value.key() and @upper == @lower
}

pub fn Bounds.contains(self, value: Fraction) -> Bool {
  claim result == @holds(value.value())

  is_high_enough = match @lower {
    :unbounded => true
    :inclusive(limit) => value.compare(limit) >= 0
    :exclusive(limit) => value.compare(limit) > 0
  }

  if not is_high_enough { return false }
  match @upper {
    :unbounded => true
    :inclusive(limit) => value.compare(limit) <= 0
    :exclusive(limit) => value.compare(limit) < 0
  }
}

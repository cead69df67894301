// Combines a run of terms in one matrix of words, so that long numbers only have to be updated once
// for the whole run, which has about 36 terms in a random fraction.

// With this limit, two products of an entry and a limb fit in an i128, along with a carry.
pub type Entry = u64 where it < 1 << 62

// The run's terms, followed by those of a / b, make (p * a + last_p * b) / (q * a + last_q * b).
// So p / q is the value of the run alone, and last_p / last_q is its value without its final term.
// The defaults are a run of no terms.
pub data Batch { p: Entry = 1, q: Entry = 0, last_p: Entry = 0, last_q: Entry = 1 }

// Returns the run with one more term, or none if there's no room for it.
pub inline fn Batch.extended(self, term: u64) -> Batch? {
  small = try Entry.of(term)
  p = try Entry.of(i128(@p) * small + @last_p)
  q = try Entry.of(i128(@q) * small + @last_q)
  Batch { p, q, last_p: @p, last_q: @q }
}

// Puts the run's terms in front of those of a / b, and returns the new top limb of each number.
pub fn Batch.prepend_to(self, edit a: [u64], edit b: [u64]) -> (u64, u64) {
  require a.size == b.size

  var a_carry = u64(0), b_carry = u64(0)
  for i in 0..a.size {
    a_sum = i128(@p) * a[i] + i128(@last_p) * b[i] + a_carry
    b_sum = i128(@q) * a[i] + i128(@last_q) * b[i] + b_carry
    a[i] = u64.wrap(a_sum)
    b[i] = u64.wrap(b_sum)
    a_carry = u64(a_sum >> 64)
    b_carry = u64(b_sum >> 64)
  }

  (a_carry, b_carry)
}

// Undoes `prepend_to`. The terms of a / b have to start with the run's.
pub inline fn Batch.remove_from(self, edit a: [u64], edit b: [u64]) {
  require a.size == b.size

  // The determinant is 1 or -1, so its low bits say which. Each call becomes a loop of its own.
  if @p *% @last_q -% @last_p *% @q == 1 {
    @apply_inverse(edit a, edit b, is_negated: false)
  } else {
    @apply_inverse(edit a, edit b, is_negated: true)
  }
}

inline fn Batch.apply_inverse(self, edit a: [u64], edit b: [u64], is_negated: Bool) {
  require a.size == b.size

  var a_carry = 0, b_carry = 0
  for i in 0..a.size {
    a_part = i128(@last_q) * a[i] - i128(@last_p) * b[i]
    b_part = i128(@p) * b[i] - i128(@q) * a[i]
    a_sum = if is_negated { a_carry - a_part } else { a_carry + a_part }
    b_sum = if is_negated { b_carry - b_part } else { b_carry + b_part }
    a[i] = u64.wrap(a_sum)
    b[i] = u64.wrap(b_sum)
    a_carry = Int(a_sum >> 64)
    b_carry = Int(b_sum >> 64)
  }
}

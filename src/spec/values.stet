// Says what has been read from some bytes in terms of the values whose keys they could be. None of
// this is compiled.

import ../format { Value, is_key }
import ./head as heads { Head }
import ./reading { fits, fits_no_key, has_head, holds_no_key }
import ./terms as series { Ratio, convergent, prepended, ratio }

pub spec fn head_of(value: Value) -> Head { heads.head_of(value.numerator, value.denominator) }

// Whether one of the bytes and a value's key is a prefix of the other.
pub spec fn is_related(bytes: [u8], value: Value) -> Bool {
  bytes.starts_with(value.key()) or value.key().starts_with(bytes)
}

// The ratio whose continued fraction is a value's terms, which is 1 more than its magnitude.
spec fn ratio_of(value: Value) -> Ratio {
  ratio(value.numerator.abs() + value.denominator, value.denominator)
}

// What's left of a value after its first `count` terms.
pub spec fn tail_of(value: Value, count: Int) -> Ratio { series.tail_after(ratio_of(value), count) }

// Whether a value has this sign, and starts with these terms.
pub spec fn has_terms(value: Value, head: Head) -> Bool {
  r = tail_of(value, head.terms.size)
  head.is_negative == (value.numerator < 0)
    and ratio_of(value) == prepended(head.terms, r)
    and r.above > 0
    and 0 <= r.below <= r.above
}

pub proof fn value_splits(value: Value, count: Int) {
  spec whole = head_of(value)
  spec r = tail_of(value, count)

  require 0 <= count <= whole.terms.size

  claim has_terms(value, whole.first(count))
  claim if r.below == 0 {
    count == whole.terms.size
  } else {
    count < whole.terms.size and whole.terms[count] == r.above / r.below
  }

  claim if r.above == r.below { count == 0 and not whole.is_negative }

  series.ratio_splits(ratio_of(value), count)
}

pub proof fn related_bytes_fit(bytes: [u8], value: Value) {
  claim head_of(value).is_whole() and head_of(value).key() == value.key()
  claim fits(bytes, head_of(value)) == is_related(bytes, value)

  heads.every_value_has_a_head(value.numerator, value.denominator)
}

pub proof fn failures_rule_out_values(bytes: [u8]) {
  claim if fits_no_key(bytes) { holds_no_key(bytes) }
  claim every value: Value {
    if fits_no_key(bytes) { not is_related(bytes, value) }
  } by {
    related_bytes_fit(bytes, value)
  }

  claim every value: Value {
    if holds_no_key(bytes) { not bytes.starts_with(value.key()) }
  }

  claim if holds_no_key(bytes) { not is_key(bytes) }
}

pub proof fn key_settles_the_value(bytes: [u8], head: Head) {
  require head.is_whole(), bytes.starts_with(head.key())

  claim head.denominator() > 0 and format.key(head.numerator(), head.denominator()) == head.key()
  claim is_key(head.key()) and is_key(bytes) == (bytes.size == head.key().size)
  claim every value: Value {
    if is_related(bytes, value) {
      value.key() == head.key() and value.reduces_to(head.numerator(), head.denominator())
    }
  }

  heads.every_whole_head_has_a_value(head)
  reading.keys_are_unique(bytes, head)
  prove every value: Value {
    if is_related(bytes, value) {
      value.key() == head.key() and value.reduces_to(head.numerator(), head.denominator())
    }
  } by {
    related_bytes_fit(bytes, value)
    heads.heads_are_in_lowest_terms(value.numerator, value.denominator)
  }
}

// No value is shorter than that of its first terms.
pub proof fn long_heads_have_long_values(bytes: [u8], head: Head) {
  require has_head(bytes, head)

  claim every value: Value {
    if bytes.starts_with(value.key()) {
      convergent(head.terms).above <= value.numerator.abs() + value.denominator
    }
  } by {
    related_bytes_fit(bytes, value)
    reading.heads_are_unique(bytes, head, head_of(value))
    heads.heads_are_in_lowest_terms(value.numerator, value.denominator)
    series.terms_bound_the_convergent(head_of(value).terms, head.terms.size)
  }
}

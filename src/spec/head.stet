// Describes a key by its sign and terms, which is how the writer and the reader see it, and ties
// that to the format. None of this is compiled.

import ../format { code, end_mark, inverted, packed, term_bits }
import ./bits { flipped, flipping_a_join, packing_keeps_bits }
import ./terms { Ratio, are_canonical, convergent, ratio, terms_of }
import ./terms as series

// A key's sign, and some or all of its terms.
pub spec data Head { is_negative: Bool, terms: List<Int> }

pub spec fn Head.with_term(self, term: Int) -> Head {
  Head { is_negative: @is_negative, terms: @terms + [term] }
}

pub spec fn Head.with_terms(self, more: [Int]) -> Head {
  Head { is_negative: @is_negative, terms: @terms + more }
}

pub spec fn Head.first(self, count: Int) -> Head {
  require 0 <= count <= @terms.size

  Head { is_negative: @is_negative, terms: @terms[..count] }
}

// Whether the next term is inverted.
pub spec fn Head.is_inverted(self) -> Bool { @is_negative != (@terms.size % 2 == 1) }

pub spec fn Head.bits(self) -> [Bool] {
  opaque

  claim result.size > @terms.size and result[0] == not @is_negative
  decreases @terms.size

  if @terms.size == 0 { return [not @is_negative] }
  front = @first(@terms.size - 1)
  front.bits() + flipped(front.is_inverted(), code(@terms[@terms.size - 1]))
}

pub spec fn Head.ended(self) -> [Bool] { @bits() + flipped(@is_inverted(), end_mark()) }

// The key that has just these terms.
pub spec fn Head.key(self) -> [u8] { packed(@ended()) }

// Whether a key may end here.
pub spec fn Head.is_whole(self) -> Bool {
  are_canonical(@terms) and not (@is_negative and @terms == [1])
}

// The sign and all the terms of numerator / denominator.
pub spec fn head_of(numerator: Int, denominator: Int) -> Head {
  Head {
    is_negative: numerator < 0,
    terms: terms_of(ratio(numerator.abs() + denominator, denominator)),
  }
}

pub proof fn bits_with_term(head: Head, term: Int) {
  claim head.with_term(term).bits() == head.bits() + flipped(head.is_inverted(), code(term))
  claim head.with_term(term).is_inverted() == not head.is_inverted()
}

proof fn format_continues(head: Head, r: Ratio) {
  claim head.with_terms(terms_of(r)).ended()
    == head.bits() + flipped(head.is_inverted(), term_bits(r.above, r.below))
  decreases r.below

  if r.below > 0 {
    term = r.above / r.below
    rest = ratio(r.below, r.above % r.below)
    format_continues(head.with_term(term), rest)
    bits_with_term(head, term)
  }
}

pub proof fn every_value_has_a_head(numerator: Int, denominator: Int) {
  require denominator > 0

  claim head_of(numerator, denominator).key() == format.key(numerator, denominator)
  claim head_of(numerator, denominator).is_whole()

  sign = Head { is_negative: numerator < 0, terms: [] }
  r = ratio(numerator.abs() + denominator, denominator)
  format_continues(sign, r)
  series.euclid_is_canonical(r)
}

// The value of a whole head, in lowest terms.
pub spec fn Head.numerator(self) -> Int {
  magnitude = convergent(@terms).above - convergent(@terms).below
  if @is_negative { -magnitude } else { magnitude }
}

pub spec fn Head.denominator(self) -> Int { convergent(@terms).below }

pub proof fn every_whole_head_has_a_value(head: Head) {
  require head.is_whole()

  claim head.denominator() > 0
  claim head_of(head.numerator(), head.denominator()) == head
  claim format.key(head.numerator(), head.denominator()) == head.key()

  series.canonical_terms_are_found(head.terms)
  every_value_has_a_head(head.numerator(), head.denominator())
}

// However a value is written, its parts are a multiple of those that its terms give.
pub proof fn heads_are_in_lowest_terms(numerator: Int, denominator: Int) {
  require denominator > 0

  spec head = head_of(numerator, denominator)

  claim head.numerator() * denominator == numerator * head.denominator()
  claim 0 < head.denominator() <= denominator and head.numerator().abs() <= numerator.abs()

  r = ratio(numerator.abs() + denominator, denominator)
  series.ratio_splits(r, head.terms.size)
  end = series.tail_after(r, head.terms.size)
  prove end.below == 0
  series.prepending_is_linear(head.terms, end)
}

pub proof fn outer_bytes_are_free(numerator: Int, denominator: Int) {
  require denominator > 0

  claim format.key(numerator, denominator).size > 0
  claim 0x08 <= format.key(numerator, denominator)[0] <= 0xf7

  r = ratio(numerator.abs() + denominator, denominator)
  all = term_bits(r.above, r.below)
  prove not all[0]
    or (all.size > 1 and not all[1])
    or (all.size > 2 and not all[2])
    or (all.size > 3 and not all[3])
}

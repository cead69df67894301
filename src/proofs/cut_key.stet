part of cut_key

// Values that have the same first terms are in the order of their tails, or in the opposite order
// if the next term is inverted.
proof fn tails_order_values(head: Head, value: Value, limit: Fraction, limit_tail: Ratio) {
  require values.has_terms(value, head)
  require is_written_as(limit, head.is_negative, prepended(head.terms, limit_tail))

  spec gap = difference(values.tail_of(value, head.terms.size), limit_tail)

  claim value.difference(limit.value()) == if head.is_inverted() { -gap } else { gap }

  series.prepending_alternates_order(head.terms, values.tail_of(value, head.terms.size), limit_tail)
}

proof fn tail_is_at_least(head: Head, cut: CutTerm, value: Value, missing: Int, term: Int) {
  require cut.admits(head, value), missing <= cut.fewest_missing
  require term == cut.leading.value() * big.power(2, missing)

  spec r = values.tail_of(value, head.terms.size)

  claim difference(r, ratio(term, 1)) >= 0
  claim if term == 1 and not cut.can_end_with_one { difference(r, ratio(term, 1)) > 0 }

  big.power_of_two_is_monotonic(missing, cut.fewest_missing)
}

proof fn tail_is_less(head: Head, cut: CutTerm, value: Value, beyond: Int) {
  require cut.admits(head, value)
  require cut.most_missing is some(missing)
    and beyond == (cut.leading.value() + 1) * big.power(2, missing)

  spec r = values.tail_of(value, head.terms.size)

  claim difference(r, ratio(beyond, 1)) < 0
}

// Why a CutTerm is true of every value whose key starts with the bytes.

part of reader

// Filling the missing bits with zeros and with ones gives the narrowest and the widest header.
proof fn fillers_bound_the_width(bits: [Bool], narrowest: Header, widest: Header, width: Int) {
  require narrowest.starts(filled(bits, false)), widest.starts(filled(bits, true))
  require width >= 1, strings.agree(bits, format.header(width))

  claim if narrowest is :term(_, count) { count < width } else { width > 1 << 57 }
  claim if widest is :term(_, count) { width <= count + 1 }

  header_has_its_place(narrowest, filled(bits, false), width)
  header_has_its_place(widest, filled(bits, true), width)
  prove strings.common_size(format.header(width), filled(bits, false)) >= 0
  prove strings.common_size(filled(bits, true), format.header(width)) >= 0
}

proof fn ones_complete_the_end(bits: [Bool], widest: Header) {
  require widest.starts(filled(bits, true)), strings.agree(bits, format.end_mark())

  claim widest is :end
}

// The digits of a cut term that come before the bytes run out.
spec fn digits_present(bits: [Bool], narrowest: Header) -> [Bool] {
  if narrowest is :term(size, _) { bits[min(size, bits.size)..] } else { [] }
}

proof fn some_digits_are_missing(bits: [Bool], narrowest: Header, widest: Header) {
  require narrowest.starts(filled(bits, false)), widest.starts(filled(bits, true)), is_cut(bits)

  spec present = digits_present(bits, narrowest)

  claim if narrowest is :term(_, count) { present.size <= count }
  claim if widest is :term(_, count) { present.size <= count }

  if narrowest is :term(size, count) and size < bits.size {
    fillers_bound_the_width(bits, narrowest, widest, count + 1)
  }
}

proof fn cut_bounds_the_term(bits: [Bool], narrowest: Header, widest: Header, term: Int) {
  require narrowest.starts(filled(bits, false)), widest.starts(filled(bits, true)), is_cut(bits)
  require term >= 1, strings.agree(bits, format.code(term))

  spec present = digits_present(bits, narrowest)
  spec fewest = if narrowest is :term(_, count) { Int(count) } else { 1 << max_width_digits }

  claim number(present) * big.power(2, fewest - present.size) <= term
  claim if widest is :term(_, count) {
    term < (number(present) + 1) * big.power(2, count - present.size)
  }

  digits = format.digits(term)
  own = format.header(digits.size + 1)

  fillers_bound_the_width(bits, narrowest, widest, digits.size + 1)
  if narrowest is :term(size, count) and size < bits.size {
    // The header is all there, so it's this term's.
    found = format.header(count + 1)
    if count < digits.size {
      format.headers_keep_order(count + 1, digits.size + 1)
      strings.agreeing_bits_have_no_order(found, own)
    }
  }

  strings.leading_digits_bound_a_number(number(present), term)
  scaled_powers_keep_order(number(present), fewest - present.size, digits.size - present.size)
  if widest is :term(_, count) {
    scaled_powers_keep_order(number(present) + 1, digits.size - present.size, count - present.size)
  }
}

proof fn scaled_powers_keep_order(factor: Int, smaller: Int, larger: Int) {
  require factor >= 0, smaller <= larger

  claim factor * big.power(2, smaller) <= factor * big.power(2, larger)
}

proof fn cut_admits_the_value(
  bytes: [u8],
  head: Head,
  narrowest: Header,
  widest: Header,
  cut: CutTerm,
  value: Value,
) {
  spec bits = bits_after(bytes, head)
  spec present = digits_present(bits, narrowest)

  require has_head(bytes, head), is_cut(bits), values.is_related(bytes, value)
  require narrowest.starts(filled(bits, false)), widest.starts(filled(bits, true))
  require cut.follows(head), cut.leading.value() == number(present)
  require cut.fewest_missing + present.size
    == if narrowest is :term(_, count) { Int(count) } else { 1 << max_width_digits }
  require if cut.most_missing is some(missing) {
    widest is :term(_, count) and missing == count - present.size
  }

  require cut.can_be_end == (widest is :end and head.is_whole())

  claim cut.admits(head, value)

  whole = values.head_of(value)
  count = head.terms.size
  r = values.tail_of(value, count)
  values.related_bytes_fit(bytes, value)
  reading.heads_are_unique(bytes, head, whole)
  values.value_splits(value, count)
  if r.below == 0 {
    ones_complete_the_end(bits, widest)
  } else {
    cut_bounds_the_term(bits, narrowest, widest, whole.terms[count])
  }
}

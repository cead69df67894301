part of reader

// Words and bytes.

proof fn inverting_a_word(word: u64, inversion: u64) {
  require inversion == 0 or inversion == u64.max_value()

  claim word_bits(word ^ inversion) == flipped(inversion != 0, word_bits(word))
}

proof fn filling_a_word(stored: u64, missing: u64, inversion: u64, filler: u64) {
  require inversion == 0 or inversion == u64.max_value(), filler == 0 or filler == u64.max_value()

  spec word = stored ^ inversion ^ (missing & (filler ^ inversion))

  claim every i in 0..64 {
    word_bits(word)[i]
      == (word_bits(stored)[i] != if word_bits(missing)[i] { filler != 0 } else { inversion != 0 })
  }

  prove every k in 0..64 {
    has_bit(word, k)
      == (has_bit(stored, k) != if has_bit(missing, k) { filler != 0 } else { inversion != 0 })
  } by bits
}

proof fn mask_has_low_bits(present: Int) {
  require 0 <= present <= 64

  spec mask = if present == 64 { u64(0) } else { u64.max_value() >> present }

  claim every i in 0..64 { word_bits(mask)[i] == (i >= present) }
}

proof fn shifting_drops_bits(word: u64, shift: Int) {
  require 0 <= shift < 64

  claim every i in 0..64 {
    word_bits(word <<% shift)[i] == (i + shift < 64 and word_bits(word)[i + shift])
  }

  prove every k in 0..64 { has_bit(word <<% shift, k) == has_bit(word, k - shift) } by bits
}

proof fn last_bytes_are_loaded(bytes: [u8], at: Int, word: u64) {
  spec first = at / 8

  require at >= 0, first < bytes.size <= first + 8
  require every k in 0..8 { u8.wrap(word >> (8 * k)) == (bytes[first..].get(k) else 0) }

  claim every i in 0..64 {
    word_bits(word.swap_bytes() <<% (at % 8))[i] == bit_at(bytes, at + i)
  }

  prove every i in 0..64 {
    has_bit(word.swap_bytes(), 63 - i) == has_bit(u8.wrap(word >> (8 * (i / 8))), 7 - i % 8)
  } by bits

  prove every i in 0..64 {
    word_bits(word.swap_bytes())[i] == bit_at(bytes, 8 * first + i)
  }

  shifting_drops_bits(word.swap_bytes(), at % 8)
}

proof fn nine_bytes_are_loaded(bytes: [u8], at: Int) {
  spec (first, shift) = (at / 8, at % 8)

  require at >= 0, first + 8 < bytes.size

  spec word = (bytes.load_be64(first) <<% shift) | (u64(bytes[first + 8]) >> (8 - shift))

  claim every i in 0..64 { word_bits(word)[i] == bit_at(bytes, at + i) }

  (high, low) = (bytes.load_be64(first), bytes[first + 8])
  prove every i in 0..64 { word_bits(high)[i] == bit_at(bytes, 8 * first + i) }

  joining_a_byte(high, low, shift)
}

proof fn joining_a_byte(high: u64, low: u8, shift: Int) {
  require 0 <= shift < 8

  claim every k in 0..64 {
    has_bit((high <<% shift) | (u64(low) >> (8 - shift)), k)
      == if k >= shift { has_bit(high, k - shift) } else { has_bit(low, k + 8 - shift) }
  } by bits
}

proof fn leading_one_is_added(bits: u64, count: Int) {
  require 0 <= count < 64

  spec word = ((bits >> 1) | (u64(1) << 63)) >> (63 - count)

  claim word >= 1 and format.digits(word) == word_bits(bits)[..count]

  prove word >= 1 and word.bit_width() == count + 1 by bits
  strings.digits_of_word(word)
  prove every k in 0..64 {
    if k < count { has_bit(word, k) == has_bit(bits, k + 64 - count) }
  } by bits
}

proof fn leading_zeros_are_clear(word: u64) {
  claim every i in 0..word.leading_zeros() { not word_bits(word)[i] }
  claim if word.leading_zeros() < 64 { word_bits(word)[word.leading_zeros()] }
}

proof fn leading_ones_are_unary(word: u64) {
  spec ones = (~word).leading_zeros()

  claim every i in 0..ones { word_bits(word)[i] }
  claim if ones < 64 { not word_bits(word)[ones] }

  prove every k in 0..64 { has_bit(~word, k) != has_bit(word, k) } by bits
}

// Long terms.

// Whether `bits` ends with these limbs, the lowest of which comes last.
spec fn are_last_bits(limbs: [u64], bits: [Bool]) -> Bool {
  64 * limbs.size <= bits.size and every i in 0..limbs.size {
    word_bits(limbs[i]) == bits[bits.size - 64 * (i + 1)..bits.size - 64 * i]
  }
}

proof fn limbs_have_the_digits(limbs: [u64], top: u64, bits: [Bool]) {
  require are_last_bits(limbs, bits),
    top >= 1,
    format.digits(top) == bits[..bits.size - 64 * limbs.size]

  claim big.limbs_value(limbs + [top]) == number(bits)
  decreases limbs.size

  if limbs.size == 0 {
    strings.digits_give_the_number(top)
  } else {
    front = bits[..bits.size - 64]

    limbs_have_the_digits(limbs[1..], top, front)
    strings.digits_of_limbs(number(front), limbs[0])
    prove bits == front + word_bits(limbs[0])
  }
}

// Headers.

// Some bits, and then more of `filler` than any header can reach.
spec fn filled(bits: [Bool], filler: Bool) -> [Bool] {
  opaque

  claim result.size == bits.size + 320
  claim every i in 0..result.size {
    result[i] == if i < bits.size { bits[i] } else { filler }
  }

  range_list(0, bits.size + 320).map(i => if i < bits.size { bits[i] } else { filler })
}

spec fn Header.starts(self, bits: [Bool]) -> Bool {
  match self {
    :term(size, count) =>
      size == format.header(count + 1).size and begins(bits, format.header(count + 1))
    :enormous => bits.size > 60 and not bits[3] and every i in 0..61 { i == 3 or bits[i] }
    :end => begins(bits, format.end_mark())
  }
}

proof fn wide_header_is_read(bits: [Bool], run: Int, excess: Int) {
  require 0 <= run <= max_width_digits, excess >= 1, bits.size >= 2 * run + 5
  require every i in 0..run + 5 { bits[i] == (i != 3 and i != run + 4) }
  require format.digits(excess) == bits[run + 5..2 * run + 5]

  claim format.header(excess + 3).size == 2 * run + 5 and begins(bits, format.header(excess + 3))
}

// Where a header that's been read sorts among those of all widths.
proof fn header_has_its_place(found: Header, bits: [Bool], width: Int) {
  require found.starts(bits), width >= 1

  spec other = format.header(width)

  claim if found is :term(_, count) {
    (width >= count + 1 or format.precedes(other, bits))
      and (width <= count + 1 or format.precedes(bits, other))
  }

  claim if found is :enormous and width <= 1 << 57 { format.precedes(other, bits) }
  claim if found is :end { format.precedes(other, bits) }

  if found is :term(_, count) {
    own = format.header(count + 1)
    if width < count + 1 { strings.longer_strings_keep_order(other, own, other, bits) }

    if width > count + 1 { format.headers_keep_order(count + 1, width) }
  }

  if found is :enormous and width <= 1 << 57 {
    if width <= 3 {} else {
      run = format.digits(width - 3).size
      digits_are_few(width - 3, 57)
      strings.first_difference_decides(other, bits, run + 4)
    }
  }
}

proof fn digits_are_few(n: Int, limit: Int) {
  require n >= 1, 0 <= limit <= 64

  claim (format.digits(n).size < limit) == (n < 1 << limit)
  decreases n

  if n > 1 and limit > 0 { digits_are_few(n / 2, limit - 1) }
}

// Whatever the filler, a header says whether the bits hold a term, an end or neither.
proof fn header_settles_the_item(found: Header, bits: [Bool], filler: Bool) {
  require found.starts(filled(bits, filler)), bits.size <= 1 << 57

  spec is_term = found is :term(size, count) and size + count <= bits.size
  spec is_end = found is :end and bits.size >= 4

  claim if found is :term(size, count) and size <= bits.size {
    begins(bits, format.header(count + 1))
  }

  claim if is_end { begins(bits, format.end_mark()) }
  claim if not is_term and not is_end { is_cut(bits) }

  all = filled(bits, filler)
  if not is_term and not is_end {
    prove every width in 1..bits.size + 1 {
      if begins(bits, format.header(width)) { bits.size < format.header(width).size + width - 1 }
    } by {
      header_has_its_place(found, all, width)
      strings.agreeing_bits_have_no_order(format.header(width), all)
      strings.agreeing_bits_have_no_order(all, format.header(width))
    }
  }
}

// Items.

proof fn position_counts_terms(head: Head) {
  claim (head.bits().size == 1) == (head.terms.size == 0)
  claim if head.terms.last() == 1 { (head.bits().size == 2) == (head.terms.size == 1) }
}

proof fn term_is_next(reader: Reader, size: Int, digits: Digits) {
  spec rest = bits_after(reader.bytes, reader.head)
  spec term = number(digits.bits(reader.stored))

  require reader.is_at_term(),
    digits.start == reader.at + size,
    digits.inversion == reader.inversion
  require size == format.header(digits.count + 1).size,
    begins(rest, format.header(digits.count + 1))
  require size + digits.count <= rest.size

  claim digits.bits(reader.stored) == rest[size..size + digits.count]
  claim has_head(reader.bytes, reader.head.with_term(term))
  claim reader.head.with_term(term).bits().size == digits.start + digits.count and size > 0
  claim (term == 1) == (digits.count == 0) and (term > u64.max_value()) == (digits.count >= 64)

  strings.orienting_flips_bits(reader.is_descending, reader.stored)
  reading.head_grows(reader.bytes, reader.head, term)
  digits_are_few(term, 64)
}

proof fn padding_is_leading_zeros(reader: Reader) {
  spec end = 8 * ((reader.at + 7) / 8)
  spec padding = if reader.is_descending { ~reader.window } else { reader.window }

  require reader.window_size >= end - reader.at

  claim (padding.leading_zeros() >= end - reader.at)
    == every i in reader.at..end { not bit_at(reader.bytes, i) }

  strings.orienting_flips_bits(reader.is_descending, reader.stored)
  prove every k in 0..64 { has_bit(~reader.window, k) != has_bit(reader.window, k) } by bits
  prove every i in reader.at..end { bit_at(reader.bytes, i) == word_bits(padding)[i - reader.at] }
  leading_zeros_are_clear(padding)
}

proof fn code_splits(bits: u64, header_size: Int, count: Int) {
  require header_size >= 1, count >= 0, header_size + count <= lookup_bits

  spec digits = (bits <<% (63 - count)) <<% 1

  claim strings.low_bits(bits, header_size + count)
    == strings.low_bits(bits >> count, header_size) + word_bits(digits)[..count]

  prove every k in 0..64 { has_bit(bits >> count, k) == has_bit(bits, k + count) } by bits
}

proof fn short_entry_is_a_code(table: ShortTerms, word: u64, short: ShortTerm) {
  require short == table.slots[Int(word >> (64 - lookup_bits))], short.size < 64

  claim short.term >= 1 and short.size > 0
  claim format.code(short.term) == word_bits(word)[..short.size]

  top_bits_are_low_bits(word, short.size)
}

proof fn top_bits_are_low_bits(word: u64, size: Int) {
  require 1 <= size <= lookup_bits

  spec top = (word >> (64 - lookup_bits)) >> (lookup_bits - size)

  claim strings.low_bits(top, size) == word_bits(word)[..size]

  prove every k in 0..64 {
    if k < size { has_bit(top, k) == has_bit(word, k + 64 - size) }
  } by bits
}

proof fn short_term_is_next(table: ShortTerms, reader: Reader, short: ShortTerm) {
  require reader.is_at_term(), short.size <= reader.window_size
  require short == table.slots[Int((reader.window ^ reader.inversion) >> (64 - lookup_bits))]

  claim short.term >= 1
    and short.size > 0
    and has_head(reader.bytes, reader.head.with_term(short.term))
  claim reader.head.with_term(short.term).bits().size == reader.at + short.size
  claim every i in 0..reader.window_size - short.size {
    word_bits(reader.window <<% short.size)[i] == bit_at(reader.stored, reader.at + short.size + i)
  }

  short_entry_is_a_code(table, reader.window ^ reader.inversion, short)
  inverting_a_word(reader.window, reader.inversion)
  strings.orienting_flips_bits(reader.is_descending, reader.stored)

  reading.head_grows(reader.bytes, reader.head, short.term)
  shifting_drops_bits(reader.window, short.size)
}

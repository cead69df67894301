// What the terms at the start of some bytes say about the keys that those bytes could be part of.
// None of this is compiled.

import ../format { code, end_mark, header }
import ./bits as strings { agree, begins, flipped, unpacked }
import ./head as heads { Head }
import ./terms { are_positive }

// Whether the bytes start with this sign and these terms.
pub spec fn has_head(bytes: [u8], head: Head) -> Bool {
  are_positive(head.terms) and begins(unpacked(bytes), head.bits())
}

// The bits after a head, with any inversion of the next term undone.
pub spec fn bits_after(bytes: [u8], head: Head) -> [Bool] {
  flipped(head.is_inverted(), unpacked(bytes)[min(head.bits().size, 8 * bytes.size)..])
}

// Whether some bits run out before they hold a whole term or an end.
pub spec fn is_cut(bits: [Bool]) -> Bool {
  not begins(bits, end_mark()) and every width in 1..bits.size + 1 {
    if begins(bits, header(width)) { bits.size < header(width).size + width - 1 }
  }
}

// Whether the bytes are a value's key, or one that's been cut short, or one with more after it.
pub spec fn fits(bytes: [u8], whole: Head) -> Bool {
  whole.is_whole() and (bytes.starts_with(whole.key()) or whole.key().starts_with(bytes))
}

pub spec fn fits_no_key(bytes: [u8]) -> Bool {
  opaque

  every whole: Head { not fits(bytes, whole) }
}

pub spec fn holds_no_key(bytes: [u8]) -> Bool {
  every whole: Head {
    if whole.is_whole() { not bytes.starts_with(whole.key()) }
  }
}

// The code that comes after a key's first `count` terms.
pub spec fn code_after(whole: Head, count: Int) -> [Bool] {
  if 0 <= count < whole.terms.size { code(whole.terms[count]) } else { end_mark() }
}

pub proof fn keys_are_not_empty() {
  claim every whole: Head { whole.key().size > 0 }
}

pub proof fn head_grows(bytes: [u8], head: Head, term: Int) {
  require has_head(bytes, head), term >= 1, begins(bits_after(bytes, head), code(term))

  claim has_head(bytes, head.with_term(term))
  claim head.with_term(term).bits().size == head.bits().size + code(term).size

  heads.bits_with_term(head, term)
}

proof fn key_has_its_heads(whole: Head, count: Int) {
  require 0 <= count <= whole.terms.size

  spec front = whole.first(count)

  claim begins(whole.ended(), front.bits() + flipped(front.is_inverted(), code_after(whole, count)))

  decreases whole.terms.size - count

  if count < whole.terms.size {
    key_has_its_heads(whole, count + 1)
    heads.bits_with_term(front, whole.terms[count])
  }
}

proof fn next_code_agrees(bytes: [u8], whole: Head, count: Int) {
  require 0 <= count <= whole.terms.size, agree(unpacked(bytes), whole.ended())

  claim agree(bits_after(bytes, whole.first(count)), code_after(whole, count))

  key_has_its_heads(whole, count)
}

// No code is a prefix of another, or of the end.
proof fn codes_are_told_apart(term: Int, other: Int) {
  require term >= 1, other >= 1

  claim if agree(code(term), code(other)) { term == other }
  claim not agree(code(term), end_mark())

  if term < other { format.codes_keep_order(term, other) }
  if other < term { format.codes_keep_order(other, term) }
  prove strings.common_size(code(term), code(other)) >= 0
    and strings.common_size(code(other), code(term)) >= 0
}

proof fn fitting_bytes_agree(bytes: [u8], whole: Head) {
  require fits(bytes, whole)

  claim agree(unpacked(bytes), whole.ended())
  claim whole.key().size == (whole.ended().size + 7) / 8

  strings.padding_completes_bytes(whole.key(), whole.ended())
}

// The terms that are read from some bytes are the first ones of any key that the bytes fit.
pub proof fn heads_are_unique(bytes: [u8], head: Head, whole: Head) {
  require has_head(bytes, head), fits(bytes, whole)

  spec count = head.terms.size

  claim count <= whole.terms.size and head == whole.first(count)
  claim agree(bits_after(bytes, head), code_after(whole, count))

  decreases head.terms.size

  fitting_bytes_agree(bytes, whole)
  if count > 0 {
    front = head.first(count - 1)
    term = head.terms[count - 1]
    heads_are_unique(bytes, front, whole)
    prove begins(bits_after(bytes, front), code(term))

    codes_are_told_apart(term, if count <= whole.terms.size { whole.terms[count - 1] } else { 1 })
  }

  next_code_agrees(bytes, whole, count)
}

// Bytes that have an end fit only the key that has just the terms before it.
pub proof fn end_settles_the_key(bytes: [u8], head: Head, whole: Head) {
  require has_head(bytes, head), begins(bits_after(bytes, head), end_mark()), fits(bytes, whole)

  claim whole == head and bytes.starts_with(head.key())

  heads_are_unique(bytes, head, whole)
  if head.terms.size < whole.terms.size { codes_are_told_apart(whole.terms[head.terms.size], 1) }
  fitting_bytes_agree(bytes, whole)
}

// After its end, a key has zeros up to a whole byte.
pub proof fn end_completes_the_key(bytes: [u8], head: Head) {
  require has_head(bytes, head), begins(bits_after(bytes, head), end_mark())

  spec size = head.bits().size + 4
  spec is_padded = every i in size..8 * ((size + 7) / 8) { not strings.bit_at(bytes, i) }

  claim head.key().size == (size + 7) / 8
  claim bytes.starts_with(head.key()) == is_padded
  claim if not (head.is_whole() and is_padded) { fits_no_key(bytes) }

  strings.padding_completes_bytes(bytes, head.ended())

  prove every whole: Head {
    if fits(bytes, whole) { whole == head and bytes.starts_with(head.key()) }
  } by {
    end_settles_the_key(bytes, head, whole)
  }
}

// Bytes that start with a key fit no other.
pub proof fn keys_are_unique(bytes: [u8], head: Head) {
  require head.is_whole(), bytes.starts_with(head.key())

  claim every whole: Head {
    if fits(bytes, whole) { whole == head }
  }

  strings.padding_completes_bytes(bytes, head.ended())
  prove every whole: Head {
    if fits(bytes, whole) { whole == head }
  } by {
    end_settles_the_key(bytes, head, whole)
  }
}

pub proof fn cut_bytes_hold_no_key(bytes: [u8], head: Head) {
  require has_head(bytes, head), is_cut(bits_after(bytes, head))

  claim holds_no_key(bytes)

  prove every whole: Head {
    if whole.is_whole() { not bytes.starts_with(whole.key()) }
  } by {
    if bytes.starts_with(whole.key()) {
      (count, rest) = (head.terms.size, bits_after(bytes, head))
      heads_are_unique(bytes, head, whole)
      key_has_its_heads(whole, count)
      fitting_bytes_agree(bytes, whole)
    }
  }
}

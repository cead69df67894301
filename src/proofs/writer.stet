part of writer

proof fn aligning(bits: u64, size: WordWidth, is_inverted: Bool, aligned: u64) {
  require aligned == (bits ^ (if is_inverted { u64.max_value() } else { u64(0) })) <<% (64 - size)

  claim word_bits(aligned)[..size] == flipped(is_inverted, low_bits(bits, size))
  claim size == 64 or aligned <<% size == 0 by bits
}

// The top `size` bits of `aligned` follow those that are pending, and may spill into a second word.
proof fn gathering(pending: u64, pending_size: PendingSize, aligned: u64, size: WordWidth) {
  require pending <<% pending_size == 0, size == 64 or aligned <<% size == 0

  spec first = pending | (aligned >> pending_size)
  spec second = (aligned <<% 1) <<% (63 - pending_size)
  spec total = pending_size + size
  spec all = word_bits(pending)[..pending_size] + word_bits(aligned)[..size]

  claim if total < 64 { first <<% total == 0 } else { second <<% (total - 64) == 0 } by bits
  claim if total < 64 { word_bits(first)[..total] == all }
  claim if total >= 64 { word_bits(first) + word_bits(second)[..total - 64] == all }

  prove every k in 0..64 {
    has_bit(first, k)
      == if k + pending_size >= 64 {
        has_bit(pending, k)
      } else {
        has_bit(aligned, k + pending_size)
      }
  } by bits
}

proof fn last_word(out: [u8], pending: u64, size: PendingSize) {
  require pending <<% size == 0

  claim format.packed(unpacked(out) + word_bits(pending)[..size])
    == out + pending.be_bytes()[..(size + 7) / 8]

  bytes: [u8] = pending.be_bytes()
  bits = word_bits(pending)[..size]
  strings.stored_word_keeps_bits(bytes, pending)
  prove every k in 0..64 {
    if k + size < 64 { not has_bit(pending, k) }
  } by bits

  strings.padding_completes_bytes(bytes, bits)
  strings.packing_after_bytes(out, bits)
}

proof fn long_header(is_inverted: Bool, excess: u64, run: Code) {
  require excess >= 1, run.size == excess.bit_width(), run.string() == format.unary(run.size - 1)

  claim flipped(is_inverted, format.header(excess + 3))
    == flipped(is_inverted, header.escape.string())
      + flipped(is_inverted, run.string())
      + flipped(is_inverted, low_bits(excess, run.size - 1))

  strings.digits_of_word(excess)
}

// The digits of a number without its lowest `at` limbs.
spec fn digits_from(limbs: [u64], at: Int) -> [Bool] {
  require 0 <= at <= limbs.size

  format.digits(big.limbs_value(limbs[at..]))
}

proof fn top_limb_digits(limbs: [u64]) {
  require limbs.size > 0, limbs[limbs.size - 1] != 0

  spec top = limbs[limbs.size - 1]

  claim digits_from(limbs, limbs.size - 1) == low_bits(top, top.bit_width() - 1)

  strings.digits_of_word(top)
}

proof fn next_limb_digits(is_inverted: Bool, limbs: [u64], at: Int) {
  require 0 <= at < limbs.size - 1, limbs[limbs.size - 1] != 0

  claim digits_from(limbs, at).size == digits_from(limbs, at + 1).size + 64
  claim flipped(is_inverted, digits_from(limbs, at))
    == flipped(is_inverted, digits_from(limbs, at + 1))
      + flipped(is_inverted, low_bits(limbs[at], 64))

  high = limbs[at + 1..]
  big.value_split_at_limb(high, high.size - 1)
  strings.digits_of_limbs(big.limbs_value(high), limbs[at])
}

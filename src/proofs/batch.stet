part of batch

// Whether `limbs`, with `carry` above them, are m * a + n * b.
spec fn is_combination(limbs: [u64], carry: Int, m: Int, a: [u64], n: Int, b: [u64]) -> Bool {
  opaque

  limbs_value(limbs) + big.place_value(2 * limbs.size) * carry
    == m * limbs_value(a) + n * limbs_value(b)
}

proof fn combining_a_limb(done: [u64], carry: Int, m: Int, a: [u64], n: Int, b: [u64], sum: i128) {
  spec i = done.size

  require i < a.size, i < b.size, is_combination(done, carry, m, a[..i], n, b[..i])
  require sum == m * a[i] + n * b[i] + carry

  claim is_combination(done + [u64.wrap(sum)], sum >> 64, m, a[..i + 1], n, b[..i + 1])

  big.prefix_value_step(a, i)
  big.value_after_push(done, u64.wrap(sum))
  big.limb_and_carry_value(i, u64.wrap(sum), sum >> 64, sum)
}

proof fn nothing_is_carried_out(limbs: [u64], carry: Int, m: Int, a: [u64], n: Int, b: [u64]) {
  spec total = m * limbs_value(a) + n * limbs_value(b)

  require is_combination(limbs, carry, m, a, n, b), 0 <= total < big.place_value(2 * limbs.size)

  claim limbs_value(limbs) == total

  big.value_upper_bound(limbs)
}

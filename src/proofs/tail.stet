part of tail

pub proof fn size_bounds_value(limbs: [u64]) {
  claim limbs_value(limbs) < place_value(2 * limbs.size)
  claim if limbs.size > 0 {
    (limbs[limbs.size - 1] != 0) == (limbs_value(limbs) >= place_value(2 * (limbs.size - 1)))
  }
}

// Nats that are in order meet the `require` of `Tail.new`.
pub proof fn larger_is_no_shorter(above: Nat, below: Nat) {
  claim (above.limbs.size > 0) == (above.value() > 0)
  claim if below.value() <= above.value() { below.limbs.size <= above.limbs.size }

  size_bounds_value(above.limbs)
  size_bounds_value(below.limbs)
  if below.limbs.size > above.limbs.size {
    big.place_value_of_sum(2 * above.limbs.size, 2 * (below.limbs.size - 1 - above.limbs.size))
  }
}

proof fn zeros_add_nothing(limbs: [u64], size: Int) {
  require 0 <= size <= limbs.size, every i in size..limbs.size { limbs[i] == 0 }

  claim limbs_value(limbs[..size]) == limbs_value(limbs)
}

proof fn batch_takes_less_than_a_limb(batch: Batch, r: Ratio) {
  spec rest = removed(batch.terms, r)

  require rest.is_proper()

  claim r.above <= (1 << 63) * rest.above

  series.removing_undoes_prepending(batch.terms, r)
  series.prepending_is_linear(batch.terms, rest)
  prove batch.p * rest.above <= (1 << 62) * rest.above
  prove batch.last_p * rest.below <= (1 << 62) * rest.below
}

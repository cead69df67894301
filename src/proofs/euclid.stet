// Why the terms that are found from a number's top bits are those of the whole number.

part of euclid

spec fn scaled(r: Ratio, factor: Int) -> Ratio { ratio(factor * r.above, factor * r.below) }

// Whether each part of `r` is within `error` of that part of `guess`, which is counted in `unit`s.
spec fn is_near(r: Ratio, guess: Ratio, unit: Int, error: Int) -> Bool {
  -error <= r.above - unit * guess.above <= error
    and -error <= r.below - unit * guess.below <= error
}

// Whether these terms leave a remainder that's at least `margin` from both 0 and its divisor.
spec fn has_margin(terms: [Int], dividend: u64, divisor: u64) -> Bool {
  rest = removed(terms, ratio(dividend, divisor))
  are_positive(terms)
    and (terms.size == 0 or (rest.below >= margin and rest.above - rest.below >= margin))
}

// Whether a run takes up no more than half of a batch.
spec fn is_short(terms: [Int]) -> Bool {
  convergent(terms).above + previous(terms).above < 1 << 31
    and convergent(terms).below + previous(terms).below < 1 << 31
}

proof fn rounds_are_short(terms: [Int], dividend: u64, divisor: u64) {
  require has_margin(terms, dividend, divisor)

  claim is_short(terms)
  claim convergent(terms).above >= 0 and convergent(terms).below >= 0
  claim previous(terms).above >= 0 and previous(terms).below >= 0

  series.prepending_grows(terms, ratio(1, 0))
  series.prepending_grows(terms, ratio(0, 1))
  if terms.size > 0 {
    rest = removed(terms, ratio(dividend, divisor))
    series.removing_undoes_prepending(terms, ratio(dividend, divisor))
    series.prepending_is_linear(terms, rest)

    // The round's words are this matrix times two numbers that are each at least the margin.
    prove convergent(terms).above * rest.above >= convergent(terms).above * (1 << 33)
  }
}

proof fn removing_multiplies_error(terms: [Int], r: Ratio, guess: Ratio, unit: Int, error: Int) {
  require are_positive(terms), is_near(r, guess, unit, error)

  spec above_limit = error * (previous(terms).above + previous(terms).below)
  spec below_limit = error * (convergent(terms).above + convergent(terms).below)

  claim -above_limit <= removed(terms, r).above - unit * removed(terms, guess).above <= above_limit
  claim -below_limit <= removed(terms, r).below - unit * removed(terms, guess).below <= below_limit

  decreases terms.size

  if terms.size > 0 {
    front = terms[..terms.size - 1]
    term = terms[terms.size - 1]
    removing_multiplies_error(front, r, guess, unit, error)
    series.next_convergent(front, term)
    limit = error * (convergent(front).above + convergent(front).below)
    off = removed(front, r).below - unit * removed(front, guess).below

    // The last term multiplies the error that the earlier ones left.
    prove -(term * limit) <= term * off <= term * limit
  }
}

// If a round's words are within 2 of the true numbers, its terms are theirs too.
proof fn margin_suffices(terms: [Int], dividend: u64, divisor: u64, r: Ratio, unit: Int) {
  require has_margin(terms, dividend, divisor), unit > 0
  require is_near(r, ratio(dividend, divisor), unit, 2 * unit)

  claim if terms.size > 0 {
    removed(terms, r).is_proper() and removed(terms, r).above >= unit * (1 << 33)
  }

  if terms.size > 0 {
    rounds_are_short(terms, dividend, divisor)
    removing_multiplies_error(terms, r, ratio(dividend, divisor), unit, 2 * unit)
    weight = convergent(terms).above
      + convergent(terms).below
      + previous(terms).above
      + previous(terms).below

    // The remainder and its divisor are off by at most 2 * weight units together, which is less
    // than the margin.
    prove unit * weight < unit * (1 << 32)
  }
}

proof fn round_continues(
  earlier: [Int],
  found: [Int],
  dividend: u64,
  divisor: u64,
  larger: u64,
  smaller: u64,
) {
  require are_positive(earlier), is_short(earlier), are_positive(found)
  require ratio(larger, smaller) == removed(found, ratio(dividend, divisor)), 0 < smaller <= larger
  require larger % smaller >= margin, smaller - larger % smaller >= margin

  spec longer = found + [Int(larger / smaller)]

  claim larger / smaller >= 1 and has_margin(longer, dividend, divisor)
  claim removed(longer, ratio(dividend, divisor)) == ratio(smaller, larger % smaller)

  // A batch has room for two rounds.
  claim convergent(earlier + longer).above < 1 << 62

  rounds_are_short(longer, dividend, divisor)
  series.prepending_twice(earlier, longer, ratio(1, 0))
  series.prepending_is_linear(earlier, convergent(longer))
  series.prepending_grows(earlier, ratio(1, 0))
  series.prepending_grows(earlier, ratio(0, 1))
  prove convergent(earlier).above * convergent(longer).above
    <= convergent(earlier).above * (1 << 31)
  prove previous(earlier).above * convergent(longer).below <= previous(earlier).above * (1 << 31)
}

proof fn scaling_keeps_terms(terms: [Int], r: Ratio, factor: Int) {
  require factor > 0

  claim removed(terms, scaled(r, factor)).is_proper() == removed(terms, r).is_proper()

  series.removing_is_linear(terms, r)
  series.removing_is_linear(terms, scaled(r, factor))
  prove removed(terms, scaled(r, factor)) == scaled(removed(terms, r), factor)
}

// The bits that a left shift moves out of a word.
spec fn spilled(word: u64, shift: Int) -> u64 {
  require 0 <= shift < 64

  (word >> 1) >> (63 - shift)
}

proof fn shifting_splits_a_word(word: u64, shift: Int) {
  require 0 <= shift < 64

  claim word * (1 << shift) == spilled(word, shift) * (1 << 64) + (word <<% shift)

  claim (word <<% shift) + (1 << shift) <= 1 << 64
}

proof fn leading_zeros_make_room(top: u64, lesser: u64) {
  require top != 0, lesser <= top

  claim top.leading_zeros() < 64
  claim spilled(lesser, top.leading_zeros()) == 0 by bits
  claim top <<% top.leading_zeros() >= 1 << 63 by bits
}

spec fn pair(above: [u64; 2], below: [u64; 2]) -> Ratio {
  ratio(above[0] + above[1] * (1 << 64), below[0] + below[1] * (1 << 64))
}

proof fn two_limbs(above: [u64; 2], below: [u64; 2]) {
  claim value_of(above, below) == pair(above, below)
}

// The top two limbs of a shifted number are that number, rounded down to a whole unit.
proof fn shifted_top_is_near(limbs: [u64], shift: Int, words: [u64; 2]) {
  spec top = limbs.size - 1
  spec unit = big.place_value(2 * (top - 1))

  require top > 0, 0 <= shift < 64, spilled(limbs[top], shift) == 0
  require words[1] == (limbs[top] <<% shift) + spilled(limbs[top - 1], shift)
  require words[0]
    == (limbs[top - 1] <<% shift) + if top > 1 { spilled(limbs[top - 2], shift) } else { 0 }

  claim 0 <= (1 << shift) * limbs_value(limbs) - unit * (words[0] + words[1] * (1 << 64)) < unit

  factor = 1 << shift
  shifting_splits_a_word(limbs[top], shift)
  shifting_splits_a_word(limbs[top - 1], shift)
  big.value_split_at_limb(limbs, top)
  high = limbs[top - 1] + limbs[top] * (1 << 64)
  low = limbs_value(limbs[..top - 1])
  prove limbs_value(limbs) == low + unit * high
  spill = if top > 1 { Int(spilled(limbs[top - 2], shift)) } else { 0 }
  big.multiply_both_sides(unit, words[0] + words[1] * (1 << 64), factor * high + spill)
  if top > 1 { spill_is_near(limbs, top - 2, shift) }
}

proof fn spill_is_near(limbs: [u64], at: Int, shift: Int) {
  require 0 <= at < limbs.size, 0 <= shift < 64

  spec unit = big.place_value(2 * (at + 1))

  claim 0 <= (1 << shift) * limbs_value(limbs[..at + 1]) - unit * spilled(limbs[at], shift) < unit

  (factor, place, low) = (1 << shift, big.place_value(2 * at), limbs_value(limbs[..at]))
  kept = limbs[at] <<% shift
  shifting_splits_a_word(limbs[at], shift)
  big.prefix_value_step(limbs, at)
  big.value_upper_bound(limbs[..at])
  big.multiply_both_sides(place, limbs[at] * factor, spilled(limbs[at], shift) * (1 << 64) + kept)
  prove 0 <= factor * low < factor * place
}

proof fn top_bits_are_near(rest: Tail, shift: Int, above: [u64; 2], below: [u64; 2]) {
  spec top = rest.above.size - 1
  spec unit = big.place_value(2 * (top - 1))

  require top > 0, shift == rest.above[top].leading_zeros(), shift < 64
  require above == [shifted_limb(rest.above, top - 1, shift), shifted_limb(rest.above, top, shift)]
  require below == [shifted_limb(rest.below, top - 1, shift), shifted_limb(rest.below, top, shift)]

  claim is_near(scaled(rest.value(), 1 << shift), pair(above, below), unit, unit)
  claim pair(above, below).below <= pair(above, below).above and above[1] >= 1 << 63

  big.value_split_at_limb(rest.above, top)
  big.value_split_at_limb(rest.below, top)
  rounding_keeps_order(
    limbs_value(rest.below),
    limbs_value(rest.above),
    rest.below[top],
    rest.above[top],
    big.place_value(2 * top),
  )
  leading_zeros_make_room(rest.above[top], rest.above[top])
  shifted_top_is_near(rest.above, shift, above)
  shifted_top_is_near(rest.below, shift, below)
  exact = scaled(rest.value(), 1 << shift)
  prove exact.below <= exact.above
  rounding_keeps_order(
    exact.below,
    exact.above,
    pair(above, below).below,
    pair(above, below).above,
    unit,
  )
}

proof fn rounding_keeps_order(a: Int, b: Int, rounded_a: Int, rounded_b: Int, unit: Int) {
  require a <= b, unit > 0, unit * rounded_a <= a, b < unit * rounded_b + unit

  claim rounded_a <= rounded_b
}

// The first round's terms are those of the top 128 bits, and of the exact numbers. Removing them
// multiplies the error from the ignored bits by less than 2^32, and leaves more than 96 bits.
proof fn first_round_is_right(
  terms: [Int],
  above: [u64; 2],
  below: [u64; 2],
  exact: Ratio,
  unit: Int,
) {
  spec top_bits = pair(above, below)
  spec rest = removed(terms, top_bits)

  require has_margin(terms, above[1], below[1]), unit > 0, is_near(exact, top_bits, unit, unit)
  require top_bits.below <= top_bits.above, above[1] >= 1 << 63

  claim is_short(terms) and value_of(above, below) == top_bits
  claim 0 <= rest.below <= rest.above and rest.above >= 1 << 97
  claim is_near(removed(terms, exact), rest, unit, unit * (1 << 32))
  claim if terms.size > 0 { removed(terms, exact).is_proper() }

  rounds_are_short(terms, above[1], below[1])
  margin_suffices(terms, above[1], below[1], top_bits, 1 << 64)
  errors_add_up(exact, top_bits, ratio(above[1], below[1]), unit, 1 << 64, 1)
  margin_suffices(terms, above[1], below[1], exact, unit * (1 << 64))
  removing_multiplies_error(terms, exact, top_bits, unit, unit)
}

// Rounding a guess to a step that's larger than its error leaves it within two steps.
proof fn errors_add_up(r: Ratio, guess: Ratio, rounded: Ratio, unit: Int, step: Int, error: Int) {
  require unit > 0,
    0 <= error <= step,
    is_near(r, guess, unit, unit * error),
    is_near(guess, rounded, step, step)

  claim is_near(r, rounded, unit * step, 2 * (unit * step))
}

proof fn second_words_are_near(
  exact: Ratio,
  unit: Int,
  above: [u64; 2],
  below: [u64; 2],
  gap: Int,
) {
  spec guess = pair(above, below)

  require unit > 0, is_near(exact, guess, unit, unit * (1 << 32))
  require guess.below <= guess.above,
    guess.above >= 1 << 97,
    gap == above[1].leading_zeros(),
    gap < 64

  spec words = ratio(shifted_limb(above, 1, gap), shifted_limb(below, 1, gap))
  spec step = 1 << (64 - gap)

  claim words.below <= words.above and unit * step > 0
  claim is_near(exact, words, unit * step, 2 * (unit * step))

  prove above[1] >= 1 << 33 and below[1] <= above[1]
  prove gap <= 30 and step >= 1 << 32
  leading_zeros_make_room(above[1], above[1])
  top_word_is_near(below[0], below[1], gap)
  rounding_keeps_order(guess.below, guess.above, words.below, words.above, step)
  errors_add_up(exact, guess, words, unit, step, 1 << 32)
}

proof fn top_word_is_near(low: u64, high: u64, gap: Int) {
  require 0 <= gap < 64, spilled(high, gap) == 0

  spec step = 1 << (64 - gap)

  claim 0 <= low + high * (1 << 64) - step * ((high <<% gap) + spilled(low, gap)) < step
}

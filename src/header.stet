// The headers that give a term's width. The top of fractionkey.stet describes the format.

import ./format
import ./spec/bits as strings { low_bits }

// The width in bits of a term that fits in a u64.
pub type WordWidth = Int where 1 <= it <= 64

// A string of `size` bits, in the low end of a word.
pub data Code { bits: u64, size: WordWidth }

pub spec fn Code.string(self) -> [Bool] { low_bits(@bits, @size) }

pub const end_mark = Code { bits: 0b1111, size: 4 }

// Widths up to this are written in unary. A larger one has `escape`, and then the Elias gamma code
// of its excess over this.
pub const max_unary_width = 3
pub const escape = Code { bits: 0b1110, size: 4 }

// Returns `size - 1` ones and then a zero.
pub fn unary(size: WordWidth) -> Code {
  claim result.size == size and result.string() == format.unary(size - 1)
  claim result.bits < 1 << size

  bits = low_ones(size) - 1
  prove every k in 0..64 { has_bit(bits, k) == (0 < k < size) } by bits
  proof strings.unary_has_ones(size - 1)
  Code { bits, size }
}

pub fn of_word(width: WordWidth) -> Code {
  claim result.string() == format.header(width)
  claim result.size <= 15 and result.bits < 1 << result.size

  if width <= max_unary_width { return unary(width) }
  excess = u64(width - max_unary_width)
  run = unary(excess.bit_width())
  digits = run.size - 1
  bits = (((escape.bits << run.size) | run.bits) << digits) | (excess - (u64(1) << digits))
  proof {
    marks_are_the_formats()
    strings.digits_of_word(excess)
    strings.shifting_joins_bits(escape.bits, escape.size, run.bits, run.size)
    strings.dropping_the_leading_one(excess)
    strings.shifting_joins_bits(
      (escape.bits <<% run.size) | run.bits,
      escape.size + run.size,
      excess ^ (u64(1) <<% digits),
      digits,
    )
  }

  Code { bits, size: escape.size + run.size + digits }
}

pub fn low_ones(count: WordWidth) -> u64 { u64.max_value() >> (64 - count) }

pub proof fn marks_are_the_formats() {
  claim end_mark.string() == format.end_mark()
  claim escape.string() == format.unary(3)
}

test of_word {
  1  => Code { bits: 0b0, size: 1 }
  3  => Code { bits: 0b110, size: 3 }
  4  => Code { bits: 0b1110_0, size: 5 }
  6  => Code { bits: 0b1110_10_1, size: 7 }
  64 => Code { bits: 0b1110_111110_11101, size: 15 }
}

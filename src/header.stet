// The headers that give a term's width. The top of fractionkey.stet describes the format.

// The width in bits of a term that fits in a u64.
pub type WordWidth = Int where 1 <= it <= 64

// A string of `size` bits, in the low end of a word.
pub data Code { bits: u64, size: WordWidth }

pub const end_mark = Code { bits: 0b1111, size: 4 }

// Widths up to this are written in unary. A larger one has `escape`, and then the Elias gamma code
// of its excess over this.
pub const max_unary_width = 3
pub const escape = Code { bits: 0b1110, size: 4 }

// Returns `size - 1` ones and then a zero.
pub fn unary(size: WordWidth) -> Code { Code { bits: low_ones(size) - 1, size } }

pub fn of_word(width: WordWidth) -> Code {
  if width <= max_unary_width { return unary(width) }
  excess = u64(width - max_unary_width)
  run = unary(excess.bit_width())
  digits = run.size - 1
  bits = (((escape.bits << run.size) | run.bits) << digits) | (excess - (u64(1) << digits))
  Code { bits, size: escape.size + run.size + digits }
}

pub fn low_ones(count: WordWidth) -> u64 { u64.max_value() >> (64 - count) }

test of_word {
  1  => Code { bits: 0b0, size: 1 }
  3  => Code { bits: 0b110, size: 3 }
  4  => Code { bits: 0b1110_0, size: 5 }
  6  => Code { bits: 0b1110_10_1, size: 7 }
  64 => Code { bits: 0b1110_111110_11101, size: 15 }
}

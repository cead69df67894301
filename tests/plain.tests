// A slow and obvious encoder, which shares no code with the package. Bits are the digits of a Text.

import big { Integer, Nat }

pub fn key(numerator: Integer, denominator: Integer) -> List<u8> {
  var terms = List<Nat>()
  var a = numerator.magnitude.add(denominator.magnitude), b = copy denominator.magnitude
  while a.div_rem(b) is some(division) {
    terms.push(division.quotient)
    a = b
    b = division.remainder
  }

  key_of_terms(numerator.sign() * denominator.sign() < 0, terms)
}

pub fn key_of_terms(is_negative: Bool, terms: [Nat]) -> List<u8> {
  var codes = terms.map(term => code(term))
  codes.push("1111")
  var bits: Text = if is_negative { "0" } else { "1" }
  for i, digits in codes {
    is_inverted = (i % 2 == 1) != is_negative
    for digit in digits.bytes {
      bits.push(if (digit == '1') != is_inverted { '1' } else { '0' })
    }
  }

  bytes(bits)
}

fn code(term: Nat) -> Text {
  binary = term.to_radix(2)
  if binary.size <= 3 { return gamma(binary) }
  "1110{gamma((binary.size - 3).to_radix(2))}{binary.trim_prefix("1")}"
}

fn gamma(binary: Str) -> Text { "{"1".repeat(binary.size - 1)}0{binary.trim_prefix("1")}" }

// Packs binary digits into bytes, ignoring spaces, and pads them with zeros.
pub fn bytes(bits: Str) -> List<u8> {
  digits = bits.replace(" ", "")
  var packed = List.filled((digits.size + 7) / 8, u8(0))
  for i, digit in digits.bytes {
    if digit == '1' { packed[i / 8] |= u8(0x80) >> (i % 8) }
  }

  packed
}

// Times the slowest bytes that a client could send, and fails if README.md's figures are too low.

import big { Nat }
import fractionkey { missing_bits_ceiling }

// Machines differ, and so do runs on one machine.
const allowance = 1.5

// These give the codes at the top of fractionkey.stet as binary digits. Encoding a long value would
// take longer than the calls that are being timed.
fn gamma(binary: Str) -> Text { "{"1".repeat(binary.size - 1)}0{binary[1..]}" }

fn header(width: Int) -> Text {
  if width <= 3 { "{"1".repeat(width - 1)}0" } else { "1110{gamma((width - 3).to_radix(2, 1))}" }
}

fn code(term: Nat) -> Text { header(term.bit_length()) + term.to_radix(2)[1..] }

const end_mark = "1111"

// Returns the bytes of a positive value with these codes.
fn packed(codes: [Text]) -> List<u8> {
  var bytes: List<u8> = [0x80], at = 1
  for i, digits in codes {
    for digit in digits.bytes {
      if at % 8 == 0 { bytes.push(0) }
      if (digit == '1') != (i % 2 == 1) { bytes[at / 8] |= u8(0x80) >> (at % 8) }
      at += 1
    }
  }

  bytes
}

fn is_within(title: Str, time: Duration, figure: Duration) -> Bool {
  Console.print("{title}: {time}, and README.md says {figure}")
  time.float_seconds() <= allowance * figure.float_seconds()
}

fn main() -> u8 {
  term = code(Nat.from_u64(1).shl(64))
  key = packed(List.filled(100_000, term) + [end_mark])
  prefix = packed(List.filled(3000, term) + [header(missing_bits_ceiling)])

  start = Clock.monotonic()
  value = fractionkey.decode(key)
  decoded = Clock.monotonic()
  interval = fractionkey.bounds(prefix, missing_bits_ceiling)
  end = Clock.monotonic()
  if value.numerator.is_zero() or interval.upper is :unbounded { panic("the bytes are wrong") }

  results = [
    is_within("decode of {key.size} bytes", decoded - start, 7s),
    is_within("bounds of {prefix.size} bytes at 2^24", end - decoded, 2.5s),
  ]

  if results.has(false) { 1 } else { 0 }
}

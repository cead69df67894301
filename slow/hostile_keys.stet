// Times the slowest bytes that a client could send, and fails if README.md's figures are too low.
//
// A reader makes a pass over its long numbers for each step in src/recurrence.stet. So the slowest
// bytes have as many steps as possible, and make those numbers grow quickly.

import big { Nat }
import fractionkey { default_missing_bits, missing_bits_ceiling }
import unix

const readme: [u8] = embed "../README.md"

// Machines differ, and so do runs on one machine.
const allowance = 1.5

const small_size = 4 << 10
const large_size = 1 << 20

// Each title starts a row of README.md's table. Large bytes are too slow to time in every shape, so
// the slowest is chosen by a trial at a smaller size.
table Call      | title: Str         | missing_bits: Size   | trial_size: Size {
  decode        | "`decode`"         | 0                    | large_size / 8
  bounds        | "`bounds`"         | default_missing_bits | large_size / 8
  raised_bounds | "`bounds` at 2^24" | missing_bits_ceiling | small_size
}

// The terms are repeated to fill the bytes. A long last term leaves room for fewer steps, but is in
// the numbers from the first step on. A sixth of the bytes is about the best size for it.
data Shape { terms: List<Nat>, has_long_last_term: Bool }

Shape is Shown {
  fn text(self) -> Text {
    "terms {@terms}{if @has_long_last_term { " and a long last one" } else { "" }}"
  }
}

fn shapes() -> List<Shape> {
  patterns: List<List<Nat>> = [
    // The most terms.
    [power(0)],

    // The smallest terms that each need a batch of their own.
    [power(31)],
    [power(0), below_power(62)],

    // The smallest term that's too large for a batch.
    [power(62)],

    // Terms of two limbs, which each end a batch as well, and of three.
    [power(64)],
    [below_power(65)],
    [power(0), power(64)],
    [power(128)],
  ]

  patterns.flat_map(terms => [false, true].map(is_long => Shape {
    terms,
    has_long_last_term: is_long,
  }))
}

fn power(exponent: Size) -> Nat { Nat.from_u64(1).shl(exponent) }

fn below_power(exponent: Size) -> Nat { power(exponent).to_integer().sub_int(1).magnitude }

// Keys are written straight from their terms, in the format at the top of fractionkey.stet, since
// encoding them would take longer than the calls that are timed. Bits are the digits of a Text.
fn gamma(binary: Str) -> Text { "{"1".repeat(binary.size - 1)}0{binary[1..]}" }

fn header(width: Int) -> Text {
  if width <= 3 { "{"1".repeat(width - 1)}0" } else { "1110{gamma((width - 3).to_radix(2, 1))}" }
}

const end_mark = "1111"

// The start of a positive value's key.
type Key { bytes: List<u8> = [0x80], bit_count: Size = 1, is_inverted: Bool = false }

fn Key.add(edit self, code: Str) {
  for digit in code.bytes {
    if @bit_count % 8 == 0 { @bytes.push(0) }
    if (digit == '1') != @is_inverted { @bytes[@bit_count / 8] |= u8(0x80) >> (@bit_count % 8) }
    @bit_count += 1
  }

  @is_inverted = not @is_inverted
}

// Returns at most `size` bytes. For `decode` they're a key, and for `bounds` they're cut in a term
// that has about as many bits missing as it will fill in.
fn hostile_bytes(call: Call, shape: Shape, size: Size) -> List<u8> {
  digits = "1".repeat(if shape.has_long_last_term { 8 * size / 6 } else { 1 })
  last = header(1 + digits.size + call.missing_bits) + digits
  codes = shape.terms.map(term => header(term.bit_length()) + term.to_radix(2)[1..])

  var key = Key {}, next = 0
  while key.bit_count + codes[next].size + last.size + end_mark.size <= 8 * size {
    key.add(codes[next])
    next = (next + 1) % codes.size
  }

  key.add(last)
  if call == :decode { key.add(end_mark) }
  key.bytes
}

fn run(call: Call, bytes: [u8]) {
  if call == :decode {
    if fractionkey.decode(bytes).numerator.is_zero() { panic("the key should be a long one") }
  } else {
    interval = fractionkey.bounds(bytes, call.missing_bits)
    if interval.upper is :unbounded { panic("both ends should have been worked out") }
  }
}

// Returns the mean time of a call, which is repeated if it's quick.
fn measure(call: Call, shape: Shape, size: Size) -> Duration {
  bytes = hostile_bytes(call, shape, size)
  start = Clock.monotonic()
  var runs = 0
  while Clock.monotonic() - start < 500ms {
    run(call, bytes)
    runs += 1
  }

  time = (Clock.monotonic() - start) / runs
  Console.print("  {call.title} of {bytes.size} bytes, {shape}: {time}")
  time
}

fn slowest(call: Call, size: Size) -> (Shape, Duration) {
  timed = shapes().map(shape => (shape, measure(call, shape, size)))
  timed.max_by(pair => pair.1) else panic("there are no shapes")
}

// Returns the seconds in a cell of README.md's table, such as "0.4 ms" or "30 s".
fn figure(call: Call, column: Size) -> F64? {
  row = try readme.utf8_lossy().lines().first_where(line => line.starts_with("| {call.title} |"))
  (number, unit) = (try row.split('|').get(1 + column)).trim().cut(' ')
  (try number.to_float()) / if unit == "ms" { 1000.0 } else { 1.0 }
}

fn is_within_figure(call: Call, column: Size, time: Duration) -> Bool {
  seconds = figure(call, column) else {
    Console.print("{call.title} took {time}, and README.md has no figure for that")
    return false
  }

  Console.print("{call.title} took {time}, and README.md says {seconds}s")
  time.float_seconds() <= allowance * seconds
}

fn print_peak_memory() {
  :ok(_, _, peak) = Process.resource_usage() else panic("the peak memory can't be read")
  Console.print("The most memory so far is {peak >> 20} MB")
}

fn main() -> u8 {
  _ = slowest(:raised_bounds, 24)
  print_peak_memory()

  var results = Call.all.map(call => is_within_figure(call, 1, slowest(call, small_size).1))
  print_peak_memory()

  for call in Call.all {
    (shape, _) = slowest(call, call.trial_size)
    results.push(is_within_figure(call, 2, measure(call, shape, large_size)))
  }

  print_peak_memory()
  if results.has(false) { 1 } else { 0 }
}

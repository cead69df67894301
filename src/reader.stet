// Reads the terms of a key, and rejects any spelling that the encoder wouldn't write.

must not panic

import big { Nat }
import ./header

pub type BadKey =
  | truncated
  | trailing_bytes
  | no_terms
  | negative_zero
  | last_term_is_one
  | bad_padding

pub BadKey is Shown {
  fn text(self) -> Text {
    match self {
      :truncated => "the key is incomplete"
      :trailing_bytes => "there are more bytes after the key"
      :no_terms => "the key ends before its first term"
      :negative_zero => "the key gives zero a minus sign"
      :last_term_is_one => "the key's last term is 1, which belongs in the term before it"
      :bad_padding => "the key's last byte isn't padded with zeros"
    }
  }
}

// A `long` term is one that doesn't fit in a word. `cut` means that the bytes ran out.
pub type Item = word(u64) | long(Digits) | end | cut

// Where a term's digits are, after its leading 1. A caller that only checks a key never loads them.
pub type Digits { start: BitCount, count: BitCount, inversion: u64 }

// What's known of a term whose code was cut short. It has the bits of `leading`, and then some that
// are missing.
pub data CutTerm {
  leading: Nat,
  fewest_missing: Int,

  // This is none if there's no limit, or none that a key in memory could reach.
  most_missing: Int?,
  is_first: Bool,
  is_inverted: Bool,

  // Whether a canonical key could have its end here, and whether it could have a 1 and then its
  // end.
  can_be_end: Bool,
  can_end_with_one: Bool,
}

// A `term` has the header's size, and the count of digits that follow it.
type Header = term(u8, BitCount) | enormous | end

// No key in memory has a term whose width takes more than this many digits after its leading 1.
const max_width_digits = 56

// About 98% of terms are below 64, and their codes can be looked up by the next 12 bits.
const lookup_bits = 12
const short_terms: List<ShortTerm> = short_term_table()

data ShortTerm { term: u8, size: u8 }

fn short_term_table() -> List<ShortTerm> {
  // Other codes get a size that no window can supply.
  var entries = List.filled(1 << lookup_bits, ShortTerm { term: 0, size: 255 })
  for digits in 0..6 {
    code = header.of_word(digits + 1)
    size = code.size + digits
    spare = lookup_bits - size
    for rest in 0..1 << digits {
      first = ((Int(code.bits) << digits) + rest) << spare
      entry = ShortTerm { term: u8((1 << digits) + rest), size: u8(size) }
      entries[first..first + (1 << spare)].fill(entry)
    }
  }

  entries
}

type BitCount = Int where 0 <= it <= 1 << 59

pub type Reader {
  bytes: [u8],
  pub readonly is_negative: Bool,

  // How many bits have been read.
  at: BitCount,

  // A copy of the next `window_size` bits, at the top of a word.
  window: u64 = 0,
  window_size: u8 = 0,

  // All ones if the next term is inverted, and otherwise 0.
  inversion: u64,
  is_last_term_one: Bool = false,
} where window_size < 64, at + window_size <= 8 * bytes.size

// Reads the sign, or returns none if there are no bytes.
pub inline fn Reader.open(bytes: [u8]) -> Reader? {
  is_negative = try bytes.first() < 0x80
  inversion = if is_negative { u64.max_value() } else { u64(0) }
  var reader = Reader { bytes, is_negative, at: 0, inversion }
  reader.move_to(1)
  reader
}

// How many bytes have been read, which is the key's size once its end has been.
pub fn Reader.bytes_read(self) -> Size { (@at + 7) / 8 }

pub fn Reader.bits_left(self) -> BitCount { 8 * @bytes.size - @at }

pub inline fn Reader.next(edit self) -> Item fails BadKey {
  claim if succeeds and result is :word(_) | :long(_) { @bits_left() < (old self).bits_left() }

  short = short_terms[Int((@window ^ @inversion) >> (64 - lookup_bits))]
  if short.size > @window_size { return @next_from_bytes() }
  @window = @window <<% short.size
  @window_size -= short.size
  @at += short.size
  @passed_term(short.term == 1)
  :word(short.term)
}

// Returns the number that has a leading 1 and then these digits.
pub fn Reader.load(self, digits: Digits) -> Nat {
  var limbs = List<u64>()
  limbs.reserve(digits.count / 64 + 1)
  for i in 1..=digits.count / 64 {
    limbs.push(bits_at(@bytes, digits.start + digits.count - 64 * i) ^ digits.inversion)
  }

  limbs.push(after_one(bits_at(@bytes, digits.start) ^ digits.inversion, digits.count % 64))
  Nat { limbs }
}

// Describes the incomplete term, after `next` has returned `cut`.
pub fn Reader.cut_term(self) -> CutTerm {
  // Headers sort by width, so filling the missing bits with zeros and with ones gives the extremes.
  narrowest = read_header(offset => @peek(@at + offset) & ~@missing_mask(@at + offset))
  widest = read_header(offset => @peek(@at + offset) | @missing_mask(@at + offset))

  var present = Digits { start: 0, count: 0, inversion: @inversion }
  var fewest_digits = 1 << max_width_digits
  if narrowest is :term(size, digits) {
    fewest_digits = digits
    present.start = min(@at + size, 8 * @bytes.size)
    present.count = 8 * @bytes.size - present.start
  }

  CutTerm {
    leading: @load(present),
    fewest_missing: fewest_digits - present.count,
    most_missing: if widest is :term(_, digits) { digits - present.count } else { none },
    is_first: @at == 1,
    is_inverted: @inversion != 0,
    can_be_end: widest is :end and @end_refusal() is none,
    can_end_with_one: @at == 1 and not @is_negative,
  }
}

// Says why a key can't end after the terms that have been read, or returns none if it can.
fn Reader.end_refusal(self) -> BadKey? {
  // The sign takes one bit, and so does the term 1.
  if @at == 1 { return :no_terms }
  if not @is_last_term_one { return none }
  if @at > 2 { return :last_term_is_one }
  if @is_negative { :negative_zero } else { none }
}

inline fn Reader.next_from_bytes(edit self) -> Item fails BadKey {
  left = @bits_left()
  match read_header(offset => @peek(@at + offset)) {
    :term(size, count) if size + count <= left => {
      start = @at + size
      item: Item = if count < 64 {
        :word(after_one(@peek(start), count))
      } else {
        :long(Digits { start, count, inversion: @inversion })
      }

      @move_to(start + count)
      @passed_term(count == 0)
      item
    }
    :end if header.end_mark.size <= left => {
      if @end_refusal() is some(reason) { fail reason }
      @move_to(@at + header.end_mark.size)
      if @window.leading_zeros() < 8 * @bytes_read() - @at { fail :bad_padding }
      :end
    }
    else => :cut
  }
}

// `peek` returns the 64 bits at an offset from the header's start.
inline fn read_header(peek: fn(u8) -> u64) -> Header {
  ones = (~peek(0)).leading_zeros()
  if ones < header.max_unary_width { return :term(u8(ones + 1), ones) }
  if ones >= header.end_mark.size { return :end }

  run = u8((~peek(u8(header.escape.size))).leading_zeros())
  if run > max_width_digits { return :enormous }
  after_run = u8(header.escape.size) + run + 1
  excess = after_one(peek(after_run), run)
  :term(after_run + run, Int(excess) + header.max_unary_width - 1)
}

inline fn Reader.passed_term(edit self, is_one: Bool) {
  @inversion = ~@inversion
  @is_last_term_one = is_one
}

inline fn Reader.move_to(edit self, at: BitCount) {
  require at <= 8 * @bytes.size

  @window_size = 0
  @at = at
  @window = bits_at(@bytes, at)
  @window_size = u8(min(63, 8 * @bytes.size - at))
}

// Returns 64 bits of the current term, with any inversion undone.
inline fn Reader.peek(self, at: Int) -> u64 {
  require at >= 0

  bits_at(@bytes, at) ^ @inversion
}

// Returns a 1 for each of the 64 bits from `at` that's past the end.
fn Reader.missing_mask(self, at: Int) -> u64 {
  require at >= 0

  present = 8 * @bytes.size - at
  if present >= 64 { 0 } else { u64.max_value() >> max(present, 0) }
}

// Returns the 64 bits that start at bit `at`, with zeros for any that are past the end.
inline fn bits_at(bytes: [u8], at: Int) -> u64 {
  require at >= 0

  first = at / 8
  if first >= bytes.size { return 0 }
  if bytes.size - first <= 8 {
    return bytes[first..].load_le64_padded().swap_bytes() <<% (at % 8)
  }

  (bytes.load_be64(first) <<% (at % 8)) | (u64(bytes[first + 8]) >> (8 - at % 8))
}

// Returns the number whose binary digits are 1 and then the top `count` of `bits`.
fn after_one(bits: u64, count: Int) -> u64 {
  require 0 <= count < 64

  ((bits >> 1) | (u64(1) << 63)) >> (63 - count)
}

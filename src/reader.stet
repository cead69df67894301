// Reads the terms of a key, and rejects any spelling that the encoder wouldn't write.
//
// A descending key is read where it lies. Every other term is inverted anyway, so inverting the
// whole key only changes its sign bit, which terms those are, and its padding.

must not panic

import big { Nat }
import ./format { Value }
import ./header
import ./spec/bits as strings { begins, bit_at, flipped, number, oriented, unpacked, word_bits }
import ./spec/head as heads { Head }
import ./spec/reading { bits_after, fits_no_key, has_head, holds_no_key, is_cut }
import ./spec/values

part proofs/reader, proofs/cut_term

pub type BadKey =
  | truncated
  | trailing_bytes
  | no_terms
  | negative_zero
  | last_term_is_one
  | bad_padding

pub BadKey is Shown {
  fn text(self) -> Text {
    match self {
      :truncated => "the key is incomplete"
      :trailing_bytes => "there are more bytes after the key"
      :no_terms => "the key ends before its first term"
      :negative_zero => "the key gives zero a minus sign"
      :last_term_is_one => "the key's last term is 1, which belongs in the term before it"
      :bad_padding => "the key's last byte isn't padded with zeros"
    }
  }
}

// A `long` term is one that doesn't fit in a word. `cut` means that the bytes ran out.
pub type Item = word(u64) | long(Digits) | end | cut

// Where a term's digits are, after its leading 1. A caller that only checks a key never loads them.
pub type Digits { start: BitCount, count: BitCount, inversion: u64 }
  claim @inversion == 0 or @inversion == u64.max_value()

pub spec fn Digits.bits(self, bytes: [u8]) -> [Bool] {
  opaque

  claim result.size == @count
  claim every i in 0..@count {
    result[i] == (bit_at(bytes, @start + i) != (@inversion != 0))
  }

  range_list(0, @count).map(i => bit_at(bytes, @start + i) != (@inversion != 0))
}

// What's known of a term whose code was cut short. It has the bits of `leading`, and then some that
// are missing.
pub data CutTerm {
  leading: Nat,
  fewest_missing: Int,

  // This is none if there's no limit, or none that a key in memory could reach.
  most_missing: Int?,
  is_first: Bool,
  is_inverted: Bool,

  // Whether a canonical key could have its end here, and whether it could have a 1 and then its
  // end.
  can_be_end: Bool,
  can_end_with_one: Bool,
}

// Whether this is a well-formed description of the term that comes after `head`.
pub spec fn CutTerm.follows(self, head: Head) -> Bool {
  @leading.value() >= 1
    and @fewest_missing >= 0
    and (@most_missing else 0) >= 0
    and @is_first == (head.terms.size == 0)
    and @is_inverted == head.is_inverted()
    and @can_end_with_one == (@is_first and not head.is_negative)
}

// Whether a value starts with `head`, and goes on in a way that this allows.
pub spec fn CutTerm.admits(self, head: Head, value: Value) -> Bool {
  if not values.has_terms(value, head) { return false }
  rest = values.tail_of(value, head.terms.size)
  if rest.below == 0 { return @can_be_end and @most_missing is none }
  if rest.above == rest.below and not @can_end_with_one { return false }
  term = rest.above / rest.below
  if @most_missing is some(missing) and term >= (@leading.value() + 1) * big.power(2, missing) {
    return false
  }

  term >= @leading.value() * big.power(2, @fewest_missing)
}

// A `term` has the header's size, and the count of digits that follow it.
type Header = term(u8, BitCount) | enormous | end

// No key in memory has a term whose width takes more than this many digits after its leading 1.
const max_width_digits = 56

// About 98% of terms are below 64, and their codes can be looked up by the next 12 bits.
const lookup_bits = 12
const short_terms: ShortTerms = ShortTerms.new()

data ShortTerm { term: u8, size: u8 }

// Whether a slot is unused, or has the term whose code starts the bits of its index.
spec fn ShortTerm.is_right_at(self, index: Size) -> Bool {
  @size >= 64
    or (@term >= 1
      and 1 <= @size <= lookup_bits
      and format.code(@term) == strings.low_bits(u64(index) >> (lookup_bits - @size), @size))
}

type ShortTerms { slots: List<ShortTerm> } where slots.size == 1 << lookup_bits
  claim every index in 0..@slots.size { @slots[index].is_right_at(index) }

fn ShortTerms.new() -> ShortTerms {
  ShortTerms { slots: List.filled_by(1 << lookup_bits, index => short_term_at(index)) }
}

fn short_term_at(index: Size) -> ShortTerm {
  claim result.is_right_at(index)

  for digits in 0..6 {
    code = header.of_word(digits + 1)
    size = code.size + digits
    if size > lookup_bits { break }
    bits = u64(index) >> (lookup_bits - size)
    if bits >> digits == code.bits {
      term = after_one((bits <<% (63 - digits)) <<% 1, digits)
      proof code_splits(bits, code.size, digits)
      return ShortTerm { term: u8(term), size: u8(size) }
    }
  }

  // Other codes get a size that no window can supply.
  ShortTerm { term: 0, size: 255 }
}

type BitCount = Int where 0 <= it <= 1 << 59

pub type Reader {
  stored: [u8],
  is_descending: Bool,
  pub readonly is_negative: Bool,

  // How many bits have been read.
  at: BitCount,

  // A copy of the next `window_size` bits, at the top of a word.
  window: u64 = 0,
  window_size: u8 = 0,

  // All ones if the next term is stored inverted, and otherwise 0.
  inversion: u64,
  is_last_term_one: Bool = false,

  // What's stored, as an ascending column would have it. Claims are about these bytes.
  pub readonly bytes: ProofOnly<List<u8>>,

  // The sign and the terms that have been read.
  pub readonly head: ProofOnly<Head>,
} where window_size < 64, at + window_size <= 8 * stored.size
  claim @bytes == oriented(@is_descending, @stored)
  claim every i in 0..@window_size { word_bits(@window)[i] == bit_at(@stored, @at + i) }
  claim @inversion == if @head.is_inverted() != @is_descending { u64.max_value() } else { 0 }
  claim @is_negative == @head.is_negative
  claim @is_last_term_one == (@head.terms.last() == 1)

// Whether the reader is just after the last term that it read, and so hasn't passed the key's end.
pub spec fn Reader.is_at_term(self) -> Bool { has_head(@bytes, @head) and @at == @head.bits().size }

// Whether the bytes run out in the next term or the end.
pub spec fn Reader.is_at_cut(self) -> Bool {
  @is_at_term() and is_cut(bits_after(@bytes, @head)) and holds_no_key(@bytes)
}

// Whether the bytes start with a key, and the reader has read just that.
pub spec fn Reader.is_at_end(self) -> Bool {
  @head.is_whole() and @bytes.starts_with(@head.key()) and @bytes_read() == @head.key().size
}

// Whether reading `item` has taken a reader from `earlier` to here.
spec fn Reader.has_read(self, item: Item, earlier: Head) -> Bool {
  match item {
    :word(term) => term >= 1 and @is_at_term() and @head == earlier.with_term(term)
    :long(digits) => {
      term = number(digits.bits(@stored))
      term > u64.max_value() and @is_at_term() and @head == earlier.with_term(term)
    }
    :end => @is_at_end() and @head == earlier
    :cut => @is_at_cut() and @head == earlier
  }
}

// Reads the sign, or returns none if there are no bytes.
pub inline fn Reader.open(stored: [u8], is_descending: Bool) -> Reader? {
  spec bytes = oriented(is_descending, stored)

  claim (result is none) == (stored.size == 0)
  claim if result is none { holds_no_key(bytes) }
  claim if result is some(reader) {
    reader.bytes == bytes and reader.is_at_term() and reader.head.terms == []
  }

  is_inverted = try stored.first() < 0x80
  is_negative = is_inverted != is_descending
  var reader = Reader {
    stored,
    is_descending,
    is_negative,
    at: 0,
    inversion: if is_inverted { u64.max_value() } else { u64(0) },
    bytes: proof_only(bytes),
    head: proof_only(Head { is_negative, terms: [] }),
  }

  reader.move_to(1)
  reader
}

// How many bytes have been read, which is the key's size once its end has been.
pub fn Reader.bytes_read(self) -> Size { (@at + 7) / 8 }

pub fn Reader.bits_left(self) -> BitCount { 8 * @stored.size - @at }

pub inline fn Reader.next(edit self) -> Item fails BadKey {
  proved require @is_at_term()

  claim @bytes == old @bytes
  claim if succeeds { @has_read(result, old @head) } else { fits_no_key(@bytes) }
  claim if succeeds and result is :word(_) | :long(_) { @bits_left() < (old self).bits_left() }

  short = short_terms.slots[Int((@window ^ @inversion) >> (64 - lookup_bits))]
  if short.size > @window_size { return @next_from_bytes() }
  proof short_term_is_next(short_terms, self, short)
  @window = @window <<% short.size
  @window_size -= short.size
  @at += short.size
  @passed_term(short.term == 1, proof_only(@head.with_term(short.term)))
  :word(short.term)
}

// Returns the number that has a leading 1 and then these digits.
pub fn Reader.load(self, digits: Digits) -> Nat {
  claim result.value() == number(digits.bits(@stored))

  spec bits = digits.bits(@stored)
  var limbs = List<u64>()
  limbs.reserve(digits.count / 64 + 1)
  for i in 0..digits.count / 64 {
    invariant limbs.size == i and are_last_bits(limbs, bits)

    offset = digits.count - 64 * (i + 1)
    word = bits_at(@stored, digits.start + offset)
    proof inverting_a_word(word, digits.inversion)
    limbs.push(word ^ digits.inversion)
  }

  first = bits_at(@stored, digits.start)
  top = after_one(first ^ digits.inversion, digits.count % 64)
  proof limbs_have_the_digits(limbs, top, bits)

  limbs.push(top)
  Nat { limbs }
}

// Describes the incomplete term, after `next` has returned `cut`.
pub fn Reader.cut_term(self) -> CutTerm {
  proved require @is_at_cut()

  claim result.follows(@head)
  claim every value: Value {
    if values.is_related(@bytes, value) { result.admits(@head, value) }
  }

  // Headers sort by width, so filling the missing bits with zeros and with ones gives the extremes.
  narrowest = @read_header(filler: 0)
  widest = @read_header(filler: u64.max_value())

  var present = Digits { start: 0, count: 0, inversion: @inversion }
  var fewest_digits = 1 << max_width_digits
  if narrowest is :term(size, digits) {
    fewest_digits = digits
    present.start = min(@at + size, 8 * @stored.size)
    present.count = 8 * @stored.size - present.start
  }

  proof {
    // The position says whether this is the first term.
    position_counts_terms(@head)
    strings.orienting_flips_bits(@is_descending, @stored)
    some_digits_are_missing(bits_after(@bytes, @head), narrowest, widest)
    prove present.bits(@stored) == digits_present(bits_after(@bytes, @head), narrowest)
  }

  cut = CutTerm {
    leading: @load(present),
    fewest_missing: fewest_digits - present.count,
    most_missing: if widest is :term(_, digits) { digits - present.count } else { none },
    is_first: @at == 1,
    is_inverted: (@inversion != 0) != @is_descending,
    can_be_end: widest is :end and @end_refusal() is none,
    can_end_with_one: @at == 1 and not @is_negative,
  }

  prove every value: Value {
    if values.is_related(@bytes, value) { cut.admits(@head, value) }
  } by {
    cut_admits_the_value(@bytes, @head, narrowest, widest, cut, value)
  }

  cut
}

// Says why a key can't end after the terms that have been read, or returns none if it can.
fn Reader.end_refusal(self) -> BadKey? {
  proved require @is_at_term()

  claim (result is none) == @head.is_whole()

  // The sign takes one bit, and so does the term 1.
  proof position_counts_terms(@head)
  if @at == 1 { return :no_terms }
  if not @is_last_term_one { return none }
  if @at > 2 { return :last_term_is_one }
  if @is_negative { :negative_zero } else { none }
}

inline fn Reader.next_from_bytes(edit self) -> Item fails BadKey {
  proved require @is_at_term()

  claim @bytes == old @bytes
  claim if succeeds { @has_read(result, old @head) } else { fits_no_key(@bytes) }
  claim if succeeds and result is :word(_) | :long(_) { @bits_left() < (old self).bits_left() }

  // This filler costs nothing, and no header that's accepted reaches it.
  found = @read_header(filler: @inversion)
  left = @bits_left()
  proof header_settles_the_item(found, bits_after(@bytes, @head), @inversion != 0)
  match found {
    :term(size, count) if size + count <= left => {
      digits = Digits { start: @at + size, count, inversion: @inversion }
      spec term = number(digits.bits(@stored))
      proof term_is_next(self, size, digits)
      item: Item = if count < 64 {
        word = after_one(@peek(size, filler: @inversion), count)
        proof strings.digits_give_the_number(word)
        :word(word)
      } else {
        :long(digits)
      }

      @move_to(digits.start + count)
      @passed_term(count == 0, proof_only(@head.with_term(term)))
      item
    }
    :end if header.end_mark.size <= left => {
      proof reading.end_completes_the_key(@bytes, @head)
      if @end_refusal() is some(reason) { fail reason }
      @move_to(@at + header.end_mark.size)
      proof padding_is_leading_zeros(self)
      padding = if @is_descending { ~@window } else { @window }
      if padding.leading_zeros() < 8 * @bytes_read() - @at { fail :bad_padding }
      :end
    }
    else => {
      proof reading.cut_bytes_hold_no_key(@bytes, @head)
      :cut
    }
  }
}

// Reads the next header, with `filler` in place of any bits that are past the end.
inline fn Reader.read_header(self, filler: u64) -> Header {
  proved require @is_at_term(), filler == 0 or filler == u64.max_value()

  spec bits = filled(bits_after(@bytes, @head), filler != 0)

  claim result.starts(bits)

  first = @peek(0, filler)
  ones = (~first).leading_zeros()
  proof leading_ones_are_unary(first)

  if ones < header.max_unary_width { return :term(u8(ones + 1), ones) }
  if ones >= header.end_mark.size { return :end }

  second = @peek(u8(header.escape.size), filler)
  run = u8((~second).leading_zeros())
  proof leading_ones_are_unary(second)
  if run > max_width_digits { return :enormous }
  after_run = u8(header.escape.size) + run + 1
  excess = after_one(@peek(after_run, filler), run)
  proof wide_header_is_read(bits, run, excess)
  :term(after_run + run, Int(excess) + header.max_unary_width - 1)
}

inline fn Reader.passed_term(edit self, is_one: Bool, head: ProofOnly<Head>) {
  proved require head.is_negative == @is_negative and head.terms.size == @head.terms.size + 1
  proved require is_one == (head.terms.last() == 1)

  @head = head
  @inversion = ~@inversion
  @is_last_term_one = is_one
}

inline fn Reader.move_to(edit self, at: BitCount) {
  require at <= 8 * @stored.size

  @window_size = 0
  @at = at
  @window = bits_at(@stored, at)
  @window_size = u8(min(63, 8 * @stored.size - at))
}

// Returns 64 bits of the current term, with any inversion undone, and with `filler` in place of any
// that are past the end.
inline fn Reader.peek(self, offset: u8, filler: u64) -> u64 {
  proved require @is_at_term(), filler == 0 or filler == u64.max_value()

  claim word_bits(result) == filled(bits_after(@bytes, @head), filler != 0)[offset..offset + 64]

  word = bits_at(@stored, @at + offset)
  missing = @missing_mask(@at + offset)
  proof {
    strings.orienting_flips_bits(@is_descending, @stored)
    filling_a_word(word, missing, @inversion, filler)
  }

  word ^ @inversion ^ (missing & (filler ^ @inversion))
}

// Returns a 1 for each of the 64 bits from `at` that's past the end.
inline fn Reader.missing_mask(self, at: Int) -> u64 {
  require at >= 0

  claim every i in 0..64 { word_bits(result)[i] == (at + i >= 8 * @stored.size) }

  present = 8 * @stored.size - at
  proof mask_has_low_bits(present.clamp(0, 64))
  if present >= 64 { 0 } else { u64.max_value() >> max(present, 0) }
}

// Returns the 64 bits that start at bit `at`, with zeros for any that are past the end.
inline fn bits_at(bytes: [u8], at: Int) -> u64 {
  require at >= 0

  claim every i in 0..64 { word_bits(result)[i] == bit_at(bytes, at + i) }

  first = at / 8
  if first >= bytes.size { return 0 }
  if bytes.size - first <= 8 {
    word = bytes[first..].load_le64_padded()
    proof last_bytes_are_loaded(bytes, at, word)
    return word.swap_bytes() <<% (at % 8)
  }

  proof nine_bytes_are_loaded(bytes, at)
  (bytes.load_be64(first) <<% (at % 8)) | (u64(bytes[first + 8]) >> (8 - at % 8))
}

// Returns the number whose binary digits are 1 and then the top `count` of `bits`.
fn after_one(bits: u64, count: Int) -> u64 {
  require 0 <= count < 64

  claim result >= 1 and format.digits(result) == word_bits(bits)[..count]

  proof leading_one_is_added(bits, count)
  ((bits >> 1) | (u64(1) << 63)) >> (63 - count)
}

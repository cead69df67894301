// Writes a key's sign, terms and end as bits.

import big { Nat }
import ./format
import ./header { Code, WordWidth }
import ./spec/bits as strings { flipped, low_bits, unpacked, word_bits }
import ./spec/head as heads { Head }

part proofs/writer

const word_headers: List<Code> = List.filled_by(64, i => header.of_word(i + 1))

type PendingSize = Int where 0 <= it < 64

pub type Writer {
  // Bits gather at the top of this word, which is written out whenever it's full.
  pending: u64,
  pending_size: PendingSize,

  // All ones if the next term is inverted, and otherwise 0.
  inversion: u64,

  // What the buffer held at first, and the sign and terms that have been written since.
  pub readonly before: ProofOnly<List<u8>>,
  pub readonly head: ProofOnly<Head>,
}
  claim @pending <<% @pending_size == 0
  claim @inversion == if @head.is_inverted() { u64.max_value() } else { 0 }

// The bits of `out`, and then those that are on their way to it.
spec fn Writer.written(self, out: [u8]) -> [Bool] {
  unpacked(out) + word_bits(@pending)[..@pending_size]
}

pub spec fn Writer.is_writing(self, out: [u8]) -> Bool {
  opaque

  @written(out) == unpacked(@before) + @head.bits()
}

pub fn Writer.new(is_negative: Bool, before: ProofOnly<List<u8>>) -> Writer {
  claim result.before == before and result.head == Head { is_negative, terms: [] }
  claim result.is_writing(before)

  inversion = if is_negative { u64.max_value() } else { u64(0) }
  Writer {
    pending: ~inversion <<% 63,
    pending_size: 1,
    inversion,
    before,
    head: proof_only(Head { is_negative, terms: [] }),
  }
}

pub inline fn Writer.word_term(edit self, edit out: List<u8>, term: u64) {
  require term >= 1
  proved require @is_writing(out)

  claim @is_writing(out) and @before == old @before and @head == (old @head).with_term(term)

  digits = term.bit_width() - 1
  code = word_headers[digits]
  rest = term ^ (u64(1) << digits)
  proof {
    strings.dropping_the_leading_one(term)
    prove code == header.of_word(digits + 1)
  }

  if code.size + digits <= 64 {
    proof strings.shifting_joins_bits(code.bits, code.size, rest, digits)
    @put(edit out, (code.bits << digits) | rest, code.size + digits)
  } else {
    @put(edit out, code.bits, code.size)
    @put(edit out, rest, digits)
  }

  proof heads.bits_with_term(@head, term)
  @inversion = ~@inversion
  @head = proof_only(@head.with_term(term))
}

pub fn Writer.term(edit self, edit out: List<u8>, term: Nat) {
  require term.limbs.size > 0
  proved require @is_writing(out)

  claim @is_writing(out) and @before == old @before
  claim @head == (old @head).with_term(term.value())

  top = term.limbs.size - 1
  prove if top == 0 { term.value() == term.limbs[0] } by { unfold big.limbs_value(term.limbs) 2 }
  if top == 0 { return @word_term(edit out, term.limbs[0]) }

  // A long term's header may not fit in a word, so it's written in parts.
  top_digits = term.limbs[top].bit_width() - 1
  excess = u64(64 * top + top_digits + 1 - header.max_unary_width)
  run = header.unary(excess.bit_width())
  spec start = @written(out)
  spec is_inverted = @head.is_inverted()
  @put(edit out, header.escape.bits, header.escape.size)
  @put(edit out, run.bits, run.size)
  @put(edit out, excess, run.size - 1)

  proof long_header(is_inverted, excess, run)
  spec after_header = @written(out)
  prove after_header == start + flipped(is_inverted, format.header(excess + 3))

  if top_digits > 0 { @put(edit out, term.limbs[top], top_digits) }
  proof top_limb_digits(term.limbs)
  for i, limb in reverse term.limbs[..top] {
    invariant @head == old @head and @before == old @before
    invariant @written(out) == after_header + flipped(is_inverted, digits_from(term.limbs, i))
    invariant digits_from(term.limbs, i).size == 64 * (top - i) + top_digits

    proof next_limb_digits(is_inverted, term.limbs, i)
    @put(edit out, limb, 64)
  }

  proof {
    prove digits_from(term.limbs, 0) == format.digits(term.value())
    strings.flipping_a_join(is_inverted, format.header(excess + 3), format.digits(term.value()))
    heads.bits_with_term(@head, term.value())
  }

  @inversion = ~@inversion
  @head = proof_only(@head.with_term(term.value()))
}

pub inline fn Writer.finish(edit self, edit out: List<u8>) {
  proved require @is_writing(out)

  claim out == old @before + (old @head).key()

  @put(edit out, header.end_mark.bits, header.end_mark.size)
  proof {
    // All the key's bits have been put, so they only have to be packed.
    prove @written(out) == unpacked(@before) + @head.ended()
    strings.packing_after_bytes(@before, @head.ended())
    last_word(out, @pending, @pending_size)
  }

  out.extend(@pending.be_bytes()[..(@pending_size + 7) / 8])
}

// Writes the low `size` bits of `bits`, inverted if the current term is.
inline fn Writer.put(edit self, edit out: List<u8>, bits: u64, size: WordWidth) {
  claim @written(out)
    == (old self).written(old out) + flipped(@head.is_inverted(), low_bits(bits, size))
  claim @head == old @head and @before == old @before

  aligned = (bits ^ @inversion) <<% (64 - size)
  proof {
    aligning(bits, size, @head.is_inverted(), aligned)
    gathering(@pending, @pending_size, aligned, size)
  }

  @pending |= aligned >> @pending_size
  total = @pending_size + size
  if total < 64 {
    @pending_size = total
  } else {
    spec full = out
    out.put_be64(@pending)
    proof {
      strings.loaded_word_keeps_bits(out, full.size)
      strings.unpacking_a_join(full, out[full.size..full.size + 8])
    }

    // This takes two shifts because all 64 bits may have been used.
    @pending = (aligned <<% 1) <<% (63 - @pending_size)
    @pending_size = total - 64
  }
}

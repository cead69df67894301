// Writes a key's sign, terms and end as bits.

import big { Nat }
import ./header { Code, WordWidth }

const word_headers: List<Code> = List.filled_by(64, i => header.of_word(i + 1))

type PendingSize = Int where 0 <= it < 64

pub type Writer {
  // Bits gather at the top of this word, which is written out whenever it's full.
  pending: u64,
  pending_size: PendingSize,

  // All ones if the next term is inverted, and otherwise 0.
  inversion: u64,
}

pub fn Writer.new(is_negative: Bool) -> Writer {
  inversion = if is_negative { u64.max_value() } else { u64(0) }
  Writer { pending: ~inversion <<% 63, pending_size: 1, inversion }
}

pub inline fn Writer.word_term(edit self, edit out: List<u8>, term: u64) {
  require term >= 1

  digits = term.bit_width() - 1
  code = word_headers[digits]
  rest = term ^ (u64(1) << digits)
  if code.size + digits <= 64 {
    @put(edit out, (code.bits << digits) | rest, code.size + digits)
  } else {
    @put(edit out, code.bits, code.size)
    @put(edit out, rest, digits)
  }

  @inversion = ~@inversion
}

pub fn Writer.term(edit self, edit out: List<u8>, term: Nat) {
  require term.limbs.size > 0

  top = term.limbs.size - 1
  if top == 0 { return @word_term(edit out, term.limbs[0]) }

  // A long term's header may not fit in a word, so it's written in parts.
  top_digits = term.limbs[top].bit_width() - 1
  excess = u64(64 * top + top_digits + 1 - header.max_unary_width)
  run = header.unary(excess.bit_width())
  @put(edit out, header.escape.bits, header.escape.size)
  @put(edit out, run.bits, run.size)
  @put(edit out, excess, run.size - 1)

  if top_digits > 0 { @put(edit out, term.limbs[top], top_digits) }
  for limb in reverse term.limbs[..top] { @put(edit out, limb, 64) }
  @inversion = ~@inversion
}

pub inline fn Writer.finish(edit self, edit out: List<u8>) {
  @put(edit out, header.end_mark.bits, header.end_mark.size)
  out.extend(@pending.be_bytes()[..(@pending_size + 7) / 8])
}

// Writes the low `size` bits of `bits`, inverted if the current term is.
inline fn Writer.put(edit self, edit out: List<u8>, bits: u64, size: WordWidth) {
  aligned = (bits ^ @inversion) <<% (64 - size)
  @pending |= aligned >> @pending_size
  total = @pending_size + size
  if total < 64 {
    @pending_size = total
  } else {
    out.put_be64(@pending)

    // This takes two shifts because all 64 bits may have been used.
    @pending = (aligned <<% 1) <<% (63 - @pending_size)
    @pending_size = total - 64
  }
}

// Times the package on random fractions of several sizes.

import big { Nat }
import fractionkey { Column, Fraction }
import random { Rng }
import extra/timing

const descending = Column { direction: :descending }

fn random_fraction(edit rng: Rng, bits: Int) -> Fraction {
  numerator = Nat.from_bytes(rng.bytes(bits / 8)).to_integer()
  Fraction(numerator, Nat.from_bytes(rng.bytes(bits / 8)).to_integer())
}

fn time_ints(edit rng: Rng, limit: Int) {
  pairs = List.filled_by(20_000, _ => (rng.between(-limit, limit), rng.between(1, limit)))
  keys = pairs.map(((n, d)) => fractionkey.encode_ints(n, d))
  pair_inputs = timing.inputs(pairs)
  key_inputs = timing.inputs(keys)
  descending_inputs = timing.inputs(keys.map(key => key.map(byte => ~byte)))
  var buffer = List<u8>()
  report = timing.run((edit bench) => {
    bench.time("append_ints", pair_inputs, ((n, d)) => {
      buffer.clear()
      fractionkey.append_ints(edit buffer, n, d)
      buffer.last()
    })

    bench.time("decode_ints", key_inputs, key => fractionkey.decode_ints(key))
    bench.time("descending append_ints", pair_inputs, ((n, d)) => {
      buffer.clear()
      descending.append_ints(edit buffer, n, d)
      buffer.last()
    })

    bench.time("descending read_ints", descending_inputs, key => descending.read_ints(key))
  })

  print("Parts up to {limit}", keys, report)
}

fn time_long(edit rng: Rng, bits: Int) {
  values = List.filled_by(1_000_000 / bits, _ => random_fraction(edit rng, bits))
  keys = values.map(value => fractionkey.encode(value))
  value_inputs = timing.inputs(values)
  key_inputs = timing.inputs(keys)
  report = timing.run(timing.Options { rounds: 10 }, (edit bench) => {
    bench.time("encode", value_inputs, value => fractionkey.encode(value))
    bench.time("decode", key_inputs, key => fractionkey.decode(key))
  })

  print("Parts of {bits} bits", keys, report)
}

fn print(title: Str, keys: [List<u8>], report: timing.Report) {
  mean_size = F64(keys.sum(key => key.size)) / F64(keys.size)
  Console.print("{title}: {mean_size.to_fixed(1)} bytes a key\n{report.text()}\n")
}

fn main() {
  var rng = random.new(1)
  for limit in [100, 1_000_000, 10.pow(18)] { time_ints(edit rng, limit) }
  for bits in [128, 256, 4096, 65_536] { time_long(edit rng, bits) }
}

# fractionkey
Encodes exact fractions of any size as index keys. Comparing two keys as plain bytes gives their numerical order, and simple fractions are short: 1 takes one byte, 22/7 takes two, and any fraction with parts up to 100 takes at most four. A key holds the fraction's continued fraction, in the format that's described at the top of fractionkey.stet.

Add it to your project with `stet add PATH/TO/THIS/FOLDER local/fractionkey`.

```stet
import big { Integer }
import codec
import local/fractionkey { Fraction }

fn main() {
  left = fractionkey.encode_ints(355, 113)
  right = fractionkey.encode_ints(44, 14)
  Console.print("{left < right}")  // true
  Console.print("{fractionkey.decode(right)}")  // 22/7
  Console.print("{fractionkey.bounds(left[..1])}")  // [3, 13/4]
  Console.print(codec.hex(fractionkey.separator(left, right)))  // e09e

  long = Fraction(Integer.from_int(-3).pow(201), Integer.from_int(2).pow(300))
  Console.print("{fractionkey.decode(fractionkey.encode(long)) == long}")  // true
}
```

examples/gear_index.stet is a small index with row numbers and pages. Build it with `stet build examples/gear_index.stet -o tmp/gears`, and run tmp/gears.

| Call | What it does |
|-|-|
| `encode(fraction)`, `encode_ints(n, d)` | Makes a key. The fraction needn't be in lowest terms |
| `append`, `append_ints` | The same, onto the end of your own buffer |
| `decode(key)`, `decode_ints(key)` | Returns the value in lowest terms. Anything that the encoder wouldn't write fails with `BadKey`, and `decode_ints` fails with `TooLarge` if a part doesn't fit |
| `key_size(bytes)` | Checks the key at the start of `bytes`, and says where it ends. No key is a prefix of another, so you can put more columns after one |
| `bounds(prefix)` | Returns the interval of values whose keys start with these bytes |
| `separator(left, right)` | Returns the shortest bytes `s` with `left < s <= right` |

Use `compare` on Fractions that may not be in lowest terms, since `==` tells 1/2 from 2/4. Keys have no checksum, so a flipped bit can give another valid key.

## Speed
These are for random fractions on one core of a server, from bench/speed.stet and test/large.stet. The first three rows use `append_ints` and `decode_ints`.

| Numerator and denominator | Key | Encode | Decode |
|-|-:|-:|-:|
| Up to 100 | 2.7 bytes | 30 ns | 30 ns |
| Up to 10^6 | 6.2 bytes | 70 ns | 55 ns |
| Up to 10^18 | 17 bytes | 200 ns | 160 ns |
| 256 bits | 70 bytes | 1.3 µs | 0.8 µs |
| 4,096 bits | 1.1 KB | 25 µs | 15 µs |
| A million bits | 272 KB | 0.3 s | 0.25 s |

For long keys, the time of `encode`, `decode` and `bounds` grows with the square of the size, so limit the size of any that you don't trust.

## What's proved
- In the format, as src/format.stet defines it, a smaller fraction has a smaller key and equal fractions have the same key, whatever their sign or size. That the fast encoder writes this format is only tested.
- `separator` succeeds exactly when `left < right`. Its result is a prefix of `right` that sends every search to the correct page, and no shorter bytes would.
- No bytes can make `key_size` panic or hang. Neither it nor `decode_ints` allocates.
- `Fraction.compare` gives the numerical order, and `encode_ints` fails only for a denominator of 0.

## What's only tested
- The encoders agree with that definition, and with a separate plain encoder, on generated fractions and at every width of a term up to 200 bits.
- Keys decode exactly, on the same kinds of input and on fractions of a million bits.
- Noncanonical keys are rejected. This is tried on every string of up to two bytes, and on generated keys with each bit flipped.
- Bounds contain the original value at every cut of generated keys, and values just outside them have other prefixes.

Where the encoders, the decoders and `bounds` have an index or a sum that isn't proved safe, it's checked at run time.

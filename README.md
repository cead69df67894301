# fractionkey
This package lets a storage engine that can only compare bytes keep an index of exact fractions. It turns a fraction of any size into a *key*, and comparing two keys as plain bytes gives their numerical order. Simple fractions have short keys: 1 takes one byte, 22/7 takes two, and any fraction with parts up to 100 takes at most four. A key holds the fraction's continued fraction, in the format that's described at the top of fractionkey.stet.

Add it to your project with `stet add PATH/TO/THIS/FOLDER local/fractionkey`.

## Index fractions and scan a range
An *entry* is a key with any bytes after it, such as a row number, or with none. It may have other columns before the key too, such as a shop. A `Column` writes the key into each entry, and your engine keeps the entries in byte order. To answer a query, ask the column for a `Scan`, and read every entry that's at least its `start` and less than its `end`.

```stet
import local/fractionkey { Bounds, Column, Fraction }

// Each gear has a shop, and the numerator and denominator of its ratio.
const gears: List<(u8, Int, Int)> = [(7, 18, 45), (7, 12, 36), (8, 2, 5), (7, 17, 34), (7, 22, 7)]

fn main() {
  ratio = Column { direction: :descending, nulls: :last }

  var index = List<List<u8>>()
  for row, (shop, numerator, denominator) in gears {
    var entry: List<u8> = [shop]  // Every shop takes one byte, which keeps the rule below.
    ratio.append_ints(edit entry, numerator, denominator)
    entry.put_be16(u16(row))  // The row number makes every entry different.
    index.push(entry)
  }

  index.sort()

  // Ask for shop 7's ratios above 1/3 and at most 1/2, largest first.
  scan = ratio.scan([7], Bounds {
    lower: :exclusive(Fraction.from_ints(1, 3)),
    upper: :inclusive(Fraction.from_ints(1, 2)),
  })

  // Your engine does this part.
  first = index.partition_point(entry => entry < scan.start)
  end = index.partition_point(entry => entry < scan.end)

  for entry in index[first..end] {
    if ratio.read(entry[1..]) is (some(value), size) {
      Console.print("{value} in row {entry.load_be16(1 + size)}")  // 1/2 in row 3, then 2/5 in row 0
    }
  }
}
```

Always go by the scan. Don't compare entries with bare keys, which goes wrong for the rows that are at either end of the interval.

examples/gear_index.stet is a longer example, with nulls, pages and batches. Build it with `stet build examples/gear_index.stet -o tmp/gears`, and run tmp/gears.

### The rule for leading bytes
The bytes of the columns before a key, such as a shop's name, are its *leading bytes*. They can't say where they end, so you have to keep one rule: **of the leading bytes that rows and scans use, none may be a proper prefix of another.** If you break it, a scan can find another shop's rows, with no failure. With bare names, a scan of shop "ab" also finds the rows of shop "abc". Any one of these keeps the rule:
- **A fixed size,** such as the one byte above.
- **The size first,** as 02 61 62 for "ab". Write every size in the same number of bytes, and refuse a name that's too long for that.
- **An end marker that no name contains,** as 61 62 00. Use a single byte, and refuse any name that holds it, in a query as well as in a row. Otherwise a scan of "ab" finds the rows of "ab\0c".

The rule is about the leading bytes of one column, so scans of different columns needn't be compared. If several columns come before yours, have each of them keep it, as a `Column`'s keys already do.

## Columns
A `Column` holds a fraction of any size, or null. It's `:ascending` or `:descending`, and its nulls come `:first` or `:last` in the index. `Column {}` is ascending, with nulls first.

| A column's call | What it does |
|-|-|
| `append`, `append_ints`, `append_null` | Adds a key to the end of your buffer. The fraction needn't be in lowest terms. An ascending key is the one that `encode` makes, and a descending one has every bit of that inverted. Null is the byte 0x01 if nulls come first, and 0xfe if they come last |
| `read(bytes)`, `read_ints(bytes)` | Returns the value that `bytes` starts with, in lowest terms or none for null, and its key's size, which is where the next column starts. A cut or damaged key fails with the `BadKey` of its ascending form. `read_ints` doesn't allocate, and fails with `TooLarge` if a part doesn't fit |
| `bounds(prefix)` | For bytes that start at the column and are cut anywhere, returns `values(interval)`, `null`, or for no bytes `any_value_or_null`. The interval is the one that `bounds`, below, gives for the ascending key cut to the same size, with the same `max_missing_bits`. They print as `[3, 13/4]`, `null` and `any value or null` |
| `scan(leading, interval)` | Returns the scan of the entries that start with `leading`, the bytes of the columns before this one, and have a value in the interval. It never finds a null |
| `scan_nulls(leading)` | Returns the scan of the entries that start with `leading`, and have null |

Intervals are always in true values, with the lower end first, whatever the direction. A scan that the package returns never has its start above its end. They're equal if the interval holds no value, as when its ends are the wrong way round.

Keys don't say which kind of column they're from, so reading one with the wrong direction may fail, or may give the wrong sign. They have no checksum either, so a flipped bit can give another valid key.

## Reading in batches
To carry on from where a batch stopped, resume the scan from the last entry that was read. That neither repeats its row nor loses the rows that tie with it.

```stet
import local/fractionkey { Bounds, Column, Scan }

// Your engine does this part.
fn read_batch(index: [List<u8>], scan: Scan, size: Size) -> [List<u8>] {
  first = index.partition_point(entry => entry < scan.start)
  end = index.partition_point(entry => entry < scan.end)
  index[first..end].first_items(size)
}

fn main() {
  ratio = Column {}
  var index = List<List<u8>>()
  for row in 0..5 {
    var entry: List<u8> = [7]
    ratio.append_ints(edit entry, 1, 2)
    entry.put_be16(u16(row))
    index.push(entry)
  }

  query = ratio.scan([7], Bounds { lower: :unbounded, upper: :unbounded })
  var scan = query
  loop {
    batch = read_batch(index, scan, 2)
    position = batch.last() else break
    rows = batch.map(entry => entry.load_be16(entry.size - 2))
    Console.print("{rows}")  // [0, 1], then [2, 3], then [4]
    scan = query.after(position)
  }
}
```

| A scan's call | What it does |
|-|-|
| `after(position)` | Returns the scan of its entries that are above the position, with the same end |
| `before(position)` | Returns the scan of its entries that are below the position, with the same start, for an engine that reads backwards |

Both go by the index's byte order, whatever the column's direction, and work on any scan. A position is any bytes, so its row may have been deleted since. If it's at or past the far end, the new scan's start equals its end.

Resuming only ever narrows a scan, so no position that a client sends can find entries outside its query. That also means that to turn back, you resume the query's own scan: the previous batch is at the end of `query.before(first)`, where `first` is this batch's least entry.

Neither call finds an entry that equals the position. So make your entries all differ, as by ending each with its row number, or a batch that stops between two identical ones loses the second. If the index changes between batches, a row whose value moves past the position can be read twice, or not at all.

## Single keys
You can also make and read keys without a `Column`. They're the same as an ascending column's.

```stet
import big { Integer }
import codec
import local/fractionkey { Fraction }

fn main() {
  left = fractionkey.encode_ints(355, 113)
  right = fractionkey.encode_ints(44, 14)
  Console.print("{left < right}")  // true
  Console.print("{fractionkey.decode(right)}")  // 22/7
  Console.print("{fractionkey.bounds(left[..1])}")  // [3, 13/4]
  Console.print(codec.hex(fractionkey.separator(left, right)))  // e09e

  // A fraction stays as it was written, so compare by value, and not with `==`.
  price = Fraction.from_ints(1250, 100)
  decoded = fractionkey.decode(fractionkey.encode(price))
  Console.print("{decoded}")  // 25/2
  Console.print("{decoded.compare(price) == 0}")  // true

  long = Fraction(Integer.from_int(-3).pow(201), Integer.from_int(2).pow(300))
  Console.print("{fractionkey.decode(fractionkey.encode(long)).compare(long) == 0}")  // true
}
```

A `Fraction` stays as it was written, since reducing it costs time. So `==` tells 1/2 from 2/4, and you need `compare` to go by value. Sets and Maps tell such fractions apart too, so put their keys there instead: `encode` gives equal values the same one.

| Call | What it does |
|-|-|
| `encode(fraction)`, `encode_ints(n, d)` | Makes a key. The fraction needn't be in lowest terms |
| `append`, `append_ints` | The same, onto the end of your own buffer |
| `decode(key)`, `decode_ints(key)` | Returns the value in lowest terms. Anything that the encoder wouldn't write fails with `BadKey`, including stray bytes after a key, and `decode_ints` fails with `TooLarge` if a part doesn't fit |
| `key_size(bytes)` | Checks the key at the start of `bytes`, and says where it ends. No key is a prefix of another, so you can put other bytes after one |
| `bounds(prefix)` | Returns the interval of values whose entries can start with these bytes, which is just one value if they start with a whole key. It's wider if over 4,096 bits of one term are missing, a limit that `max_missing_bits` can raise as far as 2^24 |
| `separator(left, right)` | Returns the shortest bytes `s` with `left < s <= right` |

A *separator* divides two pages of an index. It needn't be a key, and `separator` works on the entries of any column. `bounds` can read an entry that's cut anywhere, and so the separator of any two entries. If those on both sides of a page break have the same value, their separator's bounds are just that value. A search for the key alone then goes to the left page, and has to scan on for the rest of its rows.

## Speed
These are for random fractions on one core of a server, from bench/speed.stet and test/large.stet. The first three rows use `append_ints` and `decode_ints`, and a descending column adds a few nanoseconds to those.

| Numerator and denominator | Key | Encode | Decode |
|-|-:|-:|-:|
| Up to 100 | 2.7 bytes | 30 ns | 30 ns |
| Up to 10^6 | 6.2 bytes | 70 ns | 55 ns |
| Up to 10^18 | 17 bytes | 200 ns | 160 ns |
| 256 bits | 70 bytes | 1.3 µs | 0.8 µs |
| 4,096 bits | 1.1 KB | 25 µs | 15 µs |
| A million bits | 272 KB | 0.3 s | 0.25 s |

### Bytes that you don't trust
For long keys, the time of `encode`, `decode`, `read`, `bounds` and `scan` grows with the square of the size. The package sets no limit, so **limit the size of any bytes that you don't trust,** and go by the table below, since a crafted key takes several times as long as a random one.

| The slowest bytes that were found | 4 KB | 1 MB |
|-|-:|-:|
| `decode` | 0.5 ms | 28 s |
| `bounds` | 1.1 ms | 59 s |
| `bounds` at 2^24 | 1.2 s | 330 s |

A column's `read` does the same work as `decode`, and its `bounds` as `bounds`. On the server that gave these times, the slowest shape is a run of terms of 65 bits, such as 2^64. At 1 MB, the first two rows are a little slower still if one long term fills the last sixth, so they're for that. For `bounds`, it's cut in a term that has as many bits missing as will be filled in.

The last row has `max_missing_bits` raised to 2^24. The bits that `bounds` fills in take part in all of its arithmetic, so a prefix of 24 bytes can then need 14 MB of memory. Keep the default for bytes that you don't trust.

These are the slower of two runs, and **machines differ by nearly a factor of two.** On another one, the three rows took 52 s, 93 s and 443 s at 1 MB, which is up to 1.9 times the table. The slowest shape can differ too: there, terms of 1 and 2^62 - 1 in turn were about 8% slower than terms of 2^64. So leave room, or measure your own.

`stet build slow/hostile_keys.stet -o tmp/hostile` builds a program that tries 16 shapes and measures these figures again, in ten minutes or more. Its sizes are 4,096 and 1,048,576 bytes. It fails if a time is over 1.5 times the table's, as it did on that other machine.

## What's proved
These hold for the code that you call, for fractions and bytes of any size, and for single keys and all four kinds of column. proved.stet states the main ones in terms of the calls alone, and each call's own claims have the rest.

- **Order.** Entries with the same leading bytes sort by value, in their column's direction, whatever follows their keys. Nulls are at the end that the column names. Equal values have the same key, whether they're given as Ints or as a `Fraction`, and no key is a prefix of another. `Fraction.compare` and `Bounds.contains` follow the numerical order.
- **Writing.** The encoders write the format that src/format.stet defines, and a column writes the bytes that its table gives. No value's key starts with a byte below 0x08 or above 0xf7. Appending keeps what was in the buffer. A denominator of 0 is the only failure, and changes nothing.
- **Reading.** `decode` and `read` return exactly what was written, with a value in lowest terms. `decode_ints` and `read_ints` do that whenever both parts fit in Ints. `key_size` and a column's reads find the key's end, whatever follows it. `decode_ints`, `read_ints` and `key_size` don't allocate.
- **Other spellings.** `decode` and `decode_ints` accept only a key that the encoders write, and `decode_ints` fails with `BadKey` exactly when the bytes aren't one. `key_size` accepts only bytes that start with such a key, and a column only bytes that start with what it writes.
- **Scans.** Of the entries that start with `leading`, `scan` finds exactly those whose value is in the interval, and `scan_nulls` just the nulls, whatever follows the key. `scan` never finds a null, and neither finds an entry that doesn't start with `leading`. Their start is never above their end, and for `scan` the two are equal exactly when the interval holds no value.
- **Leading bytes.** If you keep their rule, both scans find only rows whose leading bytes are exactly those that they were given. A fixed size, the size first, and an end marker of one byte that no name contains each keep it.
- **Resuming.** For any scan and any position, `after` finds exactly those of the scan's entries that are above the position, and `before` those below it. `after` keeps the end, and `before` the start. The new start is never above the new end, and they're equal if the position is at or past the far end.
- **Batches.** Batches of any sizes, each resumed from the last entry read, give each of a scan's entries once and in order, forwards or backwards. You may resume the query's own scan or the last resumed one. This is proved of the model in src/model_engine.stet, on a sorted index whose entries all differ and that doesn't change between batches.
- **Bounds.** `bounds` accepts an entry that's cut anywhere, and its answer contains the entry's value or null, whatever `max_missing_bits` is. A whole key gives just its value. In a column, null gives null alone, and no bytes give any value or null.
- **Separators.** `separator` succeeds exactly when `left < right`. Its result is a prefix of `right` that's above `left`, and no shorter bytes would do. Between two different values, it sends every search to the correct page, and for single keys the bytes after them don't change it. Once its leading bytes are dropped, its bounds contain the right-hand entry's value or null, tied or not.
- **No crashes.** No input makes any call in the tables above panic or loop forever. Every index and sum in the package is proved safe.

The proofs stop at these points:
- They can't tell whether your own leading bytes keep their rule, and no call checks that.
- They assume the claims of Stet's `big` and std, which are proved separately.
- They don't cover running out of memory, or how long a call takes. For `encode`, `append`, `decode`, `read`, `bounds`, `scan`, `compare` and `contains`, they don't cover running out of stack either, since `big` recurses on the halves of a long number.
- `stet add` says that 4 loops may not terminate, because it doesn't prove claims. `stet prove deps` proves that they end.

## What's only tested
- Bounds are as tight as possible, and `bounds` fails for bytes that no entry starts with. Values just inside and outside the bounds are tried for every prefix of two bytes, and at every cut of generated keys. An interval that was too wide would pass the proofs.
- Damaged bytes don't make a reader allocate for data that isn't there. `bounds` fills in at most `max_missing_bits` of a cut term, and never more than 2^24 bits (2 MiB). This is tried on headers that announce enormous terms.
- src/format.stet is the format that's described at the top of fractionkey.stet, so stored keys keep their meaning. The encoders are compared with keys that were worked by hand, and with a separate plain encoder.
- A column's bounds are the same as those of the ascending key, and bytes that it refuses give the same `BadKey` as their ascending form. This is tried for every two bytes, and at every cut and flipped bit of generated entries.
- The bytes after a key cost `bounds`, `read` and `read_ints` no time or memory. They're timed on an entry of 64 MB.
- The times for untrusted bytes are those of the slowest shapes that were tried. Nothing proves that no other is slower.
- A long key that's cut short or has a stray byte is refused without the long arithmetic. This is timed on a key of 247 KB.
- Tests alone check which `BadKey` a failure gives, including that `bounds` never gives `trailing_bytes`. They also check how values and failures print, that another package can print every public type, that the programs above print what they say, and how short keys are.

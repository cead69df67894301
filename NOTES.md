# Notes
## Rules that must always hold
An *entry* is a key with any bytes after it, or none. In an index, it may have other columns before the key too, which are its *leading bytes*.

1. Comparing two keys as bytes gives the order of their values, including negative values and whole numbers.
2. Equal fractions have the same key, however they were written.
3. A key decodes to exactly the value that it was made from.
4. A value has only one key: any other spelling of it is rejected, whatever follows it. `decode` and `decode_ints` accept only that key, with nothing after it.
5. Wherever an entry is cut, in its key or after it, `bounds` succeeds and contains the key's value.
6. A separator never sends a search to the wrong page.
7. Damaged bytes never crash a reader, or make it allocate for data that isn't there, beyond the bits that `bounds` fills in, which are never more than 2^24 (2 MiB).
8. The separator of any two entries in order, tied or not, has bounds that contain the value of the one on the right.
9. A scan finds exactly the entries that start with its leading bytes and then have a value that it asked for, whatever follows their keys. Resuming it finds exactly those of them that are after the position, or before it, whatever bytes the position has.
10. In every kind of column, byte order is the column's order, each value and null has one key that reads back exactly, and rules 5 to 8 hold.
11. Reading a scan in batches of any size, each resumed from the last entry read, gives each of its entries once and in order, forwards or backwards.
12. The caller has one rule to keep: of the leading bytes that a column's rows and scans use, none may be a proper prefix of another. Then a scan finds only rows whose leading bytes are exactly those that it was given. Otherwise it can find another shop's rows, since the bytes can't say where a name ends. A fixed size, the size first, or an end marker of one byte that no name contains keeps the rule.

## Other rules
- A denominator may be negative, and the decoded fraction then has the sign on its numerator.
- There's no limit on a fraction's size. README.md's times for untrusted bytes are those of the slowest shape that's known, for decoding and for bounds separately, at 4 KB and 1 MB, and slow/hostile_keys.stet measures them again.
- A separator needn't be a key. It's the shortest bytes that divide the pages.
- `bounds` of no bytes is all values. Of bytes that start with a whole key, it's just that key's value, inclusive at both ends, whatever follows and whatever `max_missing_bits` is. What follows costs no time or memory.
- `bounds` fails only for bytes that no entry starts with, and never with `trailing_bytes`. `decode` and `decode_ints` are the way to catch stray bytes.
- `bounds` is as tight as possible, unless it would have to fill in more than 4,096 missing bits of one term. Then it's wider, and still contains the value. A caller can change that limit with `max_missing_bits`, and any value above 2^24 counts as 2^24.
- Tests are enough for tight bounds, for the bytes that `bounds` refuses, and for which `BadKey` is given.
- No key starts with a byte below 0x08 or above 0xf7, apart from a column's null.
- A column is ascending or descending, and its nulls come first or last in the index. The default is ascending, with nulls first.
- An ascending column has the keys that `encode` makes. A descending one has those with every bit inverted, padding included. Null is the byte 01 where nulls come first and fe where they come last, in either direction.
- Reading a column gives its value in lowest terms, or null, and its key's size. What follows the key costs no time or memory, and the form for Ints doesn't allocate.
- A cut or noncanonical key in a column fails for the same reason as its ascending form. Any first byte below 0x08 or above 0xf7, other than the column's own null, fails with `no_terms`.
- A column's bounds are in true values, lower end first. They're the interval that the ascending key gives when it's cut to the same size, with the same `max_missing_bits`. For the column's null they're null alone, and for no bytes they're any value or null.
- A user can print every public type. A column's bounds print as a key's interval does, or as `null` or `any value or null`. A `Bound` prints as `inclusive(1/2)`, and a `Scan` as `Scan { start: [7, 1], end: [7, 2] }`.
- A scan's interval is in true values, whatever the direction, and its fractions needn't be in lowest terms. It never finds a null, even if it's unbounded. The nulls have a scan of their own.
- A scan's start is never above its end. For a column's scan of an interval, they're equal exactly when that holds no value, which isn't a failure. Their exact bytes aren't promised.
- Any scan can be resumed, including one that has been already, and the scan that was given doesn't change. `after` keeps its end, and `before` keeps its start. Both go by the index's byte order, whatever the column's direction.
- Resuming never widens a scan, so a position before its start (or, going backwards, past its end) leaves it as it was.
- A position is any bytes, and isn't decoded. If it's at or past the far end, the resumed scan's start equals its end, which isn't a failure.
- A resumed scan never finds an entry that equals the position. So rule 11 is for an index whose entries all differ, as they do if each ends with its row number.

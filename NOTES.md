# Notes
## Rules that must always hold
An *entry* is a key with any bytes after it, or none. In an index, it may have other columns before the key too, which are its *leading bytes*. proved.stet refers to these rules by number and name.

1. **Order.** Comparing two keys as bytes gives the order of their values, including negative values and whole numbers.
2. **One key.** Equal fractions have the same key, however they were written, and any other spelling of it is rejected, whatever follows it. `decode` and `decode_ints` accept only that key, with nothing after it.
3. **Exact decoding.** A key decodes to exactly the value that it was made from.
4. **Bounds.** Wherever an entry is cut, in its key or after it, `bounds` succeeds and contains the key's value. So the separator of any two entries in order, tied or not, has bounds that contain the value of the one on the right.
5. **Separators.** A separator never sends a search to the wrong page.
6. **Damaged bytes.** They never crash a reader, or make it allocate for data that isn't there, beyond the bits that `bounds` fills in, which are never more than 2^24 (2 MiB).
7. **Columns.** In every kind of column, byte order is the column's order, each value and null has one key that reads back exactly, and rules 4 to 6 hold.
8. **Scans.** A scan finds exactly the entries that start with its leading bytes and then have a value that it asked for, whatever follows their keys.
9. **Leading bytes.** The caller has one rule to keep: of the leading bytes that a column's rows and scans use, none may be a proper prefix of another. Then a scan finds only rows whose leading bytes are exactly those that it was given. A fixed size, the size first, or an end marker of one byte that no name contains keeps the rule.
10. **Resuming.** A resumed scan finds exactly those of the scan's entries that are after the position, or before it, whatever bytes the position has. So if an index's entries all differ, reading a scan in batches of any size, each resumed from the last entry read, gives each of its entries once and in order, forwards or backwards.

## Other rules
- A denominator may be negative, and the decoded fraction then has the sign on its numerator.
- `bounds` of no bytes is all values.
- A `max_missing_bits` above 2^24 counts as 2^24.
- In a column, any first byte below 0x08 or above 0xf7, other than the column's own null, fails with `no_terms`.
- The fractions in a scan's interval needn't be in lowest terms.
- The exact bytes of a scan's start and end aren't promised.
- Resuming a scan from a position before its start (or, going backwards, past its end) gives the same scan.
- A `Bound` prints as `inclusive(1/2)`, and a `Scan` as `Scan { start: [7, 1], end: [7, 2] }`.

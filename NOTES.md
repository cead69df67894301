# Notes

## Open questions
- SPEC.md doesn't say whether a separator has to be a key itself. Here it's the shortest string of bytes that divides two pages, so it's usually a truncated key, which has bounds but can't be decoded.
- SPEC.md doesn't say what `bounds` does with a whole key that has more bytes after it, such as the separator between two rows with the same value. Here it fails with `trailing_bytes`. It could return the key's value instead, which would suit an index with ties, but would no longer catch stray bytes.
- SPEC.md doesn't say how long a "long fraction" is. Here there's no limit on its size.
- SPEC.md doesn't say how tight bounds have to be. Tight ones need the missing bits of the cut term to be filled in, and 21 damaged bytes can announce 2^56 of them. Here rule 7 wins: `bounds` never fills in more than 2^24 bits (2 MiB), whatever the caller asks for.

## Rules that must always hold
1. Comparing two keys as bytes gives the order of their values, including negative values and whole numbers.
2. Equal fractions have the same key, however they were written.
3. A key decodes to exactly the value that it was made from.
4. A value has only one key: any other spelling of it is rejected.
5. The bounds from a truncated key contain the original value, wherever the key was cut.
6. A separator never sends a search to the wrong page.
7. Damaged bytes never crash a reader, or make it allocate for data that isn't there, beyond the limited number of bits that `bounds` fills in.

## Other rules
- A denominator may be negative, and the decoded fraction then has the sign on its numerator.
- `bounds` of no bytes is all values, and of a whole key is just that value. It fails for bytes that no key starts with, including a key that has more columns after it.
- `bounds` is as tight as possible, unless it would have to fill in more than 4,096 missing bits of one term. Then it's wider, and still contains the value. A caller can change that limit with `max_missing_bits`, and any value above 2^24 counts as 2^24.
- No key starts with a byte below 0x08 or above 0xf7, so an index can use those for nulls or for the ends of a range.

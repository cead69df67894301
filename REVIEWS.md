# Reviews
## 2027-01-09, of 6b6d5d3
**No bug was found.**

### What was tried
A separate program added the package with `stet add`, and its answers were compared with a model in Python, written from the format at the top of fractionkey.stet.
- 20,000 fractions, with terms at the edges of 32, 64 and 128 bits, common factors and negative denominators, were written and read back, as keys and in columns. So were pairs of Ints up to both limits.
- Every string of up to two bytes, and 50,000 cut, flipped or made-up ones, gave the right value or the right `BadKey`. Of 63,000 cut keys, each had tight bounds unless `max_missing_bits` applied, and the same bounds in a column.
- 10,400 scans ran on indexes with many ties, nulls, entries that are prefixes of others, and leading bytes such as ffff. Each was read in batches both ways, and resumed from cut, absent and outside positions.
- Keys of 250 KB in 14 shapes, and two of 1 MB, were timed.
- README.md's three programs and the example index print what they should, and `stet prove deps` passes in a user's project.

### For the owner to decide
None of these breaks a rule, but each could hurt a user.
1. **Leading columns of varying length can show one shop another's rows.** With a shop's bare name as the leading bytes, `Column {}.scan("ab", …)` of all values is 616208 to 6162f8. That finds 6162639f800001, which is shop "abc" with 1/2. The scan does as rule 9 says, but nothing warned that one shop's bytes mustn't be a prefix of another's.
2. **A crafted key costs about five times what README.md's figures suggest.** It says that 1 MB can take 7 s to decode, and a random key of that size took 6.4 s. One of 988 KB, with 100,000 terms of 2^64, took 31 s, and `bounds` of all but its last byte took 58 s. With `max_missing_bits` at 2^24, a prefix of 30 KB with such terms took 14 s, where README.md gives 2.5 s. Someone who sets a size limit for untrusted keys from those figures would set it too high.
3. **Batches can lose or repeat a row, with no warning.** README.md names both cases.
   - Of two identical entries 079f80, a batch that stops after the first resumes at 079f8000, and never finds the second.
   - If the index changes after a batch that ended at 1/2, a row that moves from 1/2 to 3 is read twice, and one that moves from 2 to 1/3 is never read.
4. **A wrong column or a flipped bit can give a wrong value, with no failure.** README.md names both. The ascending key of 1, c0, reads as -1 in a descending column. With one bit flipped, e09e (22/7) becomes e0de (16/5).

On the open question in NOTES.md: a position outside the scan left it as it was, in both directions. That's the safe answer, since a client chooses the position.

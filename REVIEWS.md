# Reviews
## 2027-01-09, of 6b6d5d3
**No bug was found.**

### What was tried
A separate program added the package with `stet add`, and its answers were compared with a model in Python, written from the format at the top of fractionkey.stet.
- 20,000 fractions, with terms at the edges of 32, 64 and 128 bits, common factors and negative denominators, were written and read back, as keys and in columns. So were pairs of Ints up to both limits.
- Every string of up to two bytes, and 50,000 cut, flipped or made-up ones, gave the right value or the right `BadKey`. Of 63,000 cut keys, each had tight bounds unless `max_missing_bits` applied, and the same bounds in a column.
- 10,400 scans ran on indexes with many ties, nulls, entries that are prefixes of others, and leading bytes such as ffff. Each was read in batches both ways, and resumed from cut, absent and outside positions.
- Keys of 250 KB in 14 shapes, and two of 1 MB, were timed.
- README.md's three programs and the example index print what they should, and `stet prove deps` passes in a user's project.

### For the owner to decide
None of these breaks a rule, but each could hurt a user.
1. **Leading columns of varying length can show one shop another's rows.** With a shop's bare name as the leading bytes, `Column {}.scan("ab", …)` of all values is 616208 to 6162f8. That finds 6162639f800001, which is shop "abc" with 1/2. The scan does as rule 9 says, but nothing warned that one shop's bytes mustn't be a prefix of another's.
2. **A crafted key costs about five times what README.md's figures suggest.** It says that 1 MB can take 7 s to decode, and a random key of that size took 6.4 s. One of 988 KB, with 100,000 terms of 2^64, took 31 s, and `bounds` of all but its last byte took 58 s. With `max_missing_bits` at 2^24, a prefix of 30 KB with such terms took 14 s, where README.md gives 2.5 s. Someone who sets a size limit for untrusted keys from those figures would set it too high.
3. **Batches can lose or repeat a row, with no warning.** README.md names both cases.
   - Of two identical entries 079f80, a batch that stops after the first resumes at 079f8000, and never finds the second.
   - If the index changes after a batch that ended at 1/2, a row that moves from 1/2 to 3 is read twice, and one that moves from 2 to 1/3 is never read.
4. **A wrong column or a flipped bit can give a wrong value, with no failure.** README.md names both. The ascending key of 1, c0, reads as -1 in a descending column. With one bit flipped, e09e (22/7) becomes e0de (16/5).

On the open question in NOTES.md: a position outside the scan left it as it was, in both directions. That's the safe answer, since a client chooses the position.

## 2027-01-09, a second review, of 1918f2a
**No bug was found.**

### What was tried
This looked where the review above didn't, with a new outside caller and a new model in Python.
- **Other values, and how they print.** 22,786 were written, read back, compared and printed. They included floats at every exponent, powers of ten with up to 120,000 digits, limbs that are all zeros or all ones, and runs of terms near 2^31, 2^33 and 2^62.
- **Headers of every size.** 52,699 cut headers announced terms of up to 2^72 bits, with both signs and in both directions. Their bounds matched the model's, except that they were wider for 2,586 whose term no memory could hold, which the limit on missing bits allows.
- **Other builds.** Those cases gave the same answers in development, optimized and release builds. So did 42,381 calls in JavaScript and in Wasm, including Ints around 2^53 and 2^63. `stet release` passes on the package.
- **Three fraction columns in one index,** in all 64 mixes of direction and nulls. 9,600 scans of the first, second or third column found just their rows, and so did 85,320 page turns by a client that went to and fro. A scan of a cut key's `bounds` found every entry with that prefix.
- **Sizes and times.**
  - Ten million keys and nulls were appended to one buffer and read back, in linear time.
  - Fractions of a million bits, in 15 shapes, each took at most 0.7 s to encode and 0.5 s to decode.
  - A key of 48 MB with two huge terms took 6 s to encode and 0.4 s to decode, and the stack didn't run out.
  - A key of 988 KB that was cut short, ended with a term of 1 or had a stray byte after it was refused in 4 ms.
  - Bounds with 2^24 bits filled in took 3 s to print.
- Eight tasks used the package together, a scan was resumed from its own start and end, and a scan was saved as JSON and read back.

### For the owner to decide
README.md names each of these, and none breaks a rule. The four above are still open.
1. **Turning back from a resumed scan gives an empty page, with no warning.** Take rows 0 to 4, all with 1/2 under 07. `query.after(row 1).before(row 2)` is 079f80000100 to 079f800002, which finds nothing, where `query.before(row 2)` finds rows 0 and 1. An engine that keeps only its latest scan would tell a client that there's no previous batch. That's the price of never widening a scan, which is the open question in NOTES.md.
2. **`==` and Sets tell 1/2 from 2/4.** So `decode(encode(x)) == x` is false for 2/4, and a Set keeps both. README.md's first program makes just that comparison, on a fraction that happens to be in lowest terms, and a user may copy it.
3. **A lookup that reads one page can miss tied rows.** The separator of 9f800001 and 9f800002, which are both 1/2, is 9f800002. A search for the key 9f80 goes left, and only finds the second row if it scans on.

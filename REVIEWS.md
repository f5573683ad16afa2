# Reviews

## 2027-01-09, at 933b3c5
**No bug found.** Everything was tried from a separate project that imports the package.

### What I tried
- 15,374 sequences against a model in Python: every permutation of up to 7 values, every sequence of
  up to 6 with four different values, and 4,000 of up to 300 with ties, patterns and extreme Ints.
  That covered the pair and its sequence, mixed edits, transposes and which repeat they name, and the
  three questions both ways, with k from 0 to the greatest Int. All agreed.
- 18 types of value against their ranks as Ints, among them Bool, u64, i128, F32, Decimal, Duration,
  Box, Frozen, odd texts, and 0.0 with -0.0 inside arrays, tuples and records. A NaN was refused in
  each of eight forms.
- Cells at the ends of Int's range, inserting a tableau's own value, printing, and README.md's
  examples. Nine ways to change a tableau's insides from outside were all refused by the compiler.
- README.md's times, with a million Ints in some 40 orders (5,000 for `best_together`). All held.
- Releases of importers with no claims, unrelated claims, `must` lines, and claims that rely on
  `sequence`, `push`, `from_tableaux` and `best_together`. The last passed for nine types, and failed
  for `List<List<F64>>`, as README.md says.

### Gaps for the owner to decide
None breaks a promise to a user, but each could hurt one. The worst is first.
1. **`count_longest` can use up the memory.** Take the 500,000 values -1, -2, -3 and so on, and then
   `i - 3 * (i % 3)` for i from 0 to 499,999. Counting the rising ones takes 11 s and **13.9 GB**, for
   an answer of 29 KB. The same shape with 400,000 values takes 2.3 GB. Every other order that I
   tried took under 130 MB. README.md says that memory can grow, but not by how much.
2. **Ordinary large input can take many minutes.** For 100,000 sorted Ints, `best_together` with
   `:falling` and a k of 2 takes 12 s, though any two positions would do. For 100,000 falling Ints,
   `Pair.of` and `sequence()` take 6 s each. These grow with the square of the size, as README.md
   says, so a million would take about 20 and 10 minutes. A pair of a million sorted Ints transposes
   in 0.04 s, but the result is such a falling pair, and each question put to it calls `sequence()`.
3. **The promise not to panic doesn't simply carry over to an importer.** With `must not panic`, a
   program that makes `Tableau.of([2, 1, 3])` and calls `insert`, `reverse_insert`, `slide_out` or
   `transposed` is refused a release. So is one that calls `sequence()` on a pair, and a function that
   claims `never panics` of `Tableau.of(values).transposed()`. Wrapping `slide_out` as proved.stet
   does got it through.
4. **Rule 12 of NOTES.md says more than the gate does.** On a copy, I added
   `pub fn Tableau.single(take v: T) -> Tableau<T> { Tableau { rows: [[v]], size: 1 } }`. It makes the
   invalid tableau `[[NaN]]`, and test/constructors.sh still passed. A new call is only proved for
   Ints until proved.stet calls it. No call that's there today has this slip.
5. **Most sequences with many ties have no transpose,** such as that of `1 1`. This is the open
   question in NOTES.md, and the refusals were right in every case that I tried.

## 2027-01-09, at 82f3467
**No bug found.** This review looked where the one above didn't, again from projects that import the
package.

### What I tried
- Large answers. 72 counts of up to 100,000 values, the greatest with 12,974 digits, agreed with
  another algorithm in Python. A million falling values in threes gave every digit of 3^333,333.
- `best_together` against a search of all choices, on 1,500 sequences of up to 21 values, with no
  tableau involved. It also gave the right cover for 12 orders of 20,000 values.
- Known answers. I joined 400 pairs of random standard tableaux: rectangles, staircases, hooks and
  long rows. Each sequence gave its pair back, swapping the two gave the inverse permutation, and the
  best k covered what the shape says.
- Which `Flaw` is reported, and its text, for all 621,436 lists of up to three rows of up to three
  values, from 1, 2, 3 and NaN.
- 21 types of value against their ranks, also under valgrind. Among them were `()`, an empty record,
  borrowed words and slices, trees, bytes, distinct and refined types, dates and infinities.
- An importer built for Python, JavaScript and Wasm, which all agreed. A pair as a constant, a pair
  that 32 tasks use at once, and a pair joined from its own tableaux.
- Forging an invalid tableau through JSON, bytes, `take` or a test's generated parameters. Stet
  refused each one.
- Times for a million F64s, i128s and texts. No transpose took over 0.14 s.

### More gaps for the owner to decide
README.md allows the times in the first two, but gives no scale. The worst is first.
1. **`best_together` can take minutes even when the tableau has just two rows.** Take 0 to 499,999
   twice over, and ask for the best two rising. The answer is right, but takes **144 s**, while a k of
   1, or making the pair and getting its sequence, takes about 0.05 s. Two sorted lists of random
   Ints, one after the other, are as slow: 1.5 s for 100,000 values, and 5.6 s for 200,000. A million
   random 0s and 1s take 0.3 s if half are 1s, and 38 s if nine in ten are. Unlike gap 2 above, these
   are sequences that insert quickly. I don't count it as a bug only because the ticket asked for
   5,000 values, and README.md says that the time can grow with the square of the size.
2. **Taking out the smallest value again and again is slow in a long row.** Emptying the tableau of
   100,000 sorted Ints by `slide_out` of row 0, column 0 takes 33 s. In a row of a million, each slide
   takes 7 ms, so emptying it would take about an hour. A square of a million empties in 6 s.
3. **README.md's advice for `must not panic` leaves out two things.** `count_longest` and
   `best_together` stop such a release even when they're wrapped. And a wrapper for `insert` that
   requires `is_valid()`, as `safe_slide_out` does, is refused. It has to require a size below 2^56,
   as `safe_insert` does. The advice worked for `reverse_insert`, `transposed` and `sequence`, and
   `must only panic explicitly` worked for all of these.

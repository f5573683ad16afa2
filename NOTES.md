# Notes

## Open questions about the spec
None.

## What must always hold
1. Rows never decrease, columns strictly increase, and no row is longer than the one above it.
2. No value is lost or duplicated. An insertion adds just its value, and a removal takes out just the
   value that it returns.
3. Reverse removal accepts just the cells that `corners()` lists. From the cell where an insertion
   ended, it undoes that insertion.
4. A slide is jeu de taquin: the hole moves right and down, until it leaves at a corner.
5. The pair of tableaux always gives back the original sequence.
6. After insertions alone, the first row is as long as the input's longest nondecreasing subsequence.
7. A call changes nothing if it's refused, or if it only asks about subsequences or for a transpose.
8. Every subsequence that's given is really in the sequence, with the very values at its positions,
   and rises or falls as asked. Equal values rise, and never fall. A pair answers as its present
   sequence would.
9. The best k subsequences share no position, and cover exactly as many values as the first k rows
   of the sequence's tableau hold (for falling, its first k columns).
10. A transpose has, in row c and column r, the very value that was in row r and column c, and a
    pair's is made of the transposes of its two tableaux. Transposing again gives back the very
    tableau or pair that it came from.
11. Counting a million numbers takes under 500 MB, in any order and either direction, and is exact.
12. The best k take about ten seconds at most for 5,000 numbers and any k. For a million and a k of
    up to 10, in any order and either direction, they take that long at most beyond their tableau.
13. A program that imports the package can be released, whatever its type of value, unless its own
    claims, or its `must not panic`, rely on the package's claims. README.md says what those take.
14. The gate rejects any call that could make an invalid tableau or pair, such as one that holds a
    NaN, even a call that's added later with no claim of its own, and that nothing uses.

## Other rules that a user would notice
- Every edit treats the later of two equal values as the greater, so a slide that meets a tie moves
  the lower one.
- The empty tableau has no rows.
- A tableau prints one row to a line, with every value right-aligned to the widest, and no newline
  at the end.

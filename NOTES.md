# Notes

## Open questions about the spec
None.

## What must always hold
1. Rows never decrease, columns strictly increase, and no row is longer than the one above it.
2. No value is lost or duplicated. An insertion adds just its value, and a removal takes out just the
   value that it returns.
3. Reverse removal, from the cell where an insertion ended, undoes that insertion.
4. The pair of tableaux always gives back the original sequence.
5. After insertions alone, the first row is as long as the input's longest nondecreasing subsequence.
6. A call that's refused changes nothing.
7. A slide is jeu de taquin, and `corners()` lists just the cells that reverse removal accepts.
8. A program that imports the package can be released, whatever its type of value, unless its own
   claims, or its `must not panic`, rely on the package's claims. README.md says what those take.
9. Every subsequence that's given is really in the sequence, with the very values at its positions,
   and rises or falls as asked. Equal values rise, and never fall.
10. The best k subsequences share no position, and cover exactly as many values as the first k rows
    of the sequence's tableau hold (for falling, its first k columns).
11. Asking about subsequences changes nothing, and a pair answers as its present sequence would.
12. The gate rejects any call that could make an invalid tableau or pair, such as one that holds a
    NaN, even a call that's added later with no claim of its own, and that nothing uses.
13. A transpose has, in row c and column r, the very value that was in row r and column c. A pair's
    is made of the transposes of its two tableaux. Asking for one changes nothing.
14. Transposing a transpose gives back the very tableau or pair that it came from.
15. Counting a million numbers takes under 500 MB, in any order and either direction, and is exact.
16. The best k take about ten seconds at most for 5,000 numbers and any k. For a million and a k of
    up to 10, in any order and either direction, they take that long at most beyond their tableau.

## Other rules that a user would notice
- A hole slides right and down, until it leaves at a corner.
- A sequence that holds a NaN is refused for that, even if k is negative too.
- Equal values keep their identity: 0.0 and -0.0 come back from a pair in the places where they were.
  Every edit treats the later of two equal values as the greater, so a slide that meets a tie moves
  the lower one.
- `from_rows` refuses an empty row, even a last one. The empty tableau has no rows.
- A tableau prints one row to a line, with every value right-aligned to the widest, and no newline
  at the end.

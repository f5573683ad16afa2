# Notes

## Open questions about the spec
- **Which way does a hole slide?** SPEC.md doesn't say. It slides right and down until it leaves at a
  corner (jeu de taquin), since sliding it up and left would leave rows that aren't left-aligned.
- **Is a float an "ordered type"?** It is here, but a NaN has no place in any order. So a NaN, or a
  value that holds one, is refused.
- **How should odd text print?** SPEC.md says nothing about printing. A value prints as it is, and
  its width is its number of characters. So a newline in one splits its row, and wide characters such
  as 日本語 put the columns out of line. The alternative is to escape text and measure it as a terminal
  does.

## What must always hold
1. Rows never decrease, columns strictly increase, and no row is longer than the one above it.
2. No value is lost or duplicated. An insertion adds just its value, and a removal takes out just the
   value that it returns.
3. Reverse removal, from the cell where an insertion ended, undoes that insertion.
4. The pair of tableaux always gives back the original sequence.
5. After insertions alone, the first row is as long as the input's longest nondecreasing subsequence.
6. A call that's refused changes nothing.
7. A slide is jeu de taquin, and `corners()` lists just the cells that reverse removal accepts.
8. A program that imports the package can be released, whatever its type of value, unless its own
   claims rely on the package's. README.md says more about those.

## Other rules that a user would notice
- Equal values keep their identity: 0.0 and -0.0 come back from a pair in the places where they were.
  Every edit treats the later of two equal values as the greater, so a slide that meets a tie moves
  the lower one.
- `from_rows` refuses an empty row, even a last one. The empty tableau has no rows.
- A tableau prints one row to a line, with every value right-aligned to the widest, and no newline
  at the end.

# tableau
Young tableaux of any ordered type, as a Stet package. A tableau is a stack of left-aligned rows, in
which rows never decrease, columns strictly increase, and no row is longer than the one above it.
This one has bumping insertion, its reverse and sliding deletion, and turns a sequence into a pair
of tableaux and back (the Robinson-Schensted correspondence).

Add it to your project with `stet add PATH/TO/THIS/FOLDER local/tableau`, and then:

```stet
import local/tableau { Cell, Pair, Tableau }

fn main() {
  var numbers = Tableau.of([4, 1, 5, 3])                 // [[1, 3], [4, 5]]
  landing = numbers.insert(2)                            // [[1, 2], [3, 5], [4]]
  Console.print("{landing}")                             // row 2, column 0
  Console.print("{numbers.reverse_insert(landing)}")     // 2

  _ = numbers.slide_out(Cell { row: 0, column: 0 })
  Console.print("{numbers.rows}")                        // [[3, 5], [4]]

  pair = Pair<Text>.of(["pear", "fig", "plum"])
  Console.print("{pair.recording.rows}")                 // [[1, 3], [2]]
  Console.print("{pair.insertion.row_size(0)}")          // 2, the longest nondecreasing subsequence
  Console.print(pair.sequence().join(" "))               // pear fig plum
}
```

demo/main.stet is a longer tour, which `stet build demo/main.stet -o tmp/demo` builds.

## Tableau
Rows and columns count from 0. A *corner* is a cell with no value to its right or below it.

| Call | What it does |
|-|-|
| `Tableau<T>.new()`, `Tableau.of(values)` | Makes an empty tableau, or inserts each value in turn. |
| `Tableau.from_rows(rows)` | Makes the tableau with just those rows, or fails with the first `Flaw` in them. |
| `insert(value)` | Bumps the leftmost greater value of each row into the next, and returns the cell where that ended. |
| `reverse_insert(corner)` | Runs an insertion backward from any corner, and returns the value that leaves the first row. Any other cell fails with `NotACorner`. |
| `slide_out(cell)` | Deletes any cell's value, and slides the hole out (jeu de taquin). Returns the `value` and the `vacated` corner, or none if there's no such cell. |
| `rows`, `size`, `get(cell)`, `row_size(row)`, `shape()`, `corners()`, `is_corner(cell)` | Read it. `==` compares two, and `"{numbers}"` draws one. |

## Pair
| Call | What it does |
|-|-|
| `Pair<T>.new()`, `Pair.of(values)` | Makes the pair of the empty sequence, or of the given one. |
| `Pair.from_tableaux(insertion, recording)` | Joins two tableaux of one shape, of which the second holds each number from 1 to its size once. Others fail with a `Mismatch`. |
| `push(value)`, `pop()` | Adds a value to the end of the sequence, or takes the last one off. |
| `sequence()` | Returns the whole sequence. |
| `insertion`, `recording` | The values, and the number n in the cell where the nth insertion ended. They're read-only, so slide in a copy. |

A NaN, or a value that holds one, has no place in the order, so inserting it fails with
`UnorderedValue`.

## Speed
An insertion or its reverse makes at most one binary search in each row, and a slide takes a step
for each row and column that it crosses. A million shuffled Ints go into a pair, or come out, in
7 to 9 seconds. The worst case is a falling sequence, whose time grows with the square of its size:
20,000 values take about half a second.

## What's proved
These are proved for Int, F64 and Text, and for calls that don't run out of memory.
- Whatever you call, rows never decrease, columns strictly increase, and no row is longer than the
  one above it. `from_rows` accepts exactly the rows that are like that.
- `insert` follows the bumping rule, and adds just its value and the cell that it returns. Each
  removal takes out just the value that it returns, and one corner. `slide_out` returns the value of
  the cell that you named.
- `reverse_insert`, from the cell where the last insertion ended, undoes it. From any corner, it
  returns a value whose insertion would restore the tableau.
- A sequence's pair gives that sequence back, even when it's rebuilt from nothing but its rows. And
  any pair that `from_tableaux` accepts is the pair of the sequence that it gives.
- After `Tableau.of` or `Pair.of`, the first row is as long as the input's longest nondecreasing
  subsequence. Inserting the values one at a time makes the same rows.
- `insert`, `push` and `of` refuse only a NaN, and an edit that's refused changes nothing.
- `insert`, `reverse_insert`, `slide_out` and `sequence` always finish. Neither they nor `push`, `pop`
  or `from_rows` ever panic.

rules.stet defines the claims' terms, and proved.stet has the laws about several calls.

## What's only tested
- That a slide leaves the very arrangement that jeu de taquin does. It's compared with a plain model.
- Which `Flaw` or `Mismatch` is reported, `corners()`, and printing.
- Insertion with other types of value, such as tuples and records. They run the same generic code.

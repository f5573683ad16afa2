# tableau
This Stet package is for people who study permutations and rising subsequences, and for programs
that need to know how ordered a sequence is. Its main job is to turn a sequence into a pair of Young
tableaux and back again, which is called the Robinson-Schensted correspondence. It can also edit and
transpose a tableau, and find and count a sequence's longest rising or falling subsequences. The
values can be of any ordered type, such as numbers, texts or tuples.

Most of what it promises is proved, and the rest is tested, as
[How far you can trust it](#how-far-you-can-trust-it) explains. If you've come to change the package,
see [Working on the package](#working-on-the-package).

## From a sequence to a pair, and back
Add the package to your project with `stet add PATH/TO/THIS/FOLDER local/tableau`. Then put this in
src/main.stet, and run it with `stet run src/main.stet`. The comments on the right show what it
prints.

```stet
import local/tableau { Pair, Tableau }

fn main() {
  pair = Pair.of([4, 1, 5, 3, 2])
  Console.print("{pair.insertion.rows}")                 // [[1, 2], [3, 5], [4]]
  Console.print("{pair.recording.rows}")                 // [[1, 3], [2, 4], [5]]
  Console.print("{pair.sequence()}")                     // [4, 1, 5, 3, 2]

  // The rows are all that you have to keep.
  insertion = Tableau<Int>.from_rows([[1, 2], [3, 5], [4]])
  recording = Tableau<Int>.from_rows([[1, 3], [2, 4], [5]])
  joined = Pair.from_tableaux(insertion, recording)
  Console.print("{joined.sequence()}")                   // [4, 1, 5, 3, 2]
}
```

A *tableau* is a stack of left-aligned rows, in which rows never decrease, columns strictly
increase, and no row is longer than the one above it. The example's pair looks like this:

```text
insertion   recording
1 2         1 3
3 5         2 4
4           5
```

`Pair.of` puts each value in turn into the first row of `insertion`. There it takes the place of the
leftmost greater value, which is *bumped* into the next row in the same way, until a value lands at
the end of a row. `recording` numbers the cells in the order that they were added, which is all that
`sequence()` needs to undo the insertions.

The shape tells you about the sequence. The first row here has two values, so the longest
subsequence that never decreases has two as well.

demo/main.stet is a longer tour, which `stet run demo/main.stet` runs in this folder.

## Pair
A pair stands for a sequence, which can grow and shrink at its end.

| Call | What it does |
|-|-|
| `Pair<T>.new()`, `Pair.of(values)` | Makes the pair of the empty sequence, or of the given one. |
| `Pair.from_tableaux(insertion, recording)` | Joins two tableaux of one shape, of which the second holds each number from 1 to its size once. Others fail with a `Mismatch`. |
| `push(value)`, `pop()` | Adds a value to the end of the sequence, or takes the last one off. |
| `sequence()` | Returns the whole sequence. |
| `transposed()` | Returns a new pair, made of the transposes of the two tableaux. Fails with `RepeatInRow` if a row of `insertion` holds two equal values. |
| `insertion`, `recording` | The values, and the number n in the cell where the nth insertion ended. They're read-only, so slide in a copy. |

A NaN, or a value that holds one, has no place in the order, so inserting it fails with
`UnorderedValue`.

## Tableau
You can also make and edit a single tableau. Rows and columns count from 0. A *corner* is a cell
with no value to its right or below it.

```stet
import local/tableau { Cell, Tableau }

fn main() {
  var numbers = Tableau.of([4, 1, 5, 3])
  Console.print("{numbers.rows}")                        // [[1, 3], [4, 5]]

  landing = numbers.insert(2)
  Console.print("{numbers.rows}")                        // [[1, 2], [3, 5], [4]]
  Console.print("{landing}")                             // row 2, column 0
  Console.print("{numbers.reverse_insert(landing)}")     // 2

  _ = numbers.slide_out(Cell { row: 0, column: 0 })
  Console.print("{numbers.rows}")                        // [[3, 5], [4]]
}
```

| Call | What it does |
|-|-|
| `Tableau<T>.new()`, `Tableau.of(values)` | Makes an empty tableau, or inserts each value in turn. |
| `Tableau.from_rows(rows)` | Makes the tableau with just those rows, or fails with the first `Flaw` in them. |
| `insert(value)` | Bumps the leftmost greater value of each row into the next, and returns the cell where that ended. |
| `reverse_insert(corner)` | Runs an insertion backward from any corner, and returns the value that leaves the first row. Any other cell fails with `NotACorner`. |
| `slide_out(cell)` | Deletes any cell's value, and slides the hole out (jeu de taquin). Returns the `value` and the `vacated` corner, or none if there's no such cell. |
| `transposed()` | Returns a new tableau whose rows are this one's columns. Fails with `RepeatInRow` if a row holds two equal values. |
| `rows`, `size`, `get(cell)`, `row_size(row)`, `shape()`, `corners()`, `is_corner(cell)` | Read it. `==` compares two, and `"{numbers}"` draws one. |

A tableau prints each value as it is, and takes its width to be its number of characters. So a
newline in a text splits its row, and wide characters such as 日本語 put the columns out of line.

## Subsequences
A `:rising` subsequence never decreases, and a `:falling` one strictly decreases. A `Subsequence` has
its `positions` in the sequence, which ascend and count from 0, and the very `values` that are there.

```stet
import local/tableau { Pair, best_together, count_longest, longest }

fn main() {
  values = [4, 1, 5, 3, 2]
  found = longest(values, :rising)
  Console.print("{found.values} at {found.positions}")   // [4, 5] at [0, 2]
  Console.print("{count_longest(values, :rising)}")      // 4

  best = best_together(values, :falling, 2)
  Console.print("{best.map(each => each.positions)}")    // [[2, 3, 4], [0, 1]]

  pair = Pair.of(values)
  Console.print("{pair.longest(:falling).values}")       // [4, 3, 2]
}
```

| Call | What it does |
|-|-|
| `longest(values, direction)` | Returns the longest. Of several, it's the one with the earliest first position, then the earliest second, and so on. It's empty for the empty sequence. |
| `count_longest(values, direction)` | Returns how many are longest, exactly, as a `big.Nat`. Two are different if their positions differ. The empty sequence has one. |
| `best_together(values, direction, k)` | Returns k that share no position, and cover as many values as any k can. That's as many as the first k rows hold, or for falling, columns. None is empty, so there's at most one for each row or column. They're listed longest first, and then by first position. Where several choices are best, the same sequence and k always give the same one. A k of 1 gives the longest, and a negative k fails with `NegativeK`. |

A plain sequence that holds a NaN fails with `UnorderedValue`, whatever k is. A pair has the same
three as methods, without `values`, and answers for its present sequence.

## Transposes
The value in row r, column c goes to row c, column r, so a transpose has the conjugate shape. What
comes back is a tableau or a pair like any other, and editing it doesn't touch the first.

```stet
import local/tableau { Pair, Tableau }

fn main() {
  numbers = Tableau<Int>.from_rows([[1, 2, 4, 7], [3, 5], [6]])
  flipped = numbers.transposed()
  Console.print("{flipped.rows}")                        // [[1, 3, 6], [2, 5], [4], [7]]
  Console.print("{flipped.shape()}")                     // [3, 2, 1, 1]

  pair = Pair.of([4, 1, 5, 3, 2])
  Console.print("{pair.transposed().sequence()}")        // [2, 5, 1, 3, 4]
}
```

**A tableau with equal values in one row has no transpose,** since they would share a column, and
columns strictly increase. That goes for 0.0 beside -0.0 too. The `cell` of the `RepeatInRow` is the
first in reading order whose value equals the one to its left. Equal values in different rows are
fine, so `[[1, 2], [2]]` has a transpose, and so does any tableau of distinct values.

## Speed
An insertion or its reverse makes at most one binary search in each row, and a slide takes a step
for each row and column that it crosses. A million shuffled Ints go into a pair, or come out, in
7 to 9 seconds. The worst case is a falling sequence, whose time grows with the square of its size:
20,000 values take about half a second. Sliding along a long row is slow in the same way: emptying a
row of 100,000 from its left end takes 24 to 34 seconds, depending on the machine.

For a million Ints in any order, `longest` takes under 0.1 s, and counting needs under 500 MB. A
count takes under 0.3 s if they're shuffled, sorted or reversed, with or without ties. In other
orders its time can grow with the size of the sequence times its own digits, to about 10 s.

`best_together` makes the sequence's tableau, to check its answer, and the rest of its time grows
with k times the size. For a million Ints and a k of up to 10, in any order and either direction,
that rest is under 3 s. For 5,000 Ints and any k, the whole call takes about 0.1 s at most.

A pair adds the time of `sequence()` to each of those three.

Transposing a tableau or a pair of a million Ints takes under 0.1 s, whatever the shape.

## How far you can trust it
It's proved that a tableau's rows and columns stay in order, that no value is lost or duplicated,
and that a pair always gives back its sequence. Insertion, its reverse, slides, transposes and
`longest` are proved to follow their rules. The proofs cover five types of value, and other types
run the same code.

The number that `count_longest` gives is only tested. For a k of 2 or more, `best_together` checks
its own answer on every call, and it's only tested that the check always passes, and that no other
choice covers more. Printing, the details of most refusals, speed and memory are only tested too.
The three parts below say just what's covered.

### What's proved
These are proved for five types of value: Int, F64, Text, the tuple `(Text, List<F64>)`, and a record
of a float, a text and an Int. Where a value is kept, moved or returned, it's that very value, and
not just an equal one, as 0.0 is to -0.0.
- Whatever you call, rows never decrease, columns strictly increase, and no row is longer than the
  one above it. `from_rows` accepts just the rows that are like that, if none is empty or holds a
  NaN.
- `insert` follows the bumping rule, and adds just its value and the cell that it returns. Each
  removal takes out just the value that it returns, and one corner.
- `reverse_insert`, from the cell where the last insertion ended, undoes it. From any corner, it
  returns a value whose insertion would restore the tableau.
- `slide_out` returns the value of the cell that you named, and leaves the very rows that jeu de
  taquin does. No value moves more than one cell, up or left, and none moves at all outside the
  rectangle from your cell to the vacated one.
- `shape()` gives each row's size. `corners()` lists every corner once, from the top down, and no
  other cell. Those are just the cells that `reverse_insert` accepts, and only an empty tableau has
  none.
- A sequence's pair gives that sequence back, even when it's rebuilt from nothing but its rows. And
  any pair that `from_tableaux` accepts is the pair of the sequence that it gives.
- `from_tableaux` refuses two tableaux just if their shapes differ (`different_shapes`), or the
  second doesn't hold each number from 1 to its size once.
- After `Tableau.of` or `Pair.of`, the first row is as long as the input's longest nondecreasing
  subsequence. Inserting the values one at a time makes the same rows.
- `insert`, `push` and `of` refuse only a NaN or a value that holds one, and an edit that's refused
  changes nothing.
- `of`, `insert`, `reverse_insert`, `slide_out`, `push`, `pop` and `sequence` always finish. Neither
  they nor `from_rows`, `from_tableaux`, `shape` or `corners` panic, unless memory runs out or a
  tableau would have more than 2^56 values.
- `longest` gives a subsequence that rises or falls as asked, with the very values at its positions.
  None is longer, and of those that are as long, it comes earliest. A pair's `longest` is that of its
  `sequence()`. On a plain sequence, `longest` always finishes, and never panics.
- `best_together` gives that same subsequence for a k of 1, and none for a k of 0 or an empty
  sequence.
- `longest`, `count_longest` and `best_together` fail with an error only for a NaN or a negative k.
- A transpose has, in row c and column r, the very value that was in row r and column c, and has no
  other cell. A pair's is a valid pair, made of the transposes of its two tableaux. Transposing
  either again gives back the very tableau or pair that you began with.
- `transposed` refuses a tableau just if a row holds two equal values, and then no tableau could be
  its transpose. It refuses a pair just if it refuses its `insertion`. It always finishes, and never
  panics unless memory runs out.

### What's checked on every call
For a k of 2 or more, `best_together` checks its answer, and would panic sooner than give a wrong
one. So it's proved that any answer has subsequences that rise or fall as asked, hold the very values
at their positions, share none, and are listed in order. There's one for each of the first k rows (or
columns) of the sequence's tableau, and they cover just as many values as those hold.

### What's only tested
- That `count_longest`, `best_together` and a pair's `longest` finish, and don't panic.
- That `best_together` always passes its check, that no other k cover more (Greene's theorem), and
  that a pair makes the same choice as its sequence.
- The number that `count_longest` gives, and that the longest falling is as long as the first column.
- Other types of value, which run the same generic code. Insertion and both removals are compared
  with a plain model on other tuples and records.
- Which `Flaw` is reported, the cell in a `NotACorner` or a `RepeatInRow`, `==` and printing.
- That a program which imports the package can be released (test/importer.sh), and that this page's
  examples print what they show (test/readme.sh).
- The memory that a count takes, and the time that the best k take, in many orders (large/).

## If your program has claims
If they don't rely on this package's claims, your release proves nothing about it, whatever your
type of value.

To rely on them, use `is_valid()`, which Tableau and Pair both have. Each constructor claims it, and
each edit claims to keep it. So if your function is given a tableau, start its claim with
`if (old numbers).is_valid()`. Your release then proves the package's claims again for your own type
of value, which takes some seconds. That's tested to pass for Ints, and for a tuple, a record, a list
of texts and a list of lists of Ints. It's known to fail for `[F64; 3]`, `List<(F64, F64)>`,
`List<List<F64>>` and `Frozen<Text>`, and may for others like them.

## Under `must not panic`
Some calls release as they are. Most others need a *wrapper*: a function of your own that makes the
call, says `claim never panics`, and has the condition below as its `proved require`. Here `numbers`
is the tableau, and `pair` the pair.

| Calls | The wrapper's condition |
|-|-|
| `Tableau.new`, `Tableau.of`, `Pair.new`, `Pair.of`, `Pair.from_tableaux`, and `longest` of a plain sequence | No wrapper is needed. |
| `Tableau.get`, `Tableau.row_size`, `Tableau.shape`, `Tableau.corners`, `Tableau.is_corner`, the fields, `==` and printing | No wrapper is needed. |
| `Tableau.from_rows` | `cell_count(rows) <= 1 << 56` |
| `Tableau.insert` | `numbers.size < 1 << 56` |
| `Tableau.reverse_insert`, `Tableau.slide_out`, `Tableau.transposed` | `numbers.is_valid()` |
| `Pair.push` | `pair.is_valid(), pair.insertion.size < 1 << 56` |
| `Pair.pop`, `Pair.sequence`, `Pair.transposed`, `Pair.longest` | `pair.is_valid()` |
| `count_longest`, `best_together`, `Pair.count_longest`, `Pair.best_together` | It can't be released. |

A wrapper's caller has to prove its condition. Test a size with an `if`. Validity comes from the
constructor, so have each wrapper that makes or edits a tableau or a pair claim `is_valid()` in
turn. `cell_count` is the number of values in the rows. You import it from this package, and it's
only for claims.

```stet
must not panic

import local/tableau { Cell, Removal, Tableau }

fn insert(edit numbers: Tableau<Int>, value: Int) -> ignorable Cell {
  proved require numbers.size < 1 << 56
  claim never panics
  claim if (old numbers).is_valid() { numbers.is_valid() }

  numbers.insert(value)
}

fn slide_out(edit numbers: Tableau<Int>, cell: Cell) -> Removal<Int>? {
  proved require numbers.is_valid()
  claim never panics
  claim numbers.is_valid()

  numbers.slide_out(cell)
}

fn main() {
  var numbers = Tableau.of([2, 1, 3])
  if numbers.size < 1 << 56 { insert(edit numbers, 2) }
  _ = slide_out(edit numbers, Cell { row: 0, column: 0 })
  Console.print("{numbers.rows}")                        // [[2, 2], [3]]
}
```

Such a release relies on the package's claims, so the limits on types in the section above apply. If
you need to count, or to find the best k, write `must only panic explicitly` instead. That releases
every call as it is. test/advice.sh tests this advice for Ints and floats, and test/refusals.sh and
slow/refusals.sh test what's refused.

## Working on the package
Run `stet test` as you work. A change is done when `stet prove --thorough` and then
`stet test --thorough --scripts` pass, which takes some minutes. NOTES.md has the rules that must
always hold.

### Where things are
The code in the top folder is the package itself, and has no tests.

| Place | What belongs there |
|-|-|
| tableau.stet | This is what users import. It has `Tableau`, and lists the files that are its parts. |
| bumping.stet, sliding.stet | These do insertion, its reverse and slides. |
| pair.stet, transposing.stet | These have `Pair`, and the transposes. |
| longest.stet | This finds the longest subsequence. |
| counting.stet, digits.stet | The first counts the longest, and the second does its long arithmetic. |
| together.stet, chains.stet | The first offers and checks the best k, and the second finds them. |
| rules.stet | This defines the terms that claims are written in. |
| proved.stet | This has the laws about several calls, and most of those about panics. It also chooses the types that are proved. |
| proofs/ | Lemmas go here. `stet prove` saves its long searches in proofs/found/, which you commit. |
| tests/ | Tests that are written in Stet go here, with their slow model and their helpers. `stet test` runs them. |
| test/ | Shell scripts go here, for checks that need a build, a release or a proof of their own. `--scripts` runs them, and test/support/ has what they share. |
| large/ | Programs that try large inputs, or limit time and memory, go here. test/large.sh builds and runs each one. |
| slow/ | Scripts that are too slow for every change go here. Run them by hand, from the top folder. |
| demo/ | This is the tour, with its test. |

### Adding a call
1. Make the call from `call_everything` in proved.stet. test/validity.sh fails until you do. It then
   proves that the call makes only valid tableaux and pairs of Ints and of floats, even if it has no
   claim of its own.
2. If the call takes a function, give it one there that could return a NaN, since it's only proved
   for the one that you give it.
3. Give it a place in the table under `must not panic` above, and a use in test/advice.sh, which
   fails until you do both.
4. Describe it on this page, and test it in tests/.
5. Run `stet test --scripts` as well as `stet prove`, which can't see a missing claim by itself.

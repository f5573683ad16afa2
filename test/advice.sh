#!/bin/sh
# Does just as README.md says under `must not panic`, and expects to be released. test/refusals.sh
# and slow/refusals.sh try what it says is refused.
set -eu
. test/support/new_importer.inc

# Prints what README.md's table says of a call, and notes that it was asked. That's the last column,
# without its backticks, of the row that names the call.
advice() {
  echo "$1" >> asked.txt
  sed -n '/^## Under `must not panic`/,/^## /p' "$package/README.md" \
    | grep "^|.*\`$1\`.* | " | sed 's/.* | //; s/ |$//; s/`//g'
}

# Expects the table to say the first argument of each of the calls that follow it.
expect_advice() {
  expected=$1
  shift
  for call; do
    [ "$(advice "$call")" = "$expected" ] || { echo "README.md is wrong about $call"; exit 1; }
  done
}

expect_advice 'No wrapper is needed.' Tableau.new Tableau.of Tableau.get Tableau.row_size \
  Tableau.shape Tableau.corners Tableau.is_corner Pair.new Pair.of Pair.from_tableaux longest
expect_advice "It can't be released." count_longest best_together Pair.count_longest \
  Pair.best_together

# This makes each call that can be released, plainly or in a wrapper with the table's condition.
cat > src/main.stet <<END
must not panic

import local/tableau { Cell, Direction, Pair, Removal, Subsequence, Tableau, cell_count, longest }

fn from_rows<T: Ordered>(take rows: List<List<T>>) -> Tableau<T> {
  proved require $(advice Tableau.from_rows)
  claim never panics
  claim if succeeds { result.is_valid() }

  Tableau.from_rows(rows)
}

fn insert<T: Ordered + Owned>(edit numbers: Tableau<T>, take value: T) -> Cell {
  proved require $(advice Tableau.insert)
  claim never panics
  claim if (old numbers).is_valid() { numbers.is_valid() }

  numbers.insert(value)
}

fn reverse_insert<T: Ordered>(edit numbers: Tableau<T>, corner: Cell) -> T {
  proved require $(advice Tableau.reverse_insert)
  claim never panics
  claim numbers.is_valid()

  numbers.reverse_insert(corner)
}

fn slide_out<T: Ordered>(edit numbers: Tableau<T>, cell: Cell) -> Removal<T>? {
  proved require $(advice Tableau.slide_out)
  claim never panics
  claim numbers.is_valid()

  numbers.slide_out(cell)
}

fn transposed<T: Ordered + Copy>(numbers: Tableau<T>) -> Tableau<T> {
  proved require $(advice Tableau.transposed)
  claim never panics
  claim if succeeds { result.is_valid() }

  numbers.transposed()
}

fn push<T: Ordered + Owned>(edit pair: Pair<T>, take value: T) -> Cell {
  proved require $(advice Pair.push)
  claim never panics
  claim pair.is_valid()

  pair.push(value)
}

fn pop<T: Ordered>(edit pair: Pair<T>) -> T? {
  proved require $(advice Pair.pop)
  claim never panics
  claim pair.is_valid()

  pair.pop()
}

fn sequence<T: Ordered + Copy>(pair: Pair<T>) -> List<T> {
  proved require $(advice Pair.sequence)
  claim never panics

  pair.sequence()
}

fn pair_transposed<T: Ordered + Copy>(pair: Pair<T>) -> Pair<T> {
  proved require $(advice Pair.transposed)
  claim never panics
  claim if succeeds { result.is_valid() }

  pair.transposed()
}

fn pair_longest<T: Ordered + Copy>(pair: Pair<T>, direction: Direction) -> Subsequence<T> {
  proved require $(advice Pair.longest)
  claim never panics

  pair.longest(direction)
}

fn call_all<T: Ordered + Copy + Owned + Shown>(values: [T], cell: Cell) {
  var numbers = Tableau.of(values), pair = Pair.of(values)
  joined = Pair.from_tableaux(numbers, pair.recording)
  Console.print("{joined == Pair<T>.new()} {numbers == Tableau<T>.new()} {numbers.size}")
  Console.print("{numbers.get(cell) is none} {numbers.row_size(cell.row)} {numbers.shape()}")
  Console.print("{numbers.corners()} {numbers.is_corner(cell)} {longest(values, :rising).values}")
  Console.print("{numbers}")

  for value in values {
    if numbers.size < 1 << 56 { _ = reverse_insert(edit numbers, insert(edit numbers, value)) }
    if pair.insertion.size < 1 << 56 { _ = push(edit pair, value) }
    _ = pop(edit pair)
  }

  _ = slide_out(edit numbers, cell)
  Console.print("{transposed(numbers).rows} {from_rows([values.sorted()]).rows}")
  Console.print("{sequence(pair_transposed(pair))} {pair_longest(pair, :falling).values}")
}

fn main() {
  cell = Cell { row: Env.args().size, column: 0 }
  call_all([2, 1, 3], cell)
  call_all<F64>([2.5, 1.5, 3.5], cell)
}
END

# The table has to cover every call, even one that's added later. The pattern picks the name out of
# each public function or table that `stet doc` lists.
(cd "$package" && stet doc tableau.stet --quiet) \
  | sed -nE 's/^(pub|export) ((inline|simd) )*(fn|table) ([A-Za-z0-9_.]+)[<(].*/\5/p' \
  | sort > calls.txt
sort asked.txt | diff calls.txt - || { echo "those calls need advice, and a test of it"; exit 1; }

stet release
out/main

# README.md's own example.
sed -n '/^must not panic$/,/^```$/p' "$package/README.md" | sed '$d' > src/main.stet
[ -s src/main.stet ] || { echo "README.md has no example with \`must not panic\`"; exit 1; }
stet release
[ "$(out/main)" = '[[2, 2], [3]]' ]

# The weaker line needs no wrappers, and allows the calls that the other can't.
cat > src/main.stet <<'END'
must only panic explicitly

import local/tableau { Cell, Pair, Tableau, best_together, count_longest }

fn main() {
  values = [2, 1, 3]
  var numbers = Tableau.from_rows(Tableau.of(values).rows), pair = Pair.of(values)
  _ = numbers.reverse_insert(numbers.insert(2))
  _ = numbers.slide_out(Cell { row: 0, column: 0 })
  pair.push(2)
  _ = (pair.pop(), pair.sequence(), pair.transposed(), pair.longest(:rising), numbers.transposed())
  _ = (count_longest(values, :rising), best_together(values, :rising, 2))
  _ = (pair.count_longest(:rising), pair.best_together(:rising, 2))
}
END

stet release
out/main

#!/bin/sh
# Adds the package to a new project, as the README says to, and releases programs that use it.
set -eu
. test/support/new_importer.inc

cat > src/calls.stet <<'END'
import local/tableau { Cell, Pair, Tableau, best_together, count_longest, longest }

// Makes every call that the package offers, on a middle, a low and a high value.
pub fn all_work<T: Ordered + Copy + Shown>(values: [T]) -> Bool {
  var pair = Pair<T>.new()
  for value in values { pair.push(value) }
  var joined = Pair.from_tableaux(Tableau.from_rows(pair.insertion.rows), pair.recording)
  is_recovered = joined == Pair.of(values) and joined.sequence() == values
  is_popped = joined.pop() == values[2]

  var edited = Tableau.of(values)
  corner = edited.corners()[0]
  edited.insert(edited.reverse_insert(corner))
  _ = edited.slide_out(Cell { row: 0, column: 0 })
  is_slid = edited.shape() == [2] and edited.row_size(0) == 2 and edited.get(corner) == values[2]
  is_drawn = "{edited}".ends_with("{values[2]}")
  is_recovered and is_popped and is_slid and edited.is_corner(corner) and is_drawn
    and all_answer(values) and all_transpose(values)
}

fn all_answer<T: Ordered + Copy>(values: [T]) -> Bool {
  pair = Pair.of(values)
  found = longest(values, :rising)
  count = count_longest(values, :rising)
  best = best_together(values, :falling, 2)
  found.positions == [0, 2] and found == pair.longest(:rising)
    and count.to_u64() == 2 and count == pair.count_longest(:rising)
    and best.map(each => each.positions) == [[0, 1], [2]] and best == pair.best_together(:falling, 2)
}

fn all_transpose<T: Ordered + Copy>(values: [T]) -> Bool {
  Tableau.of(values).transposed() == Tableau.of(values.reversed())
    and Pair.of(values).transposed().sequence() == [values[1], values[2], values[0]]
}
END

# Releases the program that's on standard input, and runs it.
release() {
  cat > src/main.stet
  stet release
  out/main
}

# A program with no claims mustn't have to prove anything. A `must` line in the package, or a
# `proved require` on a pub function, would make it, and no proof gets through for this type.
release <<'END'
import ./calls { all_work }

fn main() {
  if not all_work<List<List<F64>>>([[[2.5]], [[1.5]], [[3.5]]]) { panic("lists of lists") }
}
END

# A claim that relies on the package's has them proved again, for the program's types of value.
release <<'END'
import local/tableau {
  Cell, Pair, Tableau, is_tableau, longest, picks_nondecreasing, picks_subsequence,
}

data Version is Ordered { major: Int, label: Text }

fn shrunk<T: Ordered + Copy>(values: [T]) -> Tableau<T> {
  claim if succeeds { is_tableau(result.rows) }

  _ = rising_positions(values)
  _ = flipped(values)
  var pair = Pair.of(values)
  _ = pair.pop()
  var edited = Tableau.from_rows(pair.insertion.rows)
  slide_out_smallest(edit edited)
  if edited.corners().first() is some(corner) { _ = edited.reverse_insert(corner) }
  edited
}

fn rising_positions<T: Ordered + Copy>(values: [T]) -> List<Int> {
  claim if succeeds { picks_subsequence(values, :rising, result) }
  claim if succeeds { picks_nondecreasing(values, result) }

  longest(values, :rising).positions
}

fn flipped<T: Ordered + Copy>(values: [T]) -> Pair<T> {
  claim if succeeds { result.is_valid() }

  Pair.of(values).transposed()
}

fn slide_out_smallest<T: Ordered>(edit edited: Tableau<T>) {
  claim if (old edited).is_valid() { edited.is_valid() }

  _ = edited.slide_out(Cell { row: 0, column: 0 })
}

fn main() {
  _ = shrunk([2, 1, 3])
  _ = shrunk<(Str, List<F64>)>([("a", [2.5])])
  _ = shrunk([Version { major: 1, label: "rc" }])
  _ = shrunk<List<Text>>([["b"]])
  _ = shrunk<List<List<Int>>>([[[2]]])
}
END

# A program whose claims have nothing to do with tableaux mustn't have to prove them.
release <<'END'
import ./calls { all_work }

data Version is Ordered { major: Int, label: Text }
data Point is Ordered { x: F64, y: F64 }

fn version(major: Int, label: Str) -> Version {
  claim result.major == major

  Version { major, label }
}

fn main() {
  floats: List<F64> = [2.5, 1.5, 3.5]
  if not all_work([2, 1, 3]) { panic("numbers") }
  if not all_work<(Str, List<F64>)>([("a", [2.5]), ("a", [1.5]), ("b", [])]) { panic("tuples") }
  if not all_work([version(1, "rc"), version(1, "beta"), version(2, "beta")]) { panic("records") }
  if not all_work<List<Text>>([["b"], ["a", "z"], ["b", "a"]]) { panic("lists") }
  if not all_work<List<List<Int>>>([[[2]], [[1]], [[3]]]) { panic("lists of lists") }
  if not all_work<[F64; 3]>(floats.map(x => [x, 0.0, 0.0])) { panic("arrays") }
  if not all_work<List<Point>>(floats.map(x => [Point { x, y: 0.0 }])) { panic("lists of points") }
  if not all_work<List<List<F64>>>(floats.map(x => [[x]])) { panic("lists of lists of floats") }
  if not all_work<Frozen<Text>>(floats.map(x => Frozen.of("{x}"))) { panic("frozen texts") }
}
END

# No list of types covers every user's. But if that program can still be released when the package's
# claims are all false, then it proves none of them, and no type can make such a proof fail.
spoiled=$scratch/spoiled
mkdir -p "$spoiled/proofs"
for file in "$package"/*.stet "$package"/proofs/*.stet; do
  # This puts `false, ` at the start of each claim, except the kinds that aren't a plain condition.
  sed -E '/^ +claim (never|terminates|every pub method)/! s/^( +claim )/\1false, /' "$file" \
    > "$spoiled/${file#"$package"/}"
done
grep -q 'claim false, ' "$spoiled/tableau.stet"
add_package "$spoiled"
stet release

// Laws about several calls, or that need a valid tableau, each stated on a function that makes the
// calls. This file is only here for its proofs, and the package's users can't import it.
import ./tableau {
  Cell, Direction, Pair, Tableau, all_have_order, best_together, cell_count, count_longest,
  has_no_repeat, insertion_is_one_to_one, longest, pairing_is_one_to_one, transpose_is_unique,
}

// The pair of tableaux always gives back the original sequence, from nothing but its rows.
pub fn round_trip<T: Ordered + Copy>(values: [T]) -> List<T> {
  claim if all_have_order(values) { succeeds and identical(result, values) }

  pair = Pair.of(values)
  insertion = Tableau.from_rows(pair.insertion.rows)
  recording = Tableau.from_rows(pair.recording.rows)
  recovered = Pair.from_tableaux(insertion, recording).sequence()
  proof pairing_is_one_to_one(recovered, values)
  recovered
}

// Reverse insertion, from the cell where an insertion ended, undoes that insertion.
pub fn insert_then_reverse<T: Ordered + Copy + Owned>(edit edited: Tableau<T>, value: T) -> T {
  proved require edited.is_valid()
  claim if value == value {
    succeeds and identical(result, value) and identical(edited, old edited)
  }

  landing = edited.insert(value)
  recovered = edited.reverse_insert(landing)
  proof insertion_is_one_to_one(edited.rows, recovered, old edited.rows, value)
  recovered
}

// Reverse insertion accepts each cell that `corners` lists.
pub fn reverse_from_listed_corner<T: Ordered>(edit edited: Tableau<T>, pick: Size) {
  proved require edited.is_valid()
  claim succeeds
  claim edited.size == old edited.size - Int(pick < (old edited).corners().size)

  if edited.corners().get(pick) is some(corner) { _ = edited.reverse_insert(corner) }
}

// Transposing a transpose gives back the very tableau that it came from.
pub fn transpose_twice<T: Ordered + Copy>(first: Tableau<T>) -> Tableau<T> {
  proved require first.is_valid()
  claim never panics
  claim if has_no_repeat(first.rows) { succeeds and identical(result, first) }

  flipped = first.transposed()
  back = flipped.transposed()
  proof transpose_is_unique(flipped.rows, back.rows, first.rows)
  back
}

// The same goes for a pair.
pub fn transpose_pair_twice<T: Ordered + Copy>(first: Pair<T>) -> Pair<T> {
  proved require first.is_valid()
  claim never panics
  claim if has_no_repeat(first.insertion.rows) { succeeds and identical(result, first) }

  flipped = first.transposed()
  back = flipped.transposed()
  proof transpose_is_unique(flipped.insertion.rows, back.insertion.rows, first.insertion.rows)
  proof transpose_is_unique(flipped.recording.rows, back.recording.rows, first.recording.rows)
  back
}

// This is README.md's limit on a tableau's size.
const max_values = 1 << 56

// `never panics` can't have a condition, so it's claimed here for the calls that need one.
pub fn safe_from_rows<T: Ordered>(take rows: List<List<T>>) -> Tableau<T> {
  proved require cell_count(rows) <= max_values
  claim never panics

  Tableau.from_rows(rows)
}

pub fn safe_insert<T: Ordered + Owned>(edit edited: Tableau<T>, take value: T) {
  proved require edited.size < max_values
  claim never panics

  edited.insert(value)
}

pub fn safe_reverse_insert<T: Ordered>(edit edited: Tableau<T>, cell: Cell) {
  proved require edited.is_valid()
  claim never panics

  _ = edited.reverse_insert(cell)
}

pub fn safe_slide_out<T: Ordered>(edit edited: Tableau<T>, cell: Cell) {
  proved require edited.is_valid()
  claim never panics

  _ = edited.slide_out(cell)
}

pub fn safe_push<T: Ordered + Owned>(edit pair: Pair<T>, take value: T) {
  proved require pair.is_valid(), pair.insertion.size < max_values
  claim never panics

  pair.push(value)
}

pub fn safe_pop<T: Ordered>(edit pair: Pair<T>) {
  proved require pair.is_valid()
  claim never panics

  _ = pair.pop()
}

pub fn safe_sequence<T: Ordered + Copy>(pair: Pair<T>) {
  proved require pair.is_valid()
  claim never panics

  _ = pair.sequence()
}

// Generic code is only proved for the types that it's called with, so these call all of it.
// test/validity.sh fails if one of the package's calls isn't made for floats.
pub fn for_ints(values: [Int], cell: Cell) { call_everything(values, cell) }
pub fn for_floats(values: [F64], cell: Cell) { call_everything(values, cell) }
pub fn for_texts(values: [Text], cell: Cell) { call_everything(values, cell) }
pub fn for_tuples(values: [(Text, List<F64>)], cell: Cell) { call_everything(values, cell) }
pub fn for_records(values: [Reading], cell: Cell) { call_everything(values, cell) }

// Not all of those types can be printed.
pub fn print_floats(floats: Tableau<F64>) -> Text { "{floats}" }

pub data Reading is Ordered { level: F64, sensor: Text, count: Int }

fn call_everything<T: Ordered + Copy + Owned>(values: [T], cell: Cell) {
  var edited = Tableau.of(round_trip(values))
  for value in values { _ = insert_then_reverse(edit edited, value) }
  reverse_from_listed_corner(edit edited, 0)
  safe_slide_out(edit edited, cell)
  safe_reverse_insert(edit edited, cell)

  var rebuilt = safe_from_rows(edited.rows), pair = Pair.of(values)
  for value in values {
    if rebuilt.size < max_values { safe_insert(edit rebuilt, value) }
    if pair.insertion.size < max_values { safe_push(edit pair, value) }
  }

  safe_pop(edit pair)
  safe_sequence(pair)
  _ = transpose_twice(rebuilt)
  _ = transpose_pair_twice(pair)
  for direction in Direction.all {
    _ = longest(values, direction)
    _ = pair.longest(direction)
    _ = count_longest(values, direction)
    _ = pair.count_longest(direction)
    _ = best_together(values, direction, 2)
    _ = pair.best_together(direction, 2)
  }
}

// Laws about several calls, each stated on a function that makes them. This file is only here for
// its proofs, and the package's users can't import it.
import ./tableau {
  Cell, Pair, Tableau, all_have_order, insertion_is_one_to_one, pairing_is_one_to_one,
}

// The pair of tableaux always gives back the original sequence, from nothing but its rows.
pub fn round_trip<T: Ordered + Copy>(values: [T]) -> List<T> {
  claim if all_have_order(values) { succeeds and identical(result, values) }

  pair = Pair.of(values)
  insertion = Tableau.from_rows(pair.insertion.rows)
  recording = Tableau.from_rows(pair.recording.rows)
  recovered = Pair.from_tableaux(insertion, recording).sequence()
  proof pairing_is_one_to_one(recovered, values)
  recovered
}

// Reverse insertion, from the cell where an insertion ended, undoes that insertion.
pub fn insert_then_reverse<T: Ordered + Copy + Owned>(edit edited: Tableau<T>, value: T) -> T {
  claim if value == value {
    succeeds and identical(result, value) and identical(edited, old edited)
  }

  landing = edited.insert(value)
  recovered = edited.reverse_insert(landing)
  proof insertion_is_one_to_one(edited.rows, recovered, old edited.rows, value)
  recovered
}

// Reverse insertion accepts each cell that `corners` lists.
pub fn reverse_from_listed_corner<T: Ordered>(edit edited: Tableau<T>, pick: Size) {
  claim succeeds
  claim edited.size == old edited.size - Int(pick < (old edited).corners().size)

  if edited.corners().get(pick) is some(corner) { _ = edited.reverse_insert(corner) }
}

// Generic code is only proved for the types that it's called with, so these call all of it.
pub fn for_ints(values: [Int], cell: Cell) { call_everything(values, cell) }
pub fn for_floats(values: [F64], cell: Cell) { call_everything(values, cell) }
pub fn for_texts(values: [Text], cell: Cell) { call_everything(values, cell) }
pub fn for_tuples(values: [(Text, List<F64>)], cell: Cell) { call_everything(values, cell) }
pub fn for_records(values: [Reading], cell: Cell) { call_everything(values, cell) }

pub data Reading is Ordered { level: F64, sensor: Text, count: Int }

fn call_everything<T: Ordered + Copy + Owned>(values: [T], cell: Cell) {
  var edited = Tableau.of(round_trip(values))
  for value in values { _ = insert_then_reverse(edit edited, value) }
  reverse_from_listed_corner(edit edited, 0)
  _ = edited.slide_out(cell)
}

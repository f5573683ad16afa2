// Young tableaux of any ordered type.
//
// A tableau is a stack of left-aligned rows. Its rows never decrease, its columns strictly
// increase, and no row is longer than the one above it.

pub module

// A claim on a type's fields, a `must` line or a `proved require` would make users prove this
// package again for their own type of value, and for many types that proof doesn't go through. So
// each constructor claims `is_valid`, and each edit keeps it. test/importer.sh checks this.
//
// `stet prove` can't see a constructor that leaves its claim out. test/validity.sh does, by proving
// a copy of the package in which `is_valid` is a claim on the types. It fails for a new call until
// proved.stet makes it for floats, since the proof has to cover a NaN.

import big
import ./digits

part bumping, sliding, pair, transposing, longest, counting, together, chains, rules
part proofs/insertion, proofs/removal, proofs/recording, proofs/round_trip, proofs/first_row
part proofs/longest, proofs/transposing

// A position in a tableau. The top left cell is row 0, column 0.
pub data Cell { row: Int, column: Int }

// `rows` runs from top to bottom, and has no empty row. `size` is the number of values.
pub type Tableau<T: Ordered> { pub readonly rows: List<List<T>>, pub readonly size: Size }
  claim every pub method {
    if (old self).is_valid() { @is_valid() }
  }

// The value that a slide took out, and the corner that the tableau lost.
pub data Removal<T> { value: T, vacated: Cell }

// Why some rows aren't a tableau, and the cell where that shows.
pub type Flaw =
  | empty_row(Int)
  | unordered_value(Cell)
  | nothing_above(Cell)
  | less_than_left(Cell)
  | not_greater_than_above(Cell)

Flaw is Shown {
  fn text(self) -> Text {
    match self {
      :empty_row(row) => "row {row} is empty"
      :unordered_value(cell) => "the value at {cell} has no place in the order"
      :nothing_above(cell) => "the value at {cell} has no value above it"
      :less_than_left(cell) => "the value at {cell} is less than the one to its left"
      :not_greater_than_above(cell) => "the value at {cell} isn't greater than the one above it"
    }
  }
}

// A NaN is neither less nor greater than anything, so it's refused, as is a value that holds one.
pub data UnorderedValue {}

UnorderedValue is Shown {
  fn text(self) -> Text { "the value has no place in the order" }
}

pub data NotACorner { cell: Cell }

NotACorner is Shown {
  fn text(self) -> Text { "{@cell} isn't a corner of the tableau" }
}

Cell is Shown {
  fn text(self) -> Text { "row {@row}, column {@column}" }
}

pub fn Tableau.new() -> Tableau<T> {
  claim result.is_valid() and result.rows.is_empty()

  Tableau { rows: [], size: 0 }
}

// Makes the tableau that results from inserting each value in turn.
pub fn Tableau.of<T: Ordered + Copy>(values: [T]) -> Tableau<T> fails UnorderedValue {
  claim never panics
  claim terminates
  claim succeeds == all_have_order(values)
  claim if succeeds {
    result.is_valid() and identical(result.rows, insert_all([], values))
  }

  claim if succeeds { is_longest_nondecreasing(values, width(result.rows, 0)) }

  var tableau = Tableau<T>.new()
  for value in values { tableau.insert(value) }

  proof first_row_is_longest(values)
  tableau
}

// Makes the tableau that has just these rows, or fails with the first flaw in them.
pub fn Tableau.from_rows(take rows: List<List<T>>) -> Tableau<T> fails Flaw {
  claim never panics except [too_many_values]
  claim succeeds == is_tableau(old rows)
  claim if succeeds { result.is_valid() and identical(result.rows, old rows) }

  var size: Size = 0
  for row, values in rows {
    // The rows that are done are a tableau. Without this, the proof takes a long search.
    invariant is_tableau(rows[..row]) and size == cell_count(rows[..row])

    if values.is_empty() { fail :empty_row(row) }
    for column in 0..values.size {
      invariant never_decreases(values[..column])
      invariant row == 0 or fits_under(rows[row - 1], values[..column])

      if flaw_at(rows, Cell { row, column }) is some(flaw) { fail flaw }
    }

    size = Size.of(size + values.size) else too_many_values()
  }

  Tableau { rows, size }
}

fn flaw_at<T: Ordered>(rows: [List<T>], cell: Cell) -> Flaw? {
  require 0 <= cell.row < rows.size, 0 <= cell.column < rows[cell.row].size

  Cell { row, column } = cell
  value = rows[row][column]
  if not has_order(value) { return :unordered_value(cell) }
  if column > 0 and value < rows[row][column - 1] { return :less_than_left(cell) }
  if row == 0 { return none }
  if column >= rows[row - 1].size { return :nothing_above(cell) }
  if value <= rows[row - 1][column] { return :not_greater_than_above(cell) }
  none
}

fn too_many_values() -> never { panic("memory holds fewer than 2^56 values") }

// This is false only for a NaN, or a value that holds one.
fn has_order<T: Ordered>(value: T) -> Bool { value == value }

// Returns the value in a cell, or none if the cell is outside the tableau.
pub fn Tableau.get(self, cell: Cell) -> read T? {
  claim (result is not none) == (0 <= cell.column < width(@rows, cell.row))
  claim if result is some(value) { identical(value, @rows[cell.row][cell.column]) }

  row = try @rows.get(cell.row)
  row.get(cell.column)
}

// Returns the number of values in a row, which is 0 if there's no such row.
pub fn Tableau.row_size(self, row: Int) -> Size {
  claim result == width(@rows, row)

  size_of_row(@rows, row)
}

fn size_of_row<T>(rows: [List<T>], row: Int) -> Size {
  if 0 <= row < rows.size { rows[row].size } else { 0 }
}

// Returns the size of each row, from the top down.
pub fn Tableau.shape(self) -> List<Int> {
  claim never panics
  claim result.size == @rows.size and every r in 0..result.size { result[r] == @rows[r].size }
  claim if @is_valid() { result.sum() == @size }

  @rows.map(row => row.size)
}

// A corner is a cell of the tableau that has no value to its right, and none below it.
pub fn Tableau.is_corner(self, cell: Cell) -> Bool {
  claim result == (ends_in_corner(@rows, cell.row) and cell.column == @rows[cell.row].size - 1)
  claim result
    == (has_cell(@rows, cell.row, cell.column)
      and not has_cell(@rows, cell.row, cell.column + 1)
      and not has_cell(@rows, cell.row + 1, cell.column))

  0 <= cell.column
    and cell.column == @row_size(cell.row) - 1
    and @row_size(cell.row + 1) <= cell.column
}

// Returns the corners, from the top down.
pub fn Tableau.corners(self) -> List<Cell> {
  claim never panics
  claim every cell: Cell { result.has(cell) == @is_corner(cell) }
  claim every i in 1..result.size { result[i - 1].row < result[i].row }
  claim if @is_valid() { result.is_empty() == (@size == 0) }

  var corners = List<Cell>()
  for row, values in @rows {
    // The proof in test/validity.sh needs this.
    invariant every cell: Cell { corners.has(cell) == (cell.row < row and @is_corner(cell)) }

    last = Cell { row, column: values.size - 1 }
    if @is_corner(last) { corners.push(last) }
  }

  corners
}

// Puts a value in the first row, in place of the leftmost greater one. That one is bumped into the
// next row in the same way, and so on until a value lands at the end of a row. Returns the cell
// where it landed, which is a new corner.
pub fn Tableau.insert(edit self, take value: T) -> ignorable Cell fails UnorderedValue {
  spec was_valid = (old self).is_valid()

  claim never panics except [too_many_values]
  claim terminates
  claim fails == (old value != old value)
  claim @size == old @size + Int(succeeds)
  claim if fails { identical(self, old self) }
  claim if was_valid and succeeds {
    identical(@rows, inserted(old @rows, old value))
      and result.row == landing_row(old @rows, old value)
  }

  claim if was_valid and succeeds {
    has_one_more_cell(@rows, old @rows, result) and has_one_more_value(@rows, old @rows, old value)
  }

  if not has_order(value) { fail UnorderedValue {} }
  proof insertion_adds_one(@rows, value)
  landing = @bump_down(value)
  proof if was_valid { insertion_adds_its_value(old @rows, old value, @rows) }
  landing
}

// Runs an insertion backward from a corner. The corner's value moves up a row, in place of the
// rightmost smaller one, which moves up in turn. Returns the value that leaves the first row.
pub fn Tableau.reverse_insert(edit self, corner: Cell) -> T fails NotACorner {
  spec was_valid = (old self).is_valid()

  claim terminates
  claim succeeds == (old self).is_corner(corner)
  claim @size == old @size - Int(succeeds)
  claim if fails { identical(self, old self) }

  // Inserting the result would restore the rows, and end at the same corner.
  claim if was_valid and succeeds {
    identical(inserted(@rows, result), old @rows) and landing_row(@rows, result) == corner.row
  }

  claim if was_valid and succeeds {
    has_one_more_cell(old @rows, @rows, corner) and has_one_more_value(old @rows, @rows, result)
  }

  if not @is_corner(corner) { fail NotACorner { cell: corner } }
  value = @bump_up(corner.row)
  proof insertion_adds_one(@rows, value)
  proof if was_valid { insertion_adds_its_value(@rows, value, old @rows) }
  value
}

// Takes the value out of any cell, and closes the hole by sliding (jeu de taquin). The smaller of
// the values to the right and below moves into the hole, until the hole reaches a corner. Returns
// none if the cell is outside the tableau.
pub fn Tableau.slide_out(edit self, cell: Cell) -> Removal<T>? {
  spec was_valid = (old self).is_valid()

  claim terminates
  claim (result is not none) == (0 <= cell.column < width(old @rows, cell.row))
  claim if result is none { identical(self, old self) }
  claim if was_valid and result is some(removal) {
    identical(removal.value, (old @rows)[cell.row][cell.column])
      and has_one_more_cell(old @rows, @rows, removal.vacated)
      and has_one_more_value(old @rows, @rows, removal.value)
      and identical(@rows, slid(old @rows, cell.row, cell.column))
  }

  // Whichever way the hole goes, no value moves more than one cell, and those out of its way stay.
  claim if was_valid and result is some(removal) {
    only_shifts_between(old @rows, @rows, cell, removal.vacated)
  }

  if @get(cell) is none { return none }
  @close_hole(cell)
}

// Prints each row on a line of its own, with the columns lined up.
Tableau<T: Ordered + Shown> is Shown {
  fn text(self) -> Text {
    labels = @rows.map(row => row.map(value => "{value}"))
    width = labels.flat_map(row => row.map(label => label.char_count())).max() else 0
    labels.map(row => row.map(label => label.pad_start(width)).join(" ")).join("\n")
  }
}

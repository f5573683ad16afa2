// Making and reading a tableau, and each kind of edit by itself.
import tableau { Cell, Flaw, NotACorner, Removal, Tableau, UnorderedValue }
import ./helpers { Small, at, random_values }
import ./model

fn sample() -> Tableau<Int> {
  Tableau.from_rows([[1, 2, 2, 3], [2, 3, 5, 5], [4, 4, 6], [5, 6]])
}

test "a new tableau is empty" {
  empty = Tableau<Int>.new()
  expect empty.size == 0 and empty.shape() == [] and empty.corners() == []
  expect empty.get(at(0, 0)) is none and "{empty}" == ""
  expect Tableau<Int>.from_rows([]) == empty
}

test "a tableau reports its values, its shape and its corners" {
  tableau = sample()
  expect tableau.size == 13 and tableau.shape() == [4, 4, 3, 2]
  expect tableau.get(at(1, 2)) == 5 and tableau.row_size(2) == 3
  expect tableau.corners() == [at(1, 3), at(2, 2), at(3, 1)]
  expect not tableau.is_corner(at(0, 3)) and not tableau.is_corner(at(3, 0))
}

test "a cell outside the tableau has no value, and isn't a corner" {
  far = Int.max_value()
  cell = each(at(-1, 0), at(0, -1), at(4, -1), at(3, 2), at(4, 0), at(far, far), at(far, -1))
  expect sample().get(cell) is none and not sample().is_corner(cell)
}

test "rows that aren't a tableau are refused, with the cell that's at fault" {
  expect Tableau<Int>.from_rows([[1], []]) fails :empty_row(1)
  expect Tableau<Int>.from_rows([[1, 3, 2]]) fails :less_than_left(Cell { row: 0, column: 2 })
  expect Tableau<Int>.from_rows([[1], [2, 3]]) fails :nothing_above(Cell { row: 1, column: 1 })
  expect Tableau<Int>.from_rows([[1, 2], [2, 2]]) fails :not_greater_than_above(Cell {
    row: 1,
    column: 1,
  })

  expect Tableau<F64>.from_rows([[0.0 / 0.0]]) fails :unordered_value(Cell { row: 0, column: 0 })
}

test "of several flaws, the first in reading order is reported" {
  expect Tableau<Int>.from_rows([[], [2, 1]]) fails :empty_row(0)
  expect Tableau<Int>.from_rows([[3, 2, 1], []]) fails :less_than_left(Cell { row: 0, column: 1 })
  expect Tableau<Int>.from_rows([[1], [2, 3, 4], [0]]) fails :nothing_above(Cell {
    row: 1,
    column: 1,
  })

  expect Tableau<Int>.from_rows([[1, 1], [1, 0]]) fails :not_greater_than_above(Cell {
    row: 1,
    column: 0,
  })
}

test "of two flaws in one cell, the one in its value or its row is reported" {
  expect Tableau<Int>.from_rows([[1], [3, 2]]) fails :less_than_left(Cell { row: 1, column: 1 })
  expect Tableau<F64>.from_rows([[1.0], [2.0, 0.0 / 0.0]]) fails :unordered_value(Cell {
    row: 1,
    column: 1,
  })
}

test "a flaw says what's wrong, and where" {
  cell = at(1, 2)
  expect "{Flaw.empty_row(3)}" == "row 3 is empty"
  expect "{Flaw.unordered_value(cell)}" == "the value at row 1, column 2 has no place in the order"
  expect "{Flaw.nothing_above(cell)}" == "the value at row 1, column 2 has no value above it"
  expect "{Flaw.less_than_left(cell)}".ends_with("is less than the one to its left")
  expect "{Flaw.not_greater_than_above(cell)}".ends_with("isn't greater than the one above it")
}

test "a tableau prints with its columns lined up" {
  expect "{Tableau<Int>.from_rows([[1, 2, 10], [3, 11]])}" == " 1  2 10\n 3 11"
  expect "{Tableau<Int>.from_rows([[-10, -1, 5], [3]])}" == "-10  -1   5\n  3"
  expect "{Tableau<Text>.from_rows([["a", "né"], ["é"]])}" == " a né\n é"
}

test "from_rows accepts exactly the rows that are a tableau" {
  sizes = each((1, 2, 1), (2, 1, 2), (2, 2, 1), (3, 2, 0), (3, 1, 1))
  for values in model.all_sequences(sizes.0 + sizes.1 + sizes.2, 4) {
    split = sizes.0 + sizes.1
    var rows: List<List<Int>> = [copy values[..sizes.0], copy values[sizes.0..split]]
    if sizes.2 > 0 { rows.push(copy values[split..]) }
    made = some(Tableau.from_rows(rows).rows) catch _ { none }
    expect made == if model.is_tableau(rows) { some(rows) } else { none }
  }
}

// This is the example in section 1.1 of Fulton's "Young Tableaux".
test "an inserted value bumps a larger one down, until one lands at an edge" {
  var tableau = sample()
  expect tableau.insert(2) == at(3, 2)
  expect tableau.rows == [[1, 2, 2, 2], [2, 3, 3, 5], [4, 4, 5], [5, 6, 6]]
}

test "the shape and the corners are those of the rows" (values: List<Small>) {
  tableau = Tableau.of(values)
  var corners = List<Cell>()
  for row, size in tableau.shape() {
    expect size == tableau.rows[row].size
    for column in 0..size {
      if tableau.get(at(row, column + 1)) is none and tableau.get(at(row + 1, column)) is none {
        corners.push(at(row, column))
      }
    }
  }

  expect tableau.corners() == corners and tableau.shape().sum() == values.size
}

test "equal values share a row, and falling ones make a column" {
  expect Tableau.of([7, 7, 7]).rows == [[7, 7, 7]]
  expect Tableau.of([3, 2, 1]).rows == [[1], [2], [3]]
}

fn expect_inserts_match_the_model(values: [Int]) {
  var tableau = Tableau<Int>.new(), rows = List<List<Int>>()
  for value in values {
    (row, column) = model.insert(edit rows, value)
    expect tableau.insert(value) == at(row, column) and tableau.is_corner(at(row, column))
  }

  expect tableau.rows == rows and tableau.size == values.size
  expect model.is_tableau(tableau.rows) and model.contents(tableau.rows) == values.sorted()
  expect tableau.row_size(0) == model.longest_nondecreasing(values)
}

test "insertion follows the rules for any values" (values: List<Int>) {
  expect_inserts_match_the_model(values)
}

test "insertion follows the rules for every short sequence" {
  for values in model.all_sequences(each(0..=6), 4) { expect_inserts_match_the_model(values) }
}

test "insertion follows the rules in long rows" {
  expect_inserts_match_the_model(random_values(1000, each(2, 10, 1000), seed: 1))
}

data Version is Ordered { major: Int, minor: Int }

test "a tableau holds any ordered type" {
  expect Tableau<Str>.of(["pear", "fig", "plum"]).rows == [["fig", "plum"], ["pear"]]
  expect Tableau.of([(2, 'a'), (1, 'z')]).rows == [[(1, 'z')], [(2, 'a')]]
  expect Tableau.of([Version { major: 1, minor: 9 }, Version { major: 2, minor: 0 }]).shape() == [2]
}

test "a NaN is refused, even inside another value, and changes nothing" {
  nan = 0.0 / 0.0
  var numbers = Tableau.of([1.5, F64.infinity()])
  expect numbers.insert(nan) fails UnorderedValue {}
  expect numbers == Tableau.of([1.5, F64.infinity()])
  expect Tableau.of([(1, nan)]) fails UnorderedValue {}
  expect Tableau<List<F64>>.new().insert([1.0, nan]) fails UnorderedValue {}
  expect Tableau.of([Frozen.of(nan)]) fails UnorderedValue {}
}

test "reverse insertion bumps values up, until one leaves the first row" {
  var tableau = sample()
  expect tableau.reverse_insert(at(3, 1)) == 2
  expect tableau.rows == [[1, 2, 3, 3], [2, 4, 5, 5], [4, 6, 6], [5]] and tableau.size == 12
}

test "reverse insertion undoes each insertion, back to the empty tableau" (values: List<Small>) {
  var tableau = Tableau<Small>.new()
  landings = values.map(value => tableau.insert(value))
  for index, landing in reverse landings {
    expect tableau.reverse_insert(landing) == values[index]
    expect tableau == Tableau.of(values[..index])
  }
}

fn expect_every_corner_reverses(values: [Int]) {
  whole = Tableau.of(values)
  for corner in whole.corners() {
    var tableau = copy whole
    value = tableau.reverse_insert(corner)
    expect model.is_tableau(tableau.rows) and tableau.size == values.size - 1

    var rows = copy tableau.rows
    expect model.insert(edit rows, value) == (corner.row, corner.column) and rows == whole.rows
  }
}

test "insertion undoes a reverse insertion from any corner" {
  for values in model.all_sequences(each(1..=6), 4) { expect_every_corner_reverses(values) }
}

test "reverse insertion follows the rules in long rows" {
  expect_every_corner_reverses(random_values(1000, each(2, 10, 1000), seed: 1))
}

test "reverse insertion refuses any cell but a corner, and changes nothing" {
  var tableau = sample()
  cell = each(at(0, 0), at(0, 3), at(3, 0), at(3, 2), at(4, 0), at(4, -1), at(-1, 0))
  expect tableau.reverse_insert(cell) fails NotACorner { .. }
  _ = tableau.reverse_insert(cell) catch refusal { expect refusal.cell == cell }
  expect tableau == sample()
}

expect "{NotACorner { cell: at(0, 3) }}" == "row 0, column 3 isn't a corner of the tableau"
expect "{UnorderedValue {}}" == "the value has no place in the order"

test "a slide closes the hole with the smaller neighbor, or the lower one in a tie" {
  var tableau = sample()
  expect tableau.slide_out(at(0, 0)) == Removal { value: 1, vacated: at(3, 1) }
  expect tableau.rows == [[2, 2, 2, 3], [3, 4, 5, 5], [4, 6, 6], [5]] and tableau.size == 12
}

test "sliding out the last value leaves an empty tableau" {
  var tableau = Tableau<Text>.of(["only"])
  expect tableau.slide_out(at(0, 0))?.value == "only" and tableau == Tableau<Text>.new()
}

test "a slide from outside the tableau changes nothing" {
  var tableau = sample()
  cell = each(at(-1, 0), at(0, -1), at(0, 4), at(3, 2), at(4, 0), at(Int.max_value(), 0))
  expect tableau.slide_out(cell) is none and tableau == sample()
}

fn expect_slide_matches_the_model(whole: Tableau<Int>, cell: Cell) {
  var tableau = copy whole, rows = copy whole.rows
  value = rows[cell.row][cell.column]
  (row, column) = model.slide_out(edit rows, cell.row, cell.column)
  expect tableau.slide_out(cell) == Removal { value, vacated: at(row, column) }
  expect tableau.rows == rows and model.is_tableau(rows)
  expect model.contents(rows + [[value]]) == model.contents(whole.rows)
}

test "a slide follows the rules from every cell of every small tableau" {
  for values in model.all_sequences(each(1..=6), 4) {
    whole = Tableau.of(values)
    for row, size in whole.shape() {
      for column in 0..size { expect_slide_matches_the_model(whole, at(row, column)) }
    }
  }
}

// This is a theorem of Schützenberger's, so it checks the slide without relying on the model.
test "sliding out the top left value is like never inserting it" (values: List<Small>) {
  var tableau = Tableau.of(values), rest = copy values
  while tableau.slide_out(at(0, 0)) is some(removal) {
    _ = rest.remove(rest.find(removal.value) else panic("a value came from nowhere"))
    expect tableau == Tableau.of(rest)
  }

  expect rest.is_empty()
}

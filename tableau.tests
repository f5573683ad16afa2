fn at(row: Int, column: Int) -> Cell { Cell { row, column } }

fn sample() -> Tableau<Int> {
  Tableau.from_rows([[1, 2, 2, 3], [2, 3, 5, 5], [4, 4, 6], [5, 6]])
}

test "a new tableau is empty" {
  empty = Tableau<Int>.new()
  expect empty.size == 0 and empty.shape() == [] and empty.corners() == []
  expect empty.get(at(0, 0)) is none and "{empty}" == ""
  expect Tableau<Int>.from_rows([]) == empty
}

test "a tableau reports its values, its shape and its corners" {
  tableau = sample()
  expect tableau.size == 13 and tableau.shape() == [4, 4, 3, 2]
  expect tableau.get(at(1, 2)) == 5 and tableau.row_size(2) == 3
  expect tableau.corners() == [at(1, 3), at(2, 2), at(3, 1)]
  expect not tableau.is_corner(at(0, 3)) and not tableau.is_corner(at(3, 0))
}

test "a cell outside the tableau has no value, and isn't a corner" {
  far = Int.max_value()
  cell = each(at(-1, 0), at(0, -1), at(4, -1), at(3, 2), at(4, 0), at(far, far), at(far, -1))
  expect sample().get(cell) is none and not sample().is_corner(cell)
}

test "rows that aren't a tableau are refused, with the cell that's at fault" {
  expect Tableau<Int>.from_rows([[1], []]) fails :empty_row(1)
  expect Tableau<Int>.from_rows([[1, 3, 2]]) fails :less_than_left(Cell { row: 0, column: 2 })
  expect Tableau<Int>.from_rows([[1], [2, 3]]) fails :nothing_above(Cell { row: 1, column: 1 })
  expect Tableau<Int>.from_rows([[1, 2], [2, 2]]) fails :not_greater_than_above(Cell {
    row: 1,
    column: 1,
  })

  expect Tableau<F64>.from_rows([[0.0 / 0.0]]) fails :unordered_value(Cell { row: 0, column: 0 })
}

test "a flaw says what's wrong, and where" {
  cell = at(1, 2)
  expect "{Flaw.empty_row(3)}" == "row 3 is empty"
  expect "{Flaw.unordered_value(cell)}" == "the value at row 1, column 2 has no place in the order"
  expect "{Flaw.nothing_above(cell)}" == "the value at row 1, column 2 has no value above it"
  expect "{Flaw.less_than_left(cell)}".ends_with("is less than the one to its left")
  expect "{Flaw.not_greater_than_above(cell)}".ends_with("isn't greater than the one above it")
}

test "a tableau prints with its columns lined up" {
  expect "{Tableau<Int>.from_rows([[1, 2, 10], [3, 11]])}" == " 1  2 10\n 3 11"
  expect "{Tableau<Text>.from_rows([["a", "né"], ["é"]])}" == " a né\n é"
}

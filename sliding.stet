// Sliding deletion, on a tableau's bare rows.
part of tableau

// Takes out a cell's value. That value stands in for the hole, and is swapped along until it's in a
// corner, so no value is copied.
fn close_hole<T: Ordered>(edit rows: List<List<T>>, cell: Cell) -> Removal<T> {
  var row = cell.row, column = cell.column
  loop {
    has_right = column + 1 < rows[row].size
    has_below = column < size_of_row(rows, row + 1)

    // In a tie the lower value moves, or else the two would end up in one column.
    if has_below and (not has_right or rows[row + 1][column] <= rows[row][column + 1]) {
      swap(edit rows[row][column], edit rows[row + 1][column])
      row += 1
    } else if has_right {
      rows[row].swap(column, column + 1)
      column += 1
    } else {
      return Removal { value: pop_corner(edit rows, row), vacated: Cell { row, column } }
    }
  }
}

// Row insertion and its reverse, on a tableau's bare rows.
part of tableau

// Inserts a value, and returns the cell that the rows gained.
fn bump_down<T: Ordered>(edit rows: List<List<T>>, take value: T) -> Cell {
  var carried = value
  for row in 0..rows.size {
    column = rows[row].partition_point(each => each <= carried)
    if column == rows[row].size {
      rows[row].push(carried)
      return Cell { row, column }
    }

    swap(edit rows[row][column], edit carried)
  }

  rows.push([carried])
  Cell { row: rows.size - 1, column: 0 }
}

// Undoes an insertion that ended in the given row, and returns the value that was inserted.
fn bump_up<T: Ordered>(edit rows: List<List<T>>, corner_row: Int) -> T {
  var carried = pop_corner(edit rows, corner_row)
  for row in reverse 0..corner_row {
    column = rows[row].partition_point(each => each < carried) - 1
    swap(edit rows[row][column], edit carried)
  }

  carried
}

// Takes out the corner at the end of a row, and drops the row if that leaves it empty.
fn pop_corner<T>(edit rows: List<List<T>>, row: Int) -> T {
  value = rows[row].pop() else panic("a tableau has no empty row")
  if rows[row].is_empty() { _ = rows.pop() }
  value
}

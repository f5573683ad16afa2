// Row insertion, on a tableau's bare rows.
part of tableau

// Inserts a value, and returns the cell that the rows gained.
fn bump_down<T: Ordered>(edit rows: List<List<T>>, take value: T) -> Cell {
  var carried = value
  for row in 0..rows.size {
    column = rows[row].partition_point(each => each <= carried)
    if column == rows[row].size {
      rows[row].push(carried)
      return Cell { row, column }
    }

    swap(edit rows[row][column], edit carried)
  }

  rows.push([carried])
  Cell { row: rows.size - 1, column: 0 }
}

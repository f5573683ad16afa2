// Row insertion and its reverse, on a tableau's bare rows.
//
// On its way down, a bump never moves right, and it seldom moves far left. So each row is searched
// from the column where the last one was, first a few cells in turn and then by halves.
part of tableau

// How many cells are tried in turn. Anything from 8 to 32 is about as fast.
const nearby = 16

// Inserts a value, and returns the cell that the rows gained.
fn bump_down<T: Ordered>(edit rows: List<List<T>>, take value: T) -> Cell {
  var carried = value, column = size_of_row(rows, 0)
  for row in 0..rows.size {
    column = first_greater(rows[row], carried, min(column, rows[row].size))
    if column == rows[row].size {
      rows[row].push(carried)
      return Cell { row, column }
    }

    swap(edit rows[row][column], edit carried)
  }

  rows.push([carried])
  Cell { row: rows.size - 1, column: 0 }
}

// Returns the column of a row's leftmost value that's greater than `value`, or the row's size if
// none is. The caller knows that the answer is at most `limit`.
inline fn first_greater<T: Ordered>(row: [T], value: T, limit: Int) -> Int {
  var column = limit
  while column > 0 and value < row[column - 1] {
    column -= 1
    if column == limit - nearby { return row[..column].partition_point(each => each <= value) }
  }

  column
}

// Undoes an insertion that ended in the given row, and returns the value that was inserted.
fn bump_up<T: Ordered>(edit rows: List<List<T>>, corner_row: Int) -> T {
  var column = rows[corner_row].size - 1
  var carried = pop_corner(edit rows, corner_row)
  for row in reverse 0..corner_row {
    column = last_smaller(rows[row], carried, column)
    swap(edit rows[row][column], edit carried)
  }

  carried
}

// Returns the column of a row's rightmost value that's smaller than `value`. The caller knows that
// the one at `start` is smaller.
inline fn last_smaller<T: Ordered>(row: [T], value: T, start: Int) -> Int {
  var column = start
  while column + 1 < row.size and row[column + 1] < value {
    column += 1
    if column == start + nearby {
      return column + row[column + 1..].partition_point(each => each < value)
    }
  }

  column
}

// Takes out the corner at the end of a row, and drops the row if that leaves it empty.
fn pop_corner<T>(edit rows: List<List<T>>, row: Int) -> T {
  value = rows[row].pop() else panic("a tableau has no empty row")
  if rows[row].is_empty() { _ = rows.pop() }
  value
}

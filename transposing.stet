// Flipping a tableau or a pair over its diagonal.
part of tableau

// Equal values can share a row but not a column, so a tableau with such a row has no transpose. The
// cell is the first in reading order whose value equals the one to its left.
pub data RepeatInRow { cell: Cell }

RepeatInRow is Shown {
  fn text(self) -> Text {
    "the value at {@cell} equals the one to its left, so they can't share a column"
  }
}

// Returns a new tableau, whose rows are this one's columns.
pub fn Tableau.transposed<T: Ordered + Copy>(self) -> Tableau<T> fails RepeatInRow {
  for row, values in @rows {
    for column in 1..values.size {
      if values[column - 1] == values[column] { fail RepeatInRow { cell: Cell { row, column } } }
    }
  }

  Tableau { rows: columns_of(@rows), size: @size }
}

// Returns a new pair, made of the transposes of this one's tableaux. Only the insertion tableau can
// have a repeat.
pub fn Pair.transposed<T: Ordered + Copy>(self) -> Pair<T> fails RepeatInRow {
  Pair { insertion: @insertion.transposed(), recording: @recording.transposed() }
}

fn columns_of<T: Copy>(rows: [List<T>]) -> List<List<T>> {
  var columns = List.filled_by(size_of_row(rows, 0), _ => List<T>())
  for values in rows {
    for column, value in values { columns[column].push(value) }
  }

  columns
}

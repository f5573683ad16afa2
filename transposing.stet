// Flipping a tableau or a pair over its diagonal.
part of tableau

// Equal values can share a row but not a column, so a tableau with such a row has no transpose. The
// cell is the first in reading order whose value equals the one to its left.
pub data RepeatInRow { cell: Cell }

RepeatInRow is Shown {
  fn text(self) -> Text {
    "the value at {@cell} equals the one to its left, so they can't share a column"
  }
}

// Returns a new tableau, whose rows are this one's columns.
pub fn Tableau.transposed<T: Ordered + Copy>(self) -> Tableau<T> fails RepeatInRow {
  claim terminates
  claim if @is_valid() { succeeds == has_no_repeat(@rows) }

  // It's only refused if no tableau could be the answer.
  claim if @is_valid() and fails {
    every other: List<List<T>> { not (is_tableau(other) and are_transposes(@rows, other)) }
  }

  claim if @is_valid() and succeeds {
    result.is_valid() and are_transposes(@rows, result.rows) and has_no_repeat(result.rows)
  }

  claim if @is_valid() and succeeds {
    result.size == @size and every x: T { copies(result.rows, x) == copies(@rows, x) }
  }

  for row, values in @rows {
    for column in 1..values.size {
      if values[column - 1] == values[column] { fail RepeatInRow { cell: Cell { row, column } } }
    }
  }

  proof if @is_valid() { columns_increase(@rows) }
  columns = columns_of(@rows)
  proof if @is_valid() { transpose_keeps_order(@rows, columns) }
  Tableau { rows: columns, size: @size }
}

// Returns a new pair, made of the transposes of this one's tableaux. Only the insertion tableau can
// have a repeat.
pub fn Pair.transposed<T: Ordered + Copy>(self) -> Pair<T> fails RepeatInRow {
  claim terminates
  claim if @is_valid() { succeeds == has_no_repeat(@insertion.rows) }
  claim if @is_valid() and succeeds {
    result.is_valid()
      and are_transposes(@insertion.rows, result.insertion.rows)
      and are_transposes(@recording.rows, result.recording.rows)
      and has_no_repeat(result.insertion.rows)
  }

  proof if @is_valid() { standard_has_no_repeat(@recording.rows) }
  insertion = @insertion.transposed()
  recording = @recording.transposed()
  proof if @is_valid() {
    transposes_share_a_shape(@insertion.rows, insertion.rows, @recording.rows, recording.rows)
  }

  Pair { insertion, recording }
}

fn columns_of<T: Copy>(rows: [List<T>]) -> List<List<T>> {
  require rows.all(row => row.size <= rows[0].size)

  claim if is_staircase(rows) {
    are_transposes(rows, result) and every column in result { column.size > 0 }
  }

  claim cell_count(result) == cell_count(rows)
  claim every x: T { copies(result, x) == copies(rows, x) }

  var columns = List.filled_by(size_of_row(rows, 0), _ => List<T>())
  for row, values in rows {
    invariant columns.size == width(rows, 0)
    invariant if is_staircase(rows) { are_columns_up_to(rows, columns, row, 0) }
    invariant cell_count(columns) == cell_count(rows[..row])
    invariant every x: T { copies(columns, x) == copies(rows[..row], x) }

    for column, value in values {
      invariant columns.size == width(rows, 0)
      invariant if is_staircase(rows) { are_columns_up_to(rows, columns, row, column) }
      invariant cell_count(columns) == cell_count(rows[..row]) + column
      invariant every x: T {
        copies(columns, x)
          == copies(rows[..row], x) + values[..column].count(each => identical(each, x))
      }

      columns[column].push(value)
    }
  }

  columns
}

// Lemmas about transposes.
part of tableau

// No row is empty, or longer than any row above it.
spec fn narrows<T: Exact>(rows: [List<T>]) -> Bool {
  every j in 0..rows.size {
    every i in 0..=j { 0 < rows[j].size <= rows[i].size }
  }
}

// The columns hold just the values that come before the given cell in reading order.
spec fn are_columns_up_to<T: Exact>(
  rows: [List<T>],
  columns: [List<T>],
  row: Int,
  column: Int,
) -> Bool {
  is_mirrored_in(columns, rows) and every c in 0..columns.size {
    columns[c].size <= row + Int(c < column) and every r in 0..row + Int(c < column) {
      if has_cell(rows, r, c) { r < columns[c].size }
    }
  }
}

// Two cells of one column are in order, however far apart they are.
proof fn column_increases<T: Exact + Ordered>(rows: [List<T>], i: Int, j: Int) {
  require is_tableau(rows), 0 <= i < j < rows.size
  claim fits_under(rows[i], rows[j])
  decreases j - i

  if i + 1 < j { column_increases(rows, i, j - 1) }
}

proof fn columns_increase<T: Exact + Ordered>(rows: [List<T>]) {
  require is_tableau(rows)
  claim narrows(rows)
  claim every j in 0..rows.size {
    every i in 0..j { fits_under(rows[i], rows[j]) }
  }

  prove every j in 0..rows.size {
    every i in 0..j { fits_under(rows[i], rows[j]) }
  } by {
    column_increases(rows, i, j)
  }
}

proof fn transpose_keeps_order<T: Exact + Ordered>(rows: [List<T>], columns: [List<T>]) {
  require is_tableau(rows), has_no_repeat(rows), are_transposes(rows, columns)
  require every column in columns { column.size > 0 }
  claim is_tableau(columns) and has_no_repeat(columns)

  columns_increase(rows)
}

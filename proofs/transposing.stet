// Lemmas about transposes.
part of tableau

// The columns hold just the values that come before the given cell in reading order.
spec fn are_columns_up_to<T: Exact>(
  rows: [List<T>],
  columns: [List<T>],
  row: Int,
  column: Int,
) -> Bool {
  is_mirrored_in(columns, rows) and every c in 0..columns.size {
    columns[c].size <= row + Int(c < column) and every r in 0..row + Int(c < column) {
      if has_cell(rows, r, c) { r < columns[c].size }
    }
  }
}

// Two cells of one column are in order, however far apart they are.
proof fn column_increases<T: Exact + Ordered>(rows: [List<T>], i: Int, j: Int) {
  require is_tableau(rows), 0 <= i < j < rows.size
  claim fits_under(rows[i], rows[j])
  decreases j - i

  if i + 1 < j { column_increases(rows, i, j - 1) }
}

proof fn columns_increase<T: Exact + Ordered>(rows: [List<T>]) {
  require is_tableau(rows)
  claim is_staircase(rows)
  claim every j in 0..rows.size {
    every i in 0..j { fits_under(rows[i], rows[j]) }
  }

  // `is_tableau` only compares neighboring rows, so this takes an induction down each column.
  prove every j in 0..rows.size {
    every i in 0..j { fits_under(rows[i], rows[j]) }
  } by {
    column_increases(rows, i, j)
  }
}

proof fn transpose_keeps_order<T: Exact + Ordered>(rows: [List<T>], columns: [List<T>]) {
  require is_tableau(rows), has_no_repeat(rows), are_transposes(rows, columns)
  require every column in columns { column.size > 0 }
  claim is_tableau(columns) and has_no_repeat(columns)

  columns_increase(rows)
}

proof fn repeat_is_counted(rows: [List<Int>], r: Int, c: Int) {
  require 0 <= r < rows.size, 1 <= c < rows[r].size
  claim if rows[r][c - 1] == rows[r][c] { copies(rows, rows[r][c]) > 1 }
}

proof fn standard_has_no_repeat(rows: List<List<Int>>) {
  require is_tableau(rows), has_only_ints(rows), is_standard(rows)
  claim has_no_repeat(rows)

  prove every r in 0..rows.size {
    every c in 1..rows[r].size { rows[r][c - 1] < rows[r][c] }
  } by {
    repeat_is_counted(rows, r, c)
  }
}

proof fn transposes_share_a_shape<T: Exact, U: Exact>(
  a: [List<T>],
  a_columns: [List<T>],
  b: [List<U>],
  b_columns: [List<U>],
) {
  require same_shape(a, b), are_transposes(a, a_columns), are_transposes(b, b_columns)
  require every column in a_columns { column.size > 0 }
  require every column in b_columns { column.size > 0 }
  claim same_shape(a_columns, b_columns)
}

internal proof fn transpose_is_unique<T: Exact>(rows: [List<T>], a: [List<T>], b: [List<T>]) {
  require are_transposes(rows, a), are_transposes(rows, b)
  require every row in a { row.size > 0 }, every row in b { row.size > 0 }
  claim identical(a, b)
}

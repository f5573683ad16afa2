// Lemmas about reverse insertion and slides.
part of tableau

// The rows with the corner at the end of one taken out.
spec fn without_corner<T: Exact>(rows: [List<T>], r: Int) -> List<List<T>> {
  require ends_in_corner(rows, r)

  if rows[r].size == 1 { rows[..r] } else { rows.with_item_at(r, rows[r][..rows[r].size - 1]) }
}

// No row is empty, or longer than the one above it.
spec fn is_staircase<T: Exact>(rows: [List<T>]) -> Bool {
  every r in 0..rows.size { rows[r].size > 0 and width(rows, r + 1) <= rows[r].size }
}

proof fn corner_removal<T: Exact>(rows: [List<T>], r: Int, x: T) {
  require is_staircase(rows), ends_in_corner(rows, r)

  spec after = without_corner(rows, r)
  claim cell_count(after) == cell_count(rows) - 1
  claim copies(rows, x) == copies(after, x) + [rows[r][rows[r].size - 1]].count_of(x)
}

// The rows are in order if one cell, the hole, is skipped.
spec fn is_ordered_around<T: Exact + Ordered>(
  rows: [List<T>],
  hole_row: Int,
  hole_column: Int,
) -> Bool {
  (every r in 0..rows.size {
    every j in 0..rows[r].size {
      every i in 0..=j {
        (r == hole_row and (i == hole_column or j == hole_column)) or rows[r][i] <= rows[r][j]
      }
    }
  })
    and (every r in 1..rows.size {
      every c in 0..min(rows[r].size, rows[r - 1].size) {
        (c == hole_column and (r == hole_row or r - 1 == hole_row)) or rows[r - 1][c] < rows[r][c]
      }
    })
    and if 0 <= hole_column < min(width(rows, hole_row - 1), width(rows, hole_row + 1)) {
      rows[hole_row - 1][hole_column] < rows[hole_row + 1][hole_column]
    }
}

// Moving a value up into the rightmost smaller cell of the row above undoes one bump.
proof fn unbump<T: Exact + Ordered>(rows: [List<T>], lower: [List<T>], bumped: T, c: Int) {
  require is_tableau(rows), rows.size > 0, is_tableau(lower), bumped <= bumped
  require identical(inserted(lower, bumped), rows[1..])
  require 0 <= c < rows[0].size, rows[0][c] < bumped
  require c + 1 == rows[0].size or bumped <= rows[0][c + 1]

  spec before = [rows[0].with_item_at(c, bumped)] + lower
  claim is_tableau(before) and identical(inserted(before, rows[0][c]), rows)
  claim landing_row(before, rows[0][c]) == landing_row(lower, bumped) + 1
}

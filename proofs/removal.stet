// Lemmas about reverse insertion and slides.
part of tableau

proof fn corner_removal<T: Exact>(rows: [List<T>], r: Int, x: T) {
  require is_staircase(rows), ends_in_corner(rows, r)

  spec after = without_corner(rows, r)
  claim cell_count(after) == cell_count(rows) - 1
  claim copies(rows, x) == copies(after, x) + Int(identical(rows[r][rows[r].size - 1], x))
}

// The rows are in order if one cell, the hole, is skipped.
spec fn is_ordered_around<T: Exact + Ordered>(
  rows: [List<T>],
  hole_row: Int,
  hole_column: Int,
) -> Bool {
  opaque

  (every r in 0..rows.size {
    every j in 0..rows[r].size {
      every i in 0..=j {
        (r == hole_row and (i == hole_column or j == hole_column)) or rows[r][i] <= rows[r][j]
      }
    }
  })
    and (every r in 1..rows.size {
      every c in 0..min(rows[r].size, rows[r - 1].size) {
        (c == hole_column and (r == hole_row or r - 1 == hole_row)) or rows[r - 1][c] < rows[r][c]
      }
    })
    and if 0 <= hole_column < min(width(rows, hole_row - 1), width(rows, hole_row + 1)) {
      rows[hole_row - 1][hole_column] < rows[hole_row + 1][hole_column]
    }
}

// It makes no difference to a slide what the hole's cell holds.
proof fn slide_ignores_the_hole<T: Exact + Ordered>(rows: [List<T>], r: Int, c: Int, x: T) {
  require has_cell(rows, r, c)

  spec other = with_value(rows, r, c, x)
  claim identical(slid(other, r, c), slid(rows, r, c))
}

// The rows with the values of two cells swapped.
spec fn with_swap<T: Exact>(
  rows: [List<T>],
  r: Int,
  c: Int,
  to_r: Int,
  to_c: Int,
) -> List<List<T>> {
  require has_cell(rows, r, c), has_cell(rows, to_r, to_c)

  with_value(with_value(rows, r, c, rows[to_r][to_c]), to_r, to_c, rows[r][c])
}

proof fn hole_moves_down<T: Exact + Ordered>(rows: [List<T>], r: Int, c: Int) {
  require is_staircase(rows), is_ordered_around(rows, r, c)
  require has_cell(rows, r, c), has_cell(rows, r + 1, c)
  require not has_cell(rows, r, c + 1) or rows[r + 1][c] <= rows[r][c + 1]

  spec after = with_swap(rows, r, c, r + 1, c)
  claim is_ordered_around(after, r + 1, c)
  claim identical(slid(after, r + 1, c), slid(rows, r, c))

  slide_ignores_the_hole(with_value(rows, r, c, rows[r + 1][c]), r + 1, c, rows[r][c])
}

proof fn hole_moves_right<T: Exact + Ordered>(rows: [List<T>], r: Int, c: Int) {
  require is_staircase(rows), is_ordered_around(rows, r, c)
  require has_cell(rows, r, c), has_cell(rows, r, c + 1)
  require not (has_cell(rows, r + 1, c) and rows[r + 1][c] <= rows[r][c + 1])

  spec after = with_swap(rows, r, c, r, c + 1)
  claim is_ordered_around(after, r, c + 1)
  claim identical(slid(after, r, c + 1), slid(rows, r, c))

  // The value that moves left is less than the one that's now below it, and greater than the one
  // that's now above. A user whose values are tuples or lists needs these steps.
  prove is_ordered_around(after, r, c + 1) by {
    moved = rows[r][c + 1]
    prove moved <= moved
    if has_cell(rows, r + 1, c) {
      prove rows[r + 1][c] <= rows[r + 1][c]
      prove moved < rows[r + 1][c]
    }

    if r > 0 {
      prove rows[r - 1][c] <= rows[r - 1][c + 1] and rows[r - 1][c + 1] < moved
      prove rows[r - 1][c] < moved
      prove if has_cell(rows, r + 1, c + 1) { moved < rows[r + 1][c + 1] }
      prove if has_cell(rows, r + 1, c + 1) { rows[r - 1][c + 1] < rows[r + 1][c + 1] }
    }
  }

  // The code leaves the deleted value in the new hole, where `slid` leaves a copy of the neighbor.
  slide_ignores_the_hole(with_value(rows, r, c, rows[r][c + 1]), r, c + 1, rows[r][c])
}

proof fn hole_opens<T: Exact + Ordered>(rows: [List<T>], r: Int, c: Int) {
  require is_tableau(rows)
  claim is_ordered_around(rows, r, c)
}

proof fn hole_leaves<T: Exact + Ordered>(rows: [List<T>], r: Int) {
  require is_staircase(rows), ends_in_corner(rows, r), is_ordered_around(rows, r, rows[r].size - 1)
  claim is_tableau(without_corner(rows, r))
}

// Moving a value up into the rightmost smaller cell of the row above undoes one bump.
proof fn unbump<T: Exact + Ordered>(rows: [List<T>], lower: [List<T>], bumped: T, c: Int) {
  require is_tableau(rows), rows.size > 0, is_tableau(lower), bumped <= bumped
  require identical(inserted(lower, bumped), rows[1..])
  require 0 <= c < rows[0].size, rows[0][c] < bumped
  require c + 1 == rows[0].size or not (rows[0][c + 1] < bumped)

  spec before = [rows[0].with_item_at(c, bumped)] + lower
  claim is_tableau(before) and identical(inserted(before, rows[0][c]), rows)
  claim landing_row(before, rows[0][c]) == landing_row(lower, bumped) + 1

  // The bumped value landed no further right than c, so the top row still fits over the next. A
  // user whose values are lists needs these steps.
  prove is_tableau(before) by {
    prove never_decreases(before[0])
    if lower.size > 0 {
      landed = spot(lower[0], bumped)
      prove identical(rows[1], placed(lower[0], bumped))
      prove fits_under(rows[0], rows[1])
      prove rows[0][landed] < bumped
      prove landed <= c
      prove c >= lower[0].size or bumped < lower[0][c]
      prove fits_under(before[0], lower[0])
    }
  }
}

// Sliding deletion.
part of tableau

// Takes out a cell's value. That value stands in for the hole, and is swapped along until it's in a
// corner, so no value is copied.
fn Tableau.close_hole(edit self, cell: Cell) -> Removal<T> {
  require 0 <= cell.column < @row_size(cell.row)

  spec was_valid = (old self).is_valid()
  claim identical(result.value, (old @rows)[cell.row][cell.column])
  claim if was_valid {
    @is_valid() and identical(@rows, slid(old @rows, cell.row, cell.column))
  }

  claim if was_valid { has_one_more_cell(old @rows, @rows, result.vacated) }
  claim if was_valid { has_one_more_value(old @rows, @rows, result.value) }
  claim if was_valid { only_shifts_between(old @rows, @rows, cell, result.vacated) }

  proof if was_valid { hole_opens(@rows, cell.row, cell.column) }
  var row = cell.row, column = cell.column
  loop {
    invariant same_shape(@rows, old @rows) and 0 <= column < width(@rows, row)
    invariant identical(@rows[row][column], (old @rows)[cell.row][cell.column])
    invariant if was_valid { is_ordered_around(@rows, row, column) }
    invariant every x: T { copies(@rows, x) == copies(old @rows, x) }
    invariant if was_valid {
      identical(slid(@rows, row, column), slid(old @rows, cell.row, cell.column))
    }

    invariant cell.row <= row and cell.column <= column
    invariant every r in 0..@rows.size {
      every c in 0..@rows[r].size {
        (r == row and c == column)
          or is_kept_or_shifted(old @rows, @rows, cell, Cell { row, column }, r, c)
      }
    }

    decreases (@rows.size - row, @rows[row].size - column)

    has_right = column + 1 < @rows[row].size
    has_below = column < size_of_row(@rows, row + 1)

    // In a tie the lower value moves, or else the two would end up in one column.
    if has_below and (not has_right or @rows[row + 1][column] <= @rows[row][column + 1]) {
      proof if was_valid { hole_moves_down(@rows, row, column) }
      swap(edit @rows[row][column], edit @rows[row + 1][column])
      row += 1
    } else if has_right {
      proof if was_valid { hole_moves_right(@rows, row, column) }
      @rows[row].swap(column, column + 1)
      column += 1
    } else {
      proof if was_valid {
        prove every x: T {
          copies(@rows, x)
            == copies(without_corner(@rows, row), x) + Int(identical(@rows[row][column], x))
        } by {
          corner_removal(@rows, row, x)
        }

        hole_leaves(@rows, row)
      }

      @size -= 1
      return Removal { value: pop_corner(edit @rows, row), vacated: Cell { row, column } }
    }
  }
}

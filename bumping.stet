// Row insertion and its reverse.
//
// On its way down, a bump never moves right, and it seldom moves far left. So each row is searched
// from the column where the last one was, first a few cells in turn and then by halves.
part of tableau

// How many cells are tried in turn. Anything from 8 to 32 is about as fast.
const nearby = 16

// Inserts a value, and returns the cell that the rows gained.
fn Tableau.bump_down(edit self, take value: T) -> Cell {
  require has_order(value)

  spec was_valid = (old self).is_valid()
  claim @size == old @size + 1
  claim if was_valid {
    @is_valid()
      and identical(@rows, inserted(old @rows, old value))
      and result.row == landing_row(old @rows, old value)
      and result.column == width(old @rows, result.row)
  }

  proof if was_valid { insertion_keeps_order(@rows, value) }
  proof insertion_adds_one(@rows, value)
  @size = Size.of(@size + 1) else too_many_values()
  var carried = value, column = size_of_row(@rows, 0)
  for row in 0..@rows.size {
    invariant if was_valid {
      identical(
        inserted(old @rows, old value),
        @rows[..row] + inserted((old @rows)[row..], carried),
      ) and landing_row(old @rows, old value) == row + landing_row((old @rows)[row..], carried)
    }

    // The carried value is less than the one below its old cell, so a bump never moves right.
    invariant if was_valid and row < @rows.size and column < @rows[row].size {
      carried < @rows[row][column]
    }

    column = first_greater(@rows[row], carried, min(column, @rows[row].size))
    if column == @rows[row].size {
      @rows[row].push(carried)
      return Cell { row, column }
    }

    swap(edit @rows[row][column], edit carried)
  }

  @rows.push([carried])
  Cell { row: @rows.size - 1, column: 0 }
}

// Returns the column of a row's leftmost value that's greater than `value`, or the row's size if
// none is. The caller knows that the answer is at most `limit`.
inline fn first_greater<T: Ordered>(row: [T], value: T, limit: Int) -> Int {
  require 0 <= limit <= row.size
  claim 0 <= result <= limit
  claim if never_decreases(row) and value <= value and (limit == row.size or value < row[limit]) {
    result == spot(row, value)
  } by {
    // A user whose values are lists of lists needs this.
    spot_is_found(row, value, result)
  }

  var column = limit
  while column > 0 and value < row[column - 1] {
    column -= 1
    if column == limit - nearby { return row[..column].partition_point(each => each <= value) }
  }

  column
}

// Undoes an insertion that ended in the given row, and returns the value that was inserted.
fn Tableau.bump_up(edit self, corner_row: Int) -> T {
  require 0 <= corner_row < @rows.size, @row_size(corner_row + 1) < @row_size(corner_row)

  spec was_valid = (old self).is_valid()
  claim @size == old @size - 1
  claim if was_valid {
    @is_valid()
      and has_order(result)
      and identical(inserted(@rows, result), old @rows)
      and landing_row(@rows, result) == corner_row
  }

  var column = @rows[corner_row].size - 1
  var carried = pop_corner(edit @rows, corner_row)
  for row in reverse 0..corner_row {
    // Inserting the carried value into the rows that are done would put them back as they were.
    invariant if was_valid {
      is_tableau(@rows[row..])
        and identical(inserted(@rows[row..], carried), (old @rows)[row..])
        and landing_row(@rows[row..], carried) == corner_row - row
        and holds(old @rows, row, column, carried)
    }

    spec lower = @rows[row + 1..]
    spec bumped = carried
    prove if was_valid { column < @rows[row].size }
    column = last_smaller(@rows[row], carried, column)
    proof if was_valid { unbump((old @rows)[row..], lower, bumped, column) }
    swap(edit @rows[row][column], edit carried)
  }

  proof insertion_adds_one(@rows, carried)
  @size -= 1
  carried
}

// Returns the column of a row's rightmost value that's smaller than `value`. The caller knows that
// the one at `start` is smaller.
inline fn last_smaller<T: Ordered>(row: [T], value: T, start: Int) -> Int {
  require 0 <= start < row.size
  claim start <= result < row.size
  claim if row[start] < value {
    row[result] < value and (result + 1 == row.size or not (row[result + 1] < value))
  }

  var column = start
  while column + 1 < row.size and row[column + 1] < value {
    column += 1
    if column == start + nearby {
      return column + row[column + 1..].partition_point(each => each < value)
    }
  }

  column
}

// Takes out the corner at the end of a row, and moves no other value.
fn Tableau.remove_corner(edit self, row: Int) -> T {
  require 0 <= row < @rows.size, @row_size(row + 1) < @row_size(row)
  claim if (old self).is_valid() { @is_valid() }

  @size -= 1
  pop_corner(edit @rows, row)
}

// Takes out the corner at the end of a row, and drops the row if that leaves it empty.
fn pop_corner<T>(edit rows: List<List<T>>, row: Int) -> T {
  require 0 <= row < rows.size
  claim identical(result, (old rows)[row][(old rows)[row].size - 1])
  claim if is_staircase(old rows) and ends_in_corner(old rows, row) {
    identical(rows, without_corner(old rows, row))
  }

  value = rows[row].pop() else panic("a tableau has no empty row")
  if rows[row].is_empty() { _ = rows.pop() }
  value
}

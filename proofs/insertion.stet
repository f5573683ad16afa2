// Lemmas about insertion.
part of tableau

// A row with a value put in its spot.
spec fn placed<T: Exact + Ordered>(row: [T], value: T) -> List<T> {
  c = spot(row, value)
  if c == row.size { row + [value] } else { row.with_item_at(c, value) }
}

// In a row that's in order, the values on either side of a column show whether it's the spot.
proof fn spot_is_found<T: Exact + Ordered>(row: [T], value: T, c: Int) {
  require never_decreases(row), value <= value, 0 <= c <= row.size
  require c == 0 or row[c - 1] <= value or not (value < row[c - 1])
  require c == row.size or value < row[c] or not (row[c] <= value)
  claim spot(row, value) == c
}

proof fn insertion_keeps_order<T: Exact + Ordered>(rows: [List<T>], value: T) {
  require is_tableau(rows), value <= value
  claim is_tableau(inserted(rows, value))
  claim identical(
    inserted(rows, value)[0],
    if rows.size == 0 { [value] } else { placed(rows[0], value) },
  )

  if rows.size == 0 { return }
  c = spot(rows[0], value)
  if c == rows[0].size { return }

  // The bumped value can't land further right in the next row, so columns still increase.
  prove rows.size == 1 or spot(rows[1], rows[0][c]) <= c
  insertion_keeps_order(rows[1..], rows[0][c])
}

proof fn insertion_adds_one<T: Exact + Ordered>(rows: [List<T>], value: T) {
  spec after = inserted(rows, value)
  spec landing = landing_row(rows, value)
  claim after.size == max(rows.size, landing + 1)
  claim every r in 0..after.size {
    after[r].size == width(rows, r) + if r == landing { 1 } else { 0 }
  }

  claim cell_count(after) == cell_count(rows) + 1

  if rows.size == 0 { return }
  c = spot(rows[0], value)
  if c < rows[0].size { insertion_adds_one(rows[1..], rows[0][c]) }
}

proof fn insertion_keeps_values<T: Exact + Ordered>(rows: [List<T>], value: T, x: T) {
  claim copies(inserted(rows, value), x) == copies(rows, x) + Int(identical(value, x))

  if rows.size == 0 { return }
  c = spot(rows[0], value)
  if c < rows[0].size { insertion_keeps_values(rows[1..], rows[0][c], x) }
}

proof fn insertion_adds_its_value<T: Ordered>(rows: [List<T>], value: T, after: [List<T>]) {
  require identical(after, inserted(rows, value))
  claim has_one_more_value(after, rows, value)

  prove every x: T {
    copies(after, x) == copies(rows, x) + Int(identical(value, x))
  } by {
    insertion_keeps_values(rows, value, x)
  }
}

// Schensted's theorem. Column c of the first row holds the smallest value that ends a nondecreasing
// subsequence of c + 1 values, so the row is as long as the longest one.
part of tableau

spec fn first_row<T: Exact + Ordered>(values: [T]) -> List<T> {
  claim result.size <= values.size

  if values.size == 0 { return [] }
  last = values.size - 1
  placed(first_row(values[..last]), values[last])
}

proof fn first_row_is_first<T: Exact + Ordered>(values: [T]) {
  require all_have_order(values)

  spec rows = insert_all([], values)
  claim identical(first_row(values), if rows.size == 0 { [] } else { rows[0] })
  claim never_decreases(first_row(values))

  if values.size == 0 { return }
  last = values.size - 1
  first_row_is_first(values[..last])
}

// No subsequence is longer than the first row, or ends lower than the row's value for its size.
proof fn first_row_bounds<T: Exact + Ordered>(values: [T], picks: [Int]) {
  require all_have_order(values), picks_subsequence(values, :rising, picks)
  decreases values.size

  spec row = first_row(values)
  claim picks.size <= row.size
  claim picks.size == 0 or row[picks.size - 1] <= values[picks[picks.size - 1]]

  if picks.size == 0 { return }
  last = values.size - 1
  end = picks.size - 1
  first_row_is_first(values[..last])
  if picks[end] < last {
    first_row_bounds(values[..last], picks)
  } else {
    first_row_bounds(values[..last], picks[..end])
  }
}

// The positions of a subsequence of the given size, which ends in the first row's value for that
// size.
spec fn example_picks<T: Exact + Ordered>(values: [T], size: Int) -> List<Int> {
  if values.size == 0 or size == 0 { return [] }
  last = values.size - 1
  if spot(first_row(values[..last]), values[last]) == size - 1 {
    example_picks(values[..last], size - 1) + [last]
  } else {
    example_picks(values[..last], size)
  }
}

proof fn first_row_is_reached<T: Exact + Ordered>(values: [T], size: Int) {
  require all_have_order(values), 0 <= size <= first_row(values).size
  decreases values.size

  spec picks = example_picks(values, size)
  claim picks.size == size and picks_subsequence(values, :rising, picks)
  claim size == 0 or identical(values[picks[size - 1]], first_row(values)[size - 1])

  if size == 0 { return }
  last = values.size - 1
  if spot(first_row(values[..last]), values[last]) == size - 1 {
    first_row_is_reached(values[..last], size - 1)
  } else {
    first_row_is_reached(values[..last], size)
  }
}

proof fn first_row_is_longest<T: Exact + Ordered>(values: [T]) {
  require all_have_order(values), values.size <= Size.max_items()
  claim is_longest_nondecreasing(values, width(insert_all([], values), 0))

  size = first_row(values).size
  first_row_is_first(values)
  first_row_is_reached(values, size)
  prove every picks: List<Int> {
    if picks_subsequence(values, :rising, picks) { picks.size <= size }
  } by {
    first_row_bounds(values, picks)
  }
}

// Lemmas about recording tableaux.
part of tableau

// A cell added to this row would have one above it, or be in the first row.
spec fn can_grow<T: Exact>(rows: [List<T>], r: Int) -> Bool {
  0 <= r <= rows.size and (r == 0 or width(rows, r) < rows[r - 1].size)
}

proof fn held_values_are_counted<T: Exact>(rows: [List<T>], r: Int, c: Int) {
  require 0 <= r < rows.size, 0 <= c < rows[r].size
  claim copies(rows, rows[r][c]) > 0
}

// A proof's numbers have no limit, but `is_standard` only counts those that code can hold.
spec fn has_only_ints(rows: [List<Int>]) -> Bool {
  every row in rows {
    every n in row { Int.min_value() <= n <= Int.max_value() }
  }
}

proof fn standard_numbers_are_in_range(rows: List<List<Int>>) {
  require has_only_ints(rows), is_standard(rows)
  claim every row in rows {
    every n in row { 1 <= n <= cell_count(rows) }
  }

  prove every r in 0..rows.size {
    every c in 0..rows[r].size { 1 <= rows[r][c] <= cell_count(rows) }
  } by {
    held_values_are_counted(rows, r, c)
  }
}

proof fn recording_stays_standard(rows: List<List<Int>>, r: Int) {
  require is_tableau(rows), has_only_ints(rows), is_standard(rows), can_grow(rows, r)

  spec after = with_corner(rows, r, cell_count(rows) + 1)
  claim is_tableau(after) and is_standard(after) and cell_count(after) == cell_count(rows) + 1

  standard_numbers_are_in_range(rows)
}

proof fn greatest_ends_a_row(rows: List<List<Int>>) {
  require is_tableau(rows),
    has_only_ints(rows),
    is_standard(rows),
    0 < cell_count(rows) <= Int.max_value()
  claim any row in rows { row.last() == cell_count(rows) }

  standard_numbers_are_in_range(rows)
  prove copies(rows, cell_count(rows)) == 1
}

proof fn erasing_stays_standard(rows: List<List<Int>>, r: Int) {
  require is_tableau(rows), has_only_ints(rows), is_standard(rows), 0 <= r < rows.size
  require rows[r].last() == cell_count(rows)
  claim ends_in_corner(rows, r)

  spec after = without_corner(rows, r)
  claim is_tableau(after) and is_standard(after) and cell_count(after) == cell_count(rows) - 1

  standard_numbers_are_in_range(rows)
  prove every n: Int {
    copies(rows, n) == copies(after, n) + [cell_count(rows)].count_of(n)
  } by {
    corner_removal(rows, r, n)
  }
}

proof fn counting_has_each_once(numbers: [Int], n: Int) {
  require every i, number in numbers { number == i + 1 }
  claim numbers.count_of(n) == if 1 <= n <= numbers.size { 1 } else { 0 }

  if numbers.size > 0 { counting_has_each_once(numbers[..numbers.size - 1], n) }
}

// A sorted list has each number from 1 to its size once just if it counts up from 1.
proof fn sorted_counting(numbers: List<Int>) {
  require never_decreases(numbers), numbers.size <= Size.max_items()
  require every number in numbers { Int.min_value() <= number <= Int.max_value() }

  spec once_each = every n: Int {
    numbers.count_of(n) == if 1 <= n <= numbers.size { 1 } else { 0 }
  }

  claim (every i, number in numbers { number == i + 1 }) == once_each

  counting = range_list(1, numbers.size + 1)
  prove every n: Int {
    counting.count_of(n) == if 1 <= n <= numbers.size { 1 } else { 0 }
  } by {
    counting_has_each_once(counting, n)
  }

  if once_each { permutation_sorted(numbers, counting, (a, b) => a < b) }
}

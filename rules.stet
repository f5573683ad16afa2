// The terms that the package's claims are written in. None of this is compiled.
part of tableau

// ---- Valid tableaux and pairs ----

// This holds of every tableau that a user can get.
pub spec fn Tableau.is_valid(self) -> Bool { is_tableau(@rows) and @size == cell_count(@rows) }

// This holds of every pair that a user can get.
pub spec fn Pair.is_valid(self) -> Bool {
  @insertion.is_valid()
    and @recording.is_valid()
    and same_shape(@insertion.rows, @recording.rows)
    and is_standard(@recording.rows)
}

// Rows never decrease, columns strictly increase, and no row is longer than the one above it.
pub spec fn is_tableau<T: Exact + Ordered>(rows: [List<T>]) -> Bool {
  (every r in 0..rows.size { rows[r].size > 0 and never_decreases(rows[r]) })
    and every r in 1..rows.size { fits_under(rows[r - 1], rows[r]) }
}

// This compares each value with itself too, which rules out a NaN.
pub spec fn never_decreases<T: Exact + Ordered>(row: [T]) -> Bool {
  every j in 0..row.size {
    every i in 0..=j { row[i] <= row[j] }
  }
}

spec fn fits_under<T: Exact + Ordered>(upper: [T], lower: [T]) -> Bool {
  lower.size <= upper.size and every c in 0..lower.size { upper[c] < lower[c] }
}

// The rows hold each number from 1 to their size once, and nothing else.
pub spec fn is_standard(rows: [List<Int>]) -> Bool {
  every n: Int {
    copies(rows, n) == if 1 <= n <= cell_count(rows) { 1 } else { 0 }
  }
}

// No value is a NaN, or holds one.
pub spec fn all_have_order<T: Exact + Ordered>(values: [T]) -> Bool {
  every value in values { value <= value }
}

// ---- Shapes and cells ----

// The size of a row, which is 0 if there's no such row.
pub spec fn width<T: Exact>(rows: [List<T>], r: Int) -> Int {
  if 0 <= r < rows.size { rows[r].size } else { 0 }
}

pub spec fn has_cell<T: Exact>(rows: [List<T>], r: Int, c: Int) -> Bool { 0 <= c < width(rows, r) }

spec fn holds<T: Exact>(rows: [List<T>], r: Int, c: Int, value: T) -> Bool {
  has_cell(rows, r, c) and identical(rows[r][c], value)
}

// No row is empty, or longer than the one above it.
spec fn is_staircase<T: Exact>(rows: [List<T>]) -> Bool {
  every r in 0..rows.size { rows[r].size > 0 and width(rows, r + 1) <= rows[r].size }
}

pub spec fn same_shape<T: Exact, U: Exact>(a: [List<T>], b: [List<U>]) -> Bool {
  a.size == b.size and every r in 0..a.size { a[r].size == b[r].size }
}

// The row's last cell has no cell below it.
pub spec fn ends_in_corner<T: Exact>(rows: [List<T>], r: Int) -> Bool {
  0 <= r < rows.size and width(rows, r + 1) < rows[r].size
}

// `larger` has the shape of `smaller` and one more cell, which is the given one.
pub spec fn has_one_more_cell<T: Exact>(larger: [List<T>], smaller: [List<T>], cell: Cell) -> Bool {
  0 <= cell.row < larger.size
    and larger.size == max(smaller.size, cell.row + 1)
    and cell.column == width(smaller, cell.row)
    and every r in 0..larger.size {
      larger[r].size == width(smaller, r) + if r == cell.row { 1 } else { 0 }
    }
}

// The rows with a value added to the end of one, or to a new one below the rest.
pub spec fn with_corner<T: Exact>(rows: [List<T>], r: Int, value: T) -> List<List<T>> {
  if 0 <= r < rows.size { rows.with_item_at(r, rows[r] + [value]) } else { rows + [[value]] }
}

// The rows with the corner at the end of one taken out.
spec fn without_corner<T: Exact>(rows: [List<T>], r: Int) -> List<List<T>> {
  require ends_in_corner(rows, r)

  if rows[r].size == 1 { rows[..r] } else { rows.with_item_at(r, rows[r][..rows[r].size - 1]) }
}

// The rows with one cell's value replaced.
spec fn with_value<T: Exact>(rows: [List<T>], r: Int, c: Int, value: T) -> List<List<T>> {
  require has_cell(rows, r, c)

  rows.with_item_at(r, rows[r].with_item_at(c, value))
}

// ---- Counting values ----

pub spec fn cell_count<T: Exact>(rows: [List<T>]) -> Int { rows.sum(row => row.size) }

// How many cells hold the value. With `count_of`, proofs fail for values that hold a list or a
// text.
pub spec fn copies<T: Exact>(rows: [List<T>], value: T) -> Int {
  rows.sum(row => row.count(each => identical(each, value)))
}

// `larger` holds the values of `smaller`, and one more, which is the given one.
pub spec fn has_one_more_value<T>(larger: [List<T>], smaller: [List<T>], value: T) -> Bool {
  every x: T {
    copies(larger, x) == copies(smaller, x) + if identical(x, value) { 1 } else { 0 }
  }
}

// ---- Insertion ----

// Where a value goes in a row: in place of the leftmost greater one, or else at the end.
spec fn spot<T: Exact + Ordered>(row: [T], value: T) -> Int {
  claim 0 <= result <= row.size
  claim every c in 0..result { not (value < row[c]) }
  claim result == row.size or value < row[result]

  row.find_where(each => value < each) else row.size
}

// The rows after a value is inserted.
pub spec fn inserted<T: Exact + Ordered>(rows: [List<T>], value: T) -> List<List<T>> {
  if rows.size == 0 { return [[value]] }
  c = spot(rows[0], value)
  if c == rows[0].size { return [rows[0] + [value]] + rows[1..] }
  [rows[0].with_item_at(c, value)] + inserted(rows[1..], rows[0][c])
}

// The row in which that insertion ends.
pub spec fn landing_row<T: Exact + Ordered>(rows: [List<T>], value: T) -> Int {
  claim 0 <= result <= rows.size

  if rows.size == 0 { return 0 }
  c = spot(rows[0], value)
  if c == rows[0].size { 0 } else { 1 + landing_row(rows[1..], rows[0][c]) }
}

// The rows after each value is inserted in turn.
pub spec fn insert_all<T: Exact + Ordered>(rows: [List<T>], values: [T]) -> List<List<T>> {
  if values.size == 0 { return copy rows }
  last = values.size - 1
  inserted(insert_all(rows, values[..last]), values[last])
}

// ---- Slides ----

// The rows after jeu de taquin, from a hole in row r and column c. The value to the hole's right
// moves in if it's less than the one below, or there's none below. Otherwise the one below does.
// A hole that has neither is dropped.
pub spec fn slid<T: Exact + Ordered>(rows: [List<T>], r: Int, c: Int) -> List<List<T>> {
  require has_cell(rows, r, c)
  decreases (rows.size - r, width(rows, r) - c)

  has_below = has_cell(rows, r + 1, c)
  if has_cell(rows, r, c + 1) and (not has_below or rows[r][c + 1] < rows[r + 1][c]) {
    slid(with_value(rows, r, c, rows[r][c + 1]), r, c + 1)
  } else if has_below {
    slid(with_value(rows, r, c, rows[r + 1][c]), r + 1, c)
  } else {
    without_corner(rows, r)
  }
}

// `end` isn't above `start` or left of it. Outside the rectangle between them no value has moved,
// and inside it each has moved one cell at most, up or to the left.
pub spec fn only_shifts_between<T: Exact>(
  before: [List<T>],
  after: [List<T>],
  start: Cell,
  end: Cell,
) -> Bool {
  start.row <= end.row and start.column <= end.column and every r in 0..after.size {
    every c in 0..after[r].size { is_kept_or_shifted(before, after, start, end, r, c) }
  }
}

spec fn is_kept_or_shifted<T: Exact>(
  before: [List<T>],
  after: [List<T>],
  start: Cell,
  end: Cell,
  r: Int,
  c: Int,
) -> Bool {
  require has_cell(after, r, c)

  value = after[r][c]
  is_between = start.row <= r <= end.row and start.column <= c <= end.column
  has_shifted = holds(before, r, c + 1, value) or holds(before, r + 1, c, value)
  holds(before, r, c, value) or (is_between and has_shifted)
}

// ---- Pairs ----

// The recording after each value is inserted in turn. Each puts the next number in the row where
// its insertion ended.
pub spec fn record_all<T: Exact + Ordered>(
  rows: [List<T>],
  recording: [List<Int>],
  values: [T],
) -> List<List<Int>> {
  if values.size == 0 { return copy recording }
  last = values.size - 1
  earlier = record_all(rows, recording, values[..last])
  landing = landing_row(insert_all(rows, values[..last]), values[last])
  with_corner(earlier, landing, cell_count(earlier) + 1)
}

// Inserting the value into the first pair, and recording where that ends, makes the second.
pub spec fn is_next_pair<T: Ordered>(before: Pair<T>, value: T, after: Pair<T>) -> Bool {
  landing = landing_row(before.insertion.rows, value)
  value <= value
    and identical(after.insertion.rows, inserted(before.insertion.rows, value))
    and after.recording.rows
      == with_corner(before.recording.rows, landing, before.recording.size + 1)
    and after.recording.size == before.recording.size + 1
}

// The pair is the one that inserting these values makes.
pub spec fn Pair.stands_for(self, values: [T]) -> Bool {
  all_have_order(values)
    and identical(@insertion.rows, insert_all([], values))
    and @recording.rows == record_all([], [], values)
}

// ---- Subsequences ----

// The later value can come after the earlier one in a subsequence.
pub spec fn follows<T: Exact + Ordered>(earlier: T, later: T, direction: Direction) -> Bool {
  if direction == :rising { earlier <= later } else { earlier > later }
}

// The values at these positions, which increase, rise or fall as asked.
pub spec fn picks_subsequence<T: Exact + Ordered>(
  values: [T],
  direction: Direction,
  picks: [Int],
) -> Bool {
  (every pick in picks { 0 <= pick < values.size }) and every i in 1..picks.size {
    picks[i - 1] < picks[i] and follows(values[picks[i - 1]], values[picks[i]], direction)
  }
}

// This is a shorthand for importers' claims.
pub spec fn picks_nondecreasing<T: Exact + Ordered>(values: [T], picks: [Int]) -> Bool {
  picks_subsequence(values, :rising, picks)
}

// Some nondecreasing subsequence has this many values, and none has more.
pub spec fn is_longest_nondecreasing<T: Exact + Ordered>(values: [T], size: Int) -> Bool {
  (any picks: List<Int> {
    picks_subsequence(values, :rising, picks) and picks.size == size
  })
    and every picks: List<Int> {
      if picks_subsequence(values, :rising, picks) { picks.size <= size }
    }
}

// It has the very values that the sequence has at its positions.
pub spec fn Subsequence.is_taken_from(self, values: [T]) -> Bool {
  @values.size == @positions.size and every i in 0..@positions.size {
    0 <= @positions[i] < values.size and identical(@values[i], values[@positions[i]])
  }
}

// No subsequence is longer, and none that's as long has its nth position earlier, for any n.
pub spec fn is_earliest_longest<T: Exact + Ordered>(
  values: [T],
  direction: Direction,
  picks: [Int],
) -> Bool {
  picks_subsequence(values, direction, picks) and every other: List<Int> {
    if picks_subsequence(values, direction, other) {
      other.size < picks.size
        or (other.size == picks.size and every i in 0..picks.size { picks[i] <= other[i] })
    }
  }
}

// ---- The best k subsequences ----

// A *chain* is the list of one subsequence's positions. Each of these is a chain, none is empty,
// and no two share a position.
pub spec fn are_apart<T: Exact + Ordered>(
  values: [T],
  direction: Direction,
  chains: [List<Int>],
) -> Bool {
  (every chain in chains {
    chain.size > 0 and picks_subsequence(values, direction, chain)
  })
    and every j in 0..chains.size {
      every i in 0..j {
        every at in chains[i] { not chains[j].has(at) }
      }
    }
}

// The longest come first, and those of one size are in order of their first positions.
pub spec fn are_longest_first(chains: [List<Int>]) -> Bool {
  (every chain in chains { chain.size > 0 }) and every i in 1..chains.size {
    chains[i - 1].size > chains[i].size
      or (chains[i - 1].size == chains[i].size and chains[i - 1][0] < chains[i][0])
  }
}

// There's a chain for each of the first k rows, or for falling, columns. Together they have as many
// positions as those have cells.
pub spec fn cover_first_lines<T: Exact>(
  rows: [List<T>],
  direction: Direction,
  k: Int,
  chains: [List<Int>],
) -> Bool {
  if direction == :rising {
    0 <= k
      and chains.size == min(k, rows.size)
      and cell_count(chains) == cell_count(rows[..chains.size])
  } else {
    chains.size == min(k, width(rows, 0))
      and cell_count(chains) == rows.sum(row => min(k, row.size))
  }
}

// These are the positions of the best k subsequences. For a k of 1, that's the longest.
pub spec fn are_best<T: Exact + Ordered>(
  values: [T],
  direction: Direction,
  k: Int,
  chains: [List<Int>],
) -> Bool {
  are_apart(values, direction, chains)
    and are_longest_first(chains)
    and if k == 0 or values.size == 0 {
      chains.size == 0
    } else if k == 1 {
      chains.size == 1 and is_earliest_longest(values, direction, chains[0])
    } else {
      cover_first_lines(insert_all([], values), direction, k, chains)
    }
}

// ---- Transposes ----

// Each has, in row r and column c, the very value that the other has in row c and column r.
pub spec fn are_transposes<T: Exact>(a: [List<T>], b: [List<T>]) -> Bool {
  is_mirrored_in(a, b) and is_mirrored_in(b, a)
}

spec fn is_mirrored_in<T: Exact>(rows: [List<T>], other: [List<T>]) -> Bool {
  every r in 0..rows.size {
    every c in 0..rows[r].size { holds(other, c, r, rows[r][c]) }
  }
}

// Each value is greater than the one to its left. In a tableau, that's so unless two are equal.
pub spec fn has_no_repeat<T: Exact + Ordered>(rows: [List<T>]) -> Bool {
  every row in rows {
    every c in 1..row.size { row[c - 1] < row[c] }
  }
}

// Slow, plain versions of the spec's rules, for the tests to compare the package with. They call
// nothing of the package's.
import big

pub fn is_tableau(rows: [List<Int>]) -> Bool {
  for r, row in rows {
    if row.is_empty() or not row.is_sorted() { return false }
    if r == 0 { continue }
    if row.size > rows[r - 1].size { return false }
    for c, value in row {
      if rows[r - 1][c] >= value { return false }
    }
  }

  true
}

pub fn contents(rows: [List<Int>]) -> List<Int> { rows.flat_map(row => copy row).sorted() }

// Returns the row and the column where the insertion ended.
pub fn insert(edit rows: List<List<Int>>, value: Int) -> (Int, Int) {
  var carried = value, r = 0
  loop {
    if r == rows.size { rows.push([]) }
    c = rows[r].find_where(each => each > carried) else {
      rows[r].push(carried)
      return (r, rows[r].size - 1)
    }

    carried = replace(edit rows[r][c], carried)
    r += 1
  }
}

// Takes out the corner at the end of a row, and returns the value that leaves the first row.
pub fn reverse_insert(edit rows: List<List<Int>>, corner_row: Int) -> Int {
  var carried = rows[corner_row].pop() else panic("a tableau has no empty row")
  rows.retain(row => not row.is_empty())
  for r in reverse 0..corner_row {
    c = rows[r].find_last_where(each => each < carried) else panic("a column has to increase")
    carried = replace(edit rows[r][c], carried)
  }

  carried
}

// Deletes a cell's value, and returns the row and the column where the hole left the tableau.
pub fn slide_out(edit rows: List<List<Int>>, r: Int, c: Int) -> (Int, Int) {
  // Of two equal values, min_by picks the first, which is the one below.
  neighbors: List<(Int, Int)> = [(r + 1, c), (r, c + 1)]
  present = neighbors.filter(((i, j)) => i < rows.size and j < rows[i].size)
  (next_r, next_c) = present.min_by(((i, j)) => rows[i][j]) else {
    _ = rows[r].remove(c)
    rows.retain(row => not row.is_empty())
    return (r, c)
  }

  rows[r][c] = rows[next_r][next_c]
  slide_out(edit rows, next_r, next_c)
}

// Returns each column, read from the top down. They needn't be a tableau's rows.
pub fn columns(rows: [List<Int>]) -> List<List<Int>> {
  top = rows.first() else return []
  List.filled_by(top.size, c => rows.filter(row => c < row.size).map(row => row[c]))
}

pub fn longest_nondecreasing(values: [Int]) -> Int {
  var ending_at = List.filled(values.size, 1)
  for last in 0..values.size {
    for before in 0..last {
      if values[before] <= values[last] {
        ending_at[last] = max(ending_at[last], ending_at[before] + 1)
      }
    }
  }

  ending_at.max() else 0
}

// Returns every sequence of the given size whose values are in 0..limit.
pub fn all_sequences(size: Int, limit: Int) -> List<List<Int>> {
  List.filled_by(limit.pow(size), n => List.filled_by(size, i => n / limit.pow(i) % limit))
}

// Says whether the values at these positions rise, or else whether they fall.
pub fn is_subsequence(values: [Int], positions: [Int], rises: Bool) -> Bool {
  if positions.any(at => not (0 <= at < values.size)) { return false }
  for i in 1..positions.size {
    if positions[i - 1] >= positions[i] { return false }
    if (values[positions[i - 1]] <= values[positions[i]]) != rises { return false }
  }

  true
}

// Returns the positions of every longest subsequence, earliest first, by trying them all.
pub fn all_longest(values: [Int], rises: Bool) -> List<List<Int>> {
  var found: List<List<Int>> = [[]]
  for at in 0..values.size {
    longer = found.map(positions => positions + [at])
    found.append(longer.filter(positions => is_subsequence(values, positions, rises)))
  }

  greatest = found.map(positions => positions.size).max()
  found.filter(positions => positions.size == greatest).sorted()
}

// Counts the longest subsequences of a longer sequence, from those that end at each position.
pub fn count_longest(values: [Int], rises: Bool) -> big.Nat {
  var ending_at = List<(Int, big.Nat)>()
  for value in values {
    before = List.filled_by(ending_at.size, i => i).filter(i => (values[i] <= value) == rises)
    (size, count) = tally(before.map(i => ending_at[i]))
    ending_at.push((size + 1, count))
  }

  tally(ending_at).1
}

// Returns the greatest size, and the total of the counts that go with it.
fn tally(sizes_and_counts: [(Int, big.Nat)]) -> (Int, big.Nat) {
  greatest = sizes_and_counts.map(each => each.0).max() else return (0, big.Nat.from_u64(1))
  var total = big.Nat.zero()
  for (size, count) in sizes_and_counts {
    if size == greatest { total = total.add(count) }
  }

  (greatest, total)
}

// Returns the most values that k subsequences with no position in common can cover, by trying every
// way. `ends` has the last value of each one that's been started.
pub fn most_covered(values: [Int], rises: Bool, k: Int, ends: [Int] = []) -> Int {
  value = values.first() else return 0
  var most = most_covered(values[1..], rises, k, ends)
  if ends.size < k {
    most = max(most, 1 + most_covered(values[1..], rises, k, ends + [value]))
  }

  for i, end in ends {
    if (end <= value) != rises { continue }
    var extended = copy ends
    extended[i] = value
    most = max(most, 1 + most_covered(values[1..], rises, k, extended))
  }

  most
}

// The longest rising or falling subsequence.
part of tableau

// A rising subsequence never decreases, and a falling one strictly decreases.
pub type Direction = rising | falling

// Some positions in a sequence, which ascend and count from 0, and the values that are there.
pub data Subsequence<T> { positions: List<Int>, values: List<T> }

// Returns the longest subsequence. Of several, it's the one whose positions come earliest.
pub fn longest<T: Ordered + Copy>(values: [T], direction: Direction) -> Subsequence<T>
    fails UnorderedValue {
  claim never panics
  claim terminates
  claim succeeds == all_have_order(values)
  claim if succeeds {
    result.is_taken_from(values) and is_earliest_longest(values, direction, result.positions)
  }

  if not values.all(has_order) { fail UnorderedValue {} }
  subsequence_at(values, earliest_longest(values, direction))
}

// Returns the longest subsequence of the pair's sequence.
pub fn Pair.longest<T: Ordered + Copy>(self, direction: Direction) -> Subsequence<T> {
  claim if @is_valid() {
    result.is_taken_from(@sequence())
      and is_earliest_longest(@sequence(), direction, result.positions)
  }

  values = @sequence()
  subsequence_at(values, earliest_longest(values, direction))
}

fn subsequence_at<T: Copy>(values: [T], take positions: List<Int>) -> Subsequence<T> {
  claim result.positions == old positions and result.is_taken_from(values)

  picked = positions.map(position => values[position])
  Subsequence { positions, values: picked }
}

inline fn can_follow<T: Ordered>(earlier: T, later: T, direction: Direction) -> Bool {
  match direction {
    :rising => earlier <= later
    :falling => later < earlier
  }
}

// Returns, for each position, the size of the longest subsequence that starts there.
//
// Of two positions with the same size, the later value can't follow the earlier. So whatever the
// later can follow, the earlier can too.
fn longest_from_each<T: Ordered>(values: [T], direction: Direction) -> List<Int> {
  spec is_ordered = all_have_order(values)
  claim result.size == values.size and every size in result { 1 <= size <= values.size }
  claim if is_ordered { are_sizes(values, direction, result, 0) }

  // `starts[n]` is the earliest position so far whose size is n + 1.
  var sizes = List.filled(values.size, 0), starts = List<Int>()
  for at in reverse 0..values.size {
    // The starts are right for the positions that are done.
    invariant are_starts(sizes, starts, at)

    // So are the sizes, unless a NaN has misled the binary search.
    invariant if is_ordered { are_sizes(values, direction, sizes, at) }

    rest = starts.partition_point(start => can_follow(values[at], values[start], direction))
    proof if is_ordered { sizes_extend(values, direction, sizes, starts, at, rest) }
    if rest == starts.size { starts.push(at) } else { starts[rest] = at }
    sizes[at] = rest + 1
  }

  sizes
}

// Returns the positions of the longest subsequence. Each is the next one that starts a subsequence
// of just the size that's still needed.
fn earliest_longest<T: Ordered>(values: [T], direction: Direction) -> List<Int> {
  claim every at in result { 0 <= at < values.size }
  claim result.is_empty() == values.is_empty()
  claim if all_have_order(values) { is_earliest_longest(values, direction, result) }

  sizes = longest_from_each(values, direction)
  greatest = sizes.max() else 0
  var positions = List<Int>()
  for at, size in sizes {
    invariant are_greedy(sizes, greatest, positions) and after(positions, positions.size) <= at
    invariant every i in after(positions, positions.size)..at {
      sizes[i] != greatest - positions.size
    }

    // A user whose values are tuples needs these.
    invariant positions.size <= greatest
    invariant if all_have_order(values) { picks_subsequence(values, direction, positions) }

    if size == greatest - positions.size { positions.push(at) }
  }

  proof if all_have_order(values) {
    prove positions.size == greatest
    greedy_is_longest(values, direction, sizes, positions)
  }

  positions
}

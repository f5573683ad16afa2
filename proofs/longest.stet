// Lemmas that show that `earliest_longest` finds the earliest of the longest subsequences.
part of tableau

// From position `from` on, each size is one more than the greatest that can follow it.
spec fn are_sizes<T: Exact + Ordered>(
  values: [T],
  direction: Direction,
  sizes: [Int],
  from: Int,
) -> Bool {
  sizes.size == values.size
    and 0 <= from
    and (every i in from..values.size {
      every j in i + 1..values.size {
        if follows(values[i], values[j], direction) { sizes[i] > sizes[j] }
      }
    })
    and every i in from..values.size {
      sizes[i] == 1
        or (sizes[i] > 1 and any j in i + 1..values.size {
          sizes[j] == sizes[i] - 1 and follows(values[i], values[j], direction)
        })
    }
}

// From position `from` on, `starts[n]` is the earliest whose size is n + 1, and it has every size.
spec fn are_starts(sizes: [Int], starts: [Int], from: Int) -> Bool {
  0 <= from
    and (every n in 0..starts.size { from <= starts[n] < sizes.size and sizes[starts[n]] == n + 1 })
    and every i in from..sizes.size { 1 <= sizes[i] <= starts.size and starts[sizes[i] - 1] <= i }
}

// If a later position can follow a value, so can the start of its size, and of each smaller one.
proof fn start_can_follow<T: Exact + Ordered>(
  values: [T],
  direction: Direction,
  sizes: [Int],
  starts: [Int],
  at: Int,
  later: Int,
  n: Int,
) {
  require all_have_order(values), 0 <= at < later < values.size
  require are_sizes(values, direction, sizes, at + 1), are_starts(sizes, starts, at + 1)
  require follows(values[at], values[later], direction), 0 <= n < sizes[later]
  decreases values.size - later
  claim follows(values[at], values[starts[n]], direction)

  if n == sizes[later] - 1 { return }

  prove every next in later + 1..values.size {
    if sizes[next] == sizes[later] - 1 and follows(values[later], values[next], direction) {
      follows(values[at], values[starts[n]], direction)
    }
  } by {
    start_can_follow(values, direction, sizes, starts, at, next, n)
  }
}

// A binary search of the starts gives the size for one more position.
proof fn sizes_extend<T: Exact + Ordered>(
  values: [T],
  direction: Direction,
  sizes: [Int],
  starts: [Int],
  at: Int,
  rest: Int,
) {
  require all_have_order(values), 0 <= at < values.size, 0 <= rest <= starts.size
  require are_sizes(values, direction, sizes, at + 1), are_starts(sizes, starts, at + 1)
  require rest == 0 or follows(values[at], values[starts[rest - 1]], direction)
  require rest == starts.size or not follows(values[at], values[starts[rest]], direction)
  claim are_sizes(values, direction, sizes.with_item_at(at, rest + 1), at)

  prove every later in at + 1..values.size {
    if follows(values[at], values[later], direction) { sizes[later] <= rest }
  } by {
    if sizes[later] > rest {
      start_can_follow(values, direction, sizes, starts, at, later, rest)
    }
  }
}

// The sizes fall along a subsequence, so each is at least the number of positions that are left.
proof fn sizes_bound_picks<T: Exact + Ordered>(
  values: [T],
  direction: Direction,
  sizes: [Int],
  picks: [Int],
  i: Int,
) {
  require are_sizes(values, direction, sizes, 0), picks_subsequence(values, direction, picks)
  require 0 <= i < picks.size
  decreases picks.size - i
  claim sizes[picks[i]] >= picks.size - i

  if i + 1 < picks.size { sizes_bound_picks(values, direction, sizes, picks, i + 1) }
}

// Each pick is the first position, after the one before it, whose size is what's still needed.
spec fn are_greedy(sizes: [Int], greatest: Int, picks: [Int]) -> Bool {
  every i in 0..picks.size {
    0 <= picks[i] < sizes.size
      and sizes[picks[i]] == greatest - i
      and every at in after(picks, i)..picks[i] { sizes[at] != greatest - i }
  }
}

// The position after the first `count` picks.
spec fn after(picks: [Int], count: Int) -> Int {
  require 0 <= count <= picks.size
  claim result >= 0

  if count == 0 { 0 } else { max(picks[count - 1] + 1, 0) }
}

proof fn greedy_is_earliest<T: Exact + Ordered>(
  values: [T],
  direction: Direction,
  sizes: [Int],
  picks: [Int],
  other: [Int],
  i: Int,
) {
  require are_sizes(values, direction, sizes, 0), every size in sizes { size <= picks.size }
  require are_greedy(sizes, picks.size, picks), picks_subsequence(values, direction, other)
  require other.size == picks.size, 0 <= i < picks.size
  decreases i
  claim sizes[other[i]] == picks.size - i and picks[i] <= other[i]

  sizes_bound_picks(values, direction, sizes, other, i)
  if i > 0 {
    greedy_is_earliest(values, direction, sizes, picks, other, i - 1)
  }
}

proof fn greedy_is_longest<T: Exact + Ordered>(
  values: [T],
  direction: Direction,
  sizes: [Int],
  picks: [Int],
) {
  require are_sizes(values, direction, sizes, 0), every size in sizes { size <= picks.size }
  require are_greedy(sizes, picks.size, picks), picks_subsequence(values, direction, picks)
  claim is_earliest_longest(values, direction, picks)

  prove every other: List<Int> {
    if picks_subsequence(values, direction, other) {
      other.size < picks.size
        or (other.size == picks.size and every i in 0..picks.size { picks[i] <= other[i] })
    }
  } by {
    if other.size > 0 { sizes_bound_picks(values, direction, sizes, other, 0) }
    if other.size == picks.size {
      prove every i in 0..picks.size { picks[i] <= other[i] } by {
        greedy_is_earliest(values, direction, sizes, picks, other, i)
      }
    }
  }
}

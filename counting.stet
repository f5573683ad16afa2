// How many subsequences are longest.
//
// A *level* is the positions whose longest subsequences have one size, and a longest subsequence
// takes one position from each level. The ones that can follow a position are side by side in the
// level below it, so its count is the difference of two running totals.
part of tableau

// Returns how many longest subsequences there are. Two are different if their positions differ.
pub fn count_longest<T: Ordered>(values: [T], direction: Direction) -> big.Nat
    fails UnorderedValue {
  claim succeeds == all_have_order(values)

  if not values.all(has_order) { fail UnorderedValue {} }
  count_by_levels(values, direction)
}

// Returns how many longest subsequences the pair's sequence has.
pub fn Pair.count_longest<T: Ordered + Copy>(self, direction: Direction) -> big.Nat {
  count_by_levels(@sequence(), direction)
}

fn count_by_levels<T: Ordered>(values: [T], direction: Direction) -> big.Nat {
  sizes = longest_from_each(values, direction)
  var levels = List.filled(sizes.max() else 0, List<Int>())
  for at, size in sizes { levels[size - 1].push(at) }

  // `totals[n]`, times all the factors, counts the ways to go on from a level's first n positions.
  var totals = totals_of_ones(size_of_row(levels, 0)), factors = List<big.Nat>()
  for level in 1..levels.size {
    spans = levels[level].map(at => followers(values, at, levels[level - 1], direction))

    // A count that the whole level shares is set aside. Otherwise a sorted sequence with many ties
    // would have a huge number to add at each of its values.
    if spans.all(span => span == spans[0]) {
      factors.push(total_in(totals, spans[0]))
      totals = totals_of_ones(spans.size)
    } else {
      var next: List<big.Nat> = [big.Nat.zero()]
      for done, span in spans { next.push(next[done].add(total_in(totals, span))) }
      totals = next
    }
  }

  if not levels.is_empty() { factors.push(totals[totals.size - 1]) }
  product(factors)
}

data Span { start: Int, end: Int }

// Returns the part of the level below that can come after a position.
fn followers<T: Ordered>(values: [T], at: Int, below: [Int], direction: Direction) -> Span {
  Span {
    start: below.partition_point(next => next < at),
    end: below.partition_point(next => can_follow(values[at], values[next], direction)),
  }
}

fn totals_of_ones(size: Int) -> List<big.Nat> {
  List.filled_by(size + 1, n => big.Nat.from_u64(u64(n)))
}

fn total_in(totals: [big.Nat], span: Span) -> big.Nat {
  totals[span.end].checked_sub(totals[span.start]) else panic("running totals never decrease")
}

// Multiplies by halves, so that few of the products are large.
fn product(factors: [big.Nat]) -> big.Nat {
  claim terminates

  match factors {
    [] => big.Nat.from_u64(1)
    [only] => only
    // allow(deep-input): each call halves the list.
    else => product(factors[..factors.size / 2]).mul(product(factors[factors.size / 2..]))
  }
}

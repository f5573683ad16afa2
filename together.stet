// The best k subsequences together. A *chain* is the list of one subsequence's positions.
part of tableau

pub data NegativeK { k: Int }

NegativeK is Shown {
  fn text(self) -> Text { "can't give {@k} subsequences" }
}

// Returns k subsequences that share no position, and cover as many values as any k can. None is
// empty, so there are fewer if fewer cover the whole sequence. The longest come first, and those of
// one size are in order of their first positions.
pub fn best_together<T: Ordered + Copy>(
  values: [T],
  direction: Direction,
  k: Int,
) -> List<Subsequence<T>> fails UnorderedValue | NegativeK {
  claim (fails UnorderedValue) == not all_have_order(values)
  claim succeeds == (all_have_order(values) and k >= 0)
  claim if succeeds {
    are_best(values, direction, k, result.map(each => each.positions))
      and every each in result { each.is_taken_from(values) }
  }

  if not values.all(has_order) { fail UnorderedValue {} }
  if k < 0 { fail NegativeK { k } }
  subsequences_at(values, best_positions(values, direction, k))
}

// Returns the best k subsequences of the pair's sequence.
pub fn Pair.best_together<T: Ordered + Copy>(
  self,
  direction: Direction,
  k: Int,
) -> List<Subsequence<T>> fails NegativeK {
  claim succeeds == (k >= 0)
  claim if @is_valid() and succeeds {
    are_best(@sequence(), direction, k, result.map(each => each.positions))
      and every each in result { each.is_taken_from(@sequence()) }
  }

  if k < 0 { fail NegativeK { k } }
  values = @sequence()
  subsequences_at(values, best_positions(values, direction, k))
}

fn subsequences_at<T: Copy>(values: [T], chains: [List<Int>]) -> List<Subsequence<T>> {
  claim result.map(each => each.positions) == chains
  claim every each in result { each.is_taken_from(values) }

  var found = List<Subsequence<T>>()
  for chain in chains { found.push(subsequence_at(values, chain)) }
  found
}

fn best_positions<T: Ordered + Copy>(values: [T], direction: Direction, k: Int) -> List<List<Int>> {
  require k >= 0
  claim if all_have_order(values) { are_best(values, direction, k, result) }

  if k == 0 or values.is_empty() { return [] }
  if k == 1 { return [earliest_longest(values, direction)] }
  sort_and_check(values, direction, k, best_chains(values, direction, k))
}

// Nothing is proved about how the chains are found, so they're checked. In a function of its own,
// that proof doesn't depend on the code that found them.
fn sort_and_check<T: Ordered + Copy>(
  values: [T],
  direction: Direction,
  k: Int,
  take chains: List<List<Int>>,
) -> List<List<Int>> {
  require k >= 2, not values.is_empty()
  claim if all_have_order(values) { are_best(values, direction, k, result) }

  chains.sort_by(chain => (-chain.size, chain[0]))
  tableau = Tableau.of(values) catch _ { panic("the values are known to have an order") }
  if not check_apart(values, direction, chains) { panic("the chains aren't separate subsequences") }
  if not check_cover(tableau.rows, direction, k, chains) { panic("the chains aren't the best k") }
  prove every i in 1..chains.size {
    (-chains[i - 1].size, chains[i - 1][0]) <= (-chains[i].size, chains[i][0])
  }

  prove every i in 1..chains.size { chains[i - 1][0] != chains[i][0] }
  prove are_longest_first(chains)
  prove cover_first_lines(insert_all([], values), direction, k, chains)
  chains
}

fn check_apart<T: Ordered>(values: [T], direction: Direction, chains: [List<Int>]) -> Bool {
  claim if result { are_apart(values, direction, chains) }

  var is_taken = List.filled(values.size, false)
  for done, chain in chains {
    invariant is_taken.size == values.size and are_apart(values, direction, chains[..done])
    invariant every i in 0..done {
      every at in chains[i] { is_taken[at] }
    }

    if chain.is_empty() or chain.any(at => is_taken.get(at) != false) { return false }
    for i in 1..chain.size {
      if chain[i - 1] >= chain[i] { return false }
      if not can_follow(values[chain[i - 1]], values[chain[i]], direction) { return false }
    }

    for at in chain { is_taken[at] = true }
  }

  true
}

fn check_cover<T>(rows: [List<T>], direction: Direction, k: Int, chains: [List<Int>]) -> Bool {
  require k >= 0
  claim result == cover_first_lines(rows, direction, k, chains)

  (line_count, covered) = match direction {
    :rising => (rows.size, rows.first_items(k).sum(row => row.size))
    :falling => (size_of_row(rows, 0), rows.sum(row => min(k, row.size)))
  }

  chains.size == min(k, line_count) and chains.sum(chain => chain.size) == covered
}

// The best k subsequences together.
part of tableau

pub data NegativeK { k: Int }

NegativeK is Shown {
  fn text(self) -> Text { "can't give {@k} subsequences" }
}

// Returns k subsequences that share no position, and cover as many values as any k can. None is
// empty, so there are fewer if fewer cover the whole sequence. The longest come first, and those of
// one size are in order of their first positions.
pub fn best_together<T: Ordered + Copy>(
  values: [T],
  direction: Direction,
  k: Int,
) -> List<Subsequence<T>> fails UnorderedValue | NegativeK {
  if not values.all(has_order) { fail UnorderedValue {} }
  if k < 0 { fail NegativeK { k } }
  best_subsequences(values, direction, k)
}

// Returns the best k subsequences of the pair's sequence.
pub fn Pair.best_together<T: Ordered + Copy>(
  self,
  direction: Direction,
  k: Int,
) -> List<Subsequence<T>> fails NegativeK {
  if k < 0 { fail NegativeK { k } }
  best_subsequences(@sequence(), direction, k)
}

fn best_subsequences<T: Ordered + Copy>(
  values: [T],
  direction: Direction,
  k: Int,
) -> List<Subsequence<T>> {
  require k >= 0

  if k == 0 or values.is_empty() { return [] }
  if k == 1 {
    return [subsequence_at(values, earliest_longest(values, direction))]
  }

  var chains = best_chains(values, direction, k)
  chains.sort_by(chain => (-chain.size, chain[0]))
  chains.map(chain => subsequence_at(values, chain))
}

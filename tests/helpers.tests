// Inputs that several files of tests use.
import random
import tableau { Cell, Pair, Tableau }

// With so few values, generated sequences are full of ties.
pub type Small = Int where 0 <= it <= 5

// The model can try every subsequence of one of these.
pub type Short = List<Small> where it.size <= 12

pub fn at(row: Int, column: Int) -> Cell { Cell { row, column } }

// Returns values in 0..limit, which are always the same for one seed.
pub fn random_values(size: Size, limit: Int, seed: u64) -> List<Int> {
  var rng = random.new(seed)
  List.filled_by(size, _ => rng.below(limit))
}

// The pair of 3 1 4 2, joined from its tableaux and not made by insertions.
pub fn joined_pair() -> Pair<Int> {
  Pair.from_tableaux(Tableau.from_rows([[1, 2], [3, 4]]), Tableau.from_rows([[1, 3], [2, 4]]))
}

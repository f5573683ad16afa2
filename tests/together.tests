// The best k subsequences.
import tableau { Direction, NegativeK, Pair, Tableau, UnorderedValue, best_together, longest }
import ./helpers { Small, joined_pair, random_values }
import ./model

// The model can try every choice of k subsequences from one of these.
type Tiny = List<Small> where it.size <= 8
type Medium = List<u8> where it.size <= 60

// Returns the positions of the best k, which a pair has to agree with.
fn best<T: Ordered + Copy>(values: [T], direction: Direction, k: Int) -> List<List<Int>> {
  found = best_together(values, direction, k)
  expect Pair.of(values).best_together(direction, k) == found
  for each in found { expect each.values == each.positions.map(at => values[at]) }
  found.map(each => each.positions)
}

fn covered(found: [List<Int>]) -> Int { found.sum(positions => positions.size) }

test "the best two needn't include the longest" {
  expect best([4, 1, 5, 3, 2], :falling, 2) == [[2, 3, 4], [0, 1]]

  values = [2, 4, 7, 9, 5, 1, 3, 6, 8]
  expect Tableau.of(values).shape() == [5, 3, 1]
  expect best(values, :rising, 1) == [[0, 1, 4, 7, 8]]
  expect best(values, :rising, 2) == [[0, 1, 2, 3], [5, 6, 7, 8]]
  expect covered(best(values, :falling, 2)) == 5 and covered(best(values, :falling, 3)) == 7
}

// Other choices would be as good. This notices a change in which one is made.
test "of several best twos, the same one is always given" {
  values = [0, 1, 2, 0, 1, 2, 0, 1, 2]
  expect best(values, :rising, 2) == [[0, 3, 6, 7, 8], [1, 4, 5]]
  expect best(values, :falling, 2) == [[2, 4, 6], [5, 7]]
}

test "a large k gives one for each row or column" {
  found = best([2, 4, 7, 9, 5, 1, 3, 6, 8], :rising, each(9, Int.max_value()))
  expect found.size == 3 and covered(found) == 9
  expect best([7, 7, 7], :falling, 5) == [[0], [1], [2]]
  expect best<Int>([], each(Direction.all), each(1, 3)) == []
}

test "the best two can be of borrowed texts" {
  words = "pear fig plum kiwi lime".words().list()
  expect best(words, :rising, 2) == [[1, 3, 4], [0, 2]]
  expect best_together(words, :rising, 2).map(each => each.values.join(" "))
    == ["fig kiwi lime", "pear plum"]
}

test "the best have the very values at their positions" {
  values: List<F64> = [0.0, -0.0, -1.0, 0.0, -0.0]
  direction = each(Direction.all)
  k = each(1..=4)
  found = each(best_together(values, direction, k), Pair.of(values).best_together(direction, k))
  expect not found.is_empty()
  for one in found {
    expect one.values.map(x => x.bits()) == one.positions.map(at => values[at].bits())
  }
}

test "a joined pair has a best two" {
  pair = joined_pair()
  expect pair.best_together(:rising, 2).map(each => each.positions) == [[0, 2], [1, 3]]
}

test "a k of 0 gives none, and a negative one is refused" {
  direction = each(Direction.all)
  values = each<List<Int>>([4, 1, 5, 3, 2], [])
  k = each(-1, Int.min_value())
  expect best(values, direction, 0) == []
  expect best_together(values, direction, k) fails NegativeK { k }
  expect Pair.of(values).best_together(direction, k) fails NegativeK { k }
}

expect "{NegativeK { k: -1 }}" == "can't give -1 subsequences"

test "a sequence with a NaN is refused, whatever k is" {
  values = [1.0, 0.0 / 0.0, 2.0]
  expect best_together(values, each(Direction.all), each(-1..=2)) fails UnorderedValue {}
}

// Tests all that's promised of the best k, and returns how many values they cover.
fn expect_best(values: [Int], direction: Direction, k: Int) -> ignorable Int {
  found = best(values, direction, k)
  for positions in found {
    expect positions.size > 0 and model.is_subsequence(values, positions, direction == :rising)
  }

  expect Set.of(found.flat_map(positions => copy positions)).size == covered(found)
  expect found.map(positions => (-positions.size, positions[0])).is_sorted()
  if k == 1 and not values.is_empty() { expect found == [longest(values, direction).positions] }

  var rows = List<List<Int>>()
  for value in values { _ = model.insert(edit rows, value) }
  lines = (if direction == :rising { rows } else { model.columns(rows) }).first_items(k)
  expect found.size == lines.size and covered(found) == covered(lines)
  covered(found)
}

test "no other k cover more" (tiny: Tiny) {
  values = tiny.map(value => Int(value))
  direction = each(Direction.all)
  for k in 0..=4 {
    expect expect_best(values, direction, k) == model.most_covered(values, direction == :rising, k)
  }
}

test "the best are right for every short sequence" {
  direction = each(Direction.all)
  for values in model.all_sequences(each(0..=5), 5) {
    for k in 1..=3 { expect_best(values, direction, k) }
  }
}

test "the best are right for any sequence" (values: Medium, k: u8) {
  expect_best(values.map(value => Int(value)), each(Direction.all), k % 12)
}

test "the best are right for a long sequence" {
  values = random_values(400, each(3, 20, 400), seed: 4)
  expect_best(values, each(Direction.all), each(2, 3, 7, 15, 30, 400))
}

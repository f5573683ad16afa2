// The longest subsequence.
import tableau { Direction, Pair, Subsequence, Tableau, UnorderedValue, longest }
import ./helpers { Short, joined_pair }
import ./model

test "the longest comes with its positions and its values" {
  expect longest([4, 1, 5, 3, 2], :rising) == Subsequence { positions: [0, 2], values: [4, 5] }
  expect longest([4, 1, 5, 3, 2], :falling)
    == Subsequence { positions: [0, 3, 4], values: [4, 3, 2] }
  expect longest([2, 4, 7, 9, 5, 1, 3, 6, 8], :rising).positions == [0, 1, 4, 7, 8]
}

test "equal values rise, and never fall" {
  expect longest([2, 2, 1, 1, 2], :rising).positions == [0, 1, 4]
  expect longest([2, 2, 1, 1, 2], :falling).positions == [0, 2]
  expect longest([7, 7, 7], :falling).positions == [0]
}

test "the empty sequence's longest is empty" {
  nothing = Subsequence<Int> { positions: [], values: [] }
  direction = each(Direction.all)
  expect longest<Int>([], direction) == nothing and Pair<Int>.new().longest(direction) == nothing
}

test "the longest has the very values at its positions" {
  values: List<F64> = [0.0, -0.0, -1.0, 0.0]
  rising = each(longest(values, :rising), Pair.of(values).longest(:rising))
  expect rising.positions == [0, 1, 3]
  expect rising.values.map(x => x.bits()) == [0, 1 << 63, 0]

  falling = longest(values, :falling)
  expect falling.positions == [0, 2]
  expect falling.values.map(x => x.bits()) == [0, values[2].bits()]
}

test "the longest can be of borrowed texts" {
  words = "pear fig plum kiwi lime".words().list()
  expect longest(words, :falling).positions == [0, 1]
  expect Pair.of(words).longest(:rising).values == ["fig", "kiwi", "lime"]
}

test "a sequence with a NaN has no longest" {
  direction = each(Direction.all)
  expect longest([1.0, 0.0 / 0.0, 2.0], direction) fails UnorderedValue {}
  expect longest<(Int, F64)>([(1, 2.0), (2, 0.0 / 0.0)], direction) fails UnorderedValue {}
}

test "of 2^100 longest, the earliest is given" {
  values = List.filled_by(200, i => (i ^ 1) + 1)
  expect longest(values, :rising).positions == List.filled_by(100, i => 2 * i)
  expect longest(values, :falling).positions == [0, 1]
}

test "a pair's longest follows its edits" {
  var pair = joined_pair()
  expect pair.longest(:rising).positions == [0, 2]
  _ = pair.pop()
  pair.push(5)
  expect pair.longest(:rising) == Subsequence { positions: [0, 2, 3], values: [3, 4, 5] }
}

fn expect_earliest_longest(values: [Int], direction: Direction) {
  positions = model.all_longest(values, direction == :rising)[0]
  expected = Subsequence { positions, values: positions.map(at => values[at]) }
  expect longest(values, direction) == expected and Pair.of(values).longest(direction) == expected
}

test "the longest is the earliest of those that a search finds" (values: Short) {
  expect_earliest_longest(values.map(value => Int(value)), each(Direction.all))
}

test "the longest is right for every short sequence" {
  direction = each(Direction.all)
  for values in model.all_sequences(each(0..=6), 4) { expect_earliest_longest(values, direction) }
}

test "the longest is as long as the first row or column" (values: List<Int>) {
  tableau = Tableau.of(values)
  expect longest(values, :rising).positions.size == tableau.row_size(0)
  expect longest(values, :falling).positions.size == tableau.rows.size
}

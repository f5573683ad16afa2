// The number of longest subsequences.
import big
import tableau { Direction, Pair, UnorderedValue, count_longest, longest }
import ./helpers { Short, joined_pair, random_values }
import ./model

// Returns the counts for rising and for falling.
fn counts<T: Ordered + Copy>(values: [T]) -> Text {
  pair = Pair.of(values)
  for direction in Direction.all {
    expect pair.count_longest(direction) == count_longest(values, direction)
  }

  "{count_longest(values, :rising)} {count_longest(values, :falling)}"
}

test "the longest are counted" {
  expect counts([4, 1, 5, 3, 2]) == "4 2"
  expect count_longest([2, 4, 7, 9, 5, 1, 3, 6, 8], :rising).to_u64() == 1
  expect counts<Str>(["pear", "fig", "plum", "kiwi", "lime"]) == "1 5"
}

test "equal values in other positions count separately" {
  expect counts([2, 2, 1, 1, 2]) == "2 4"
  expect counts([7, 7, 7]) == "1 3"
  expect counts([0.0, -0.0, -1.0, 0.0]) == "1 2"
}

test "the empty sequence has one longest" { expect counts<Int>([]) == "1 1" }

test "a count can outgrow an Int" {
  expect counts(List.filled_by(200, i => (i ^ 1) + 1)) == "1267650600228229401496703205376 100"
}

test "the wobble of 6 has 36 longest" {
  values = [-1, -2, -3, -4, -5, -6, 0, -2, -4, 3, 1, -1]
  expect longest(values, :rising).values.size == 3
  expect count_longest(values, :rising).to_u64() == 36
}

test "a sequence with a NaN has no count" {
  direction = each(Direction.all)
  expect count_longest([1.0, 0.0 / 0.0, 2.0], direction) fails UnorderedValue {}
  expect count_longest<List<F64>>([[0.0 / 0.0]], direction) fails UnorderedValue {}
}

test "a pair's count follows its edits" {
  var pair = joined_pair()
  expect pair.count_longest(:rising).to_u64() == 3
  _ = pair.pop()
  expect pair.count_longest(:rising).to_u64() == 2
  pair.push(5)
  expect pair.count_longest(:rising).to_u64() == 2
}

fn expect_searched_count(values: [Int]) {
  expect counts(values)
    == "{model.all_longest(values, true).size} {model.all_longest(values, false).size}"
}

test "the count is the number that a search finds" (values: Short) {
  expect_searched_count(values.map(value => Int(value)))
}

test "the count is right for every short sequence" {
  for values in model.all_sequences(each(0..=6), 4) { expect_searched_count(values) }
}

// Values that stray a little from a slope have huge counts, and levels of every kind.
test "large counts match the model" {
  spread = each(3, 5, 12, 1000)
  (slope, direction) = each((1, Direction.rising), (-1, Direction.falling))
  strays = random_values(500, spread, seed: 3)
  values = List.filled_by(strays.size, i => slope * i + strays[i])
  count = count_longest(values, direction)
  expect count == model.count_longest(values, direction == :rising)
  expect spread != 5 or count.bit_length() > 64
}

// Some falling values, any of which can start a longest rising, and then some that wobble upward.
fn wobble(falling: Size, wobbling: Size) -> List<Int> {
  List.filled_by(falling, i => -1 - i) + List.filled_by(wobbling, i => i - 3 * (i % 3))
}

// A digit has 448 bits. Each takes a pass, and those after the first leave out some levels.
test "counts of several digits match the model" {
  (sign, direction) = each((1, Direction.rising), (-1, Direction.falling))
  values = wobble(20, 2100).map(value => sign * value)
  count = count_longest(values, direction)
  expect count == model.count_longest(values, direction == :rising)
  expect count.bit_length() > 2 * 448
}

// The lowest value starts every longest, so the count is the difference of two huge running totals.
// For some places, that has to borrow from one digit to the next.
test "values before the start of every longest don't change a count of several digits" {
  values = wobble(1200, 1200)
  place = each(1..=20)
  expect count_longest(values[..place] + [-10_000] + values[place..], :rising)
    == count_longest(values[place..], :rising)
}

test "a wobble that's followed by a higher one has the square of its count" {
  first = wobble(1200, 1200)
  count = count_longest(first, :rising)
  digits = count.decimal()
  expect digits.size == 171 and digits.starts_with("2173854234") and digits.ends_with("3272986300")

  both = first + first.map(value => value + 10_000)
  square = count_longest(both, :rising)
  expect longest(both, :rising).values.size == 802
  expect square == count.mul(count) and Pair.of(both).count_longest(:rising) == square

  doubled = square.decimal()
  expect doubled.size == 341 and doubled.starts_with("4725642233")
  expect doubled.ends_with("9987690000")
}

test "a reversed sequence with ties has the product of their sizes" {
  values = List.filled_by(3000, i => -(i / 3))
  expect count_longest(values, :falling) == big.Nat.from_u64(3).pow(1000)
}

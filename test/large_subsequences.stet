// Asks the three questions of several kinds of large sequence, and prints the times. Each has the
// size that README.md gives a time for.
import random
import tableau { Direction, Tableau, best_together, count_longest, longest }

type Kind = shuffled | few_values | sorted | reversed | reversed_ties | swapped_pairs | sawtooth
data WrongAnswer { kind: Kind, direction: Direction, question: Text }

fn input(kind: Kind, size: Size) -> List<Int> {
  var rng = random.new(1)
  tooth = size.isqrt()
  match kind {
    :shuffled => List.filled_by(size, _ => rng.below(size))
    :few_values => List.filled_by(size, _ => rng.below(26))
    :sorted => List.filled_by(size, i => i)
    :reversed => List.filled_by(size, i => -i)

    // These two have 2^(size / 2) longest subsequences, in one direction.
    :reversed_ties => List.filled_by(size, i => -(i / 2))
    :swapped_pairs => List.filled_by(size, i => i ^ 1)

    // This has a square tableau.
    :sawtooth => List.filled_by(size, i => i % tooth * tooth - i / tooth)
  }
}

fn run_longest(kind: Kind, direction: Direction) {
  values = input(kind, 1_000_000)
  start = Clock.monotonic()
  found = longest(values, direction)
  finished = Clock.monotonic()
  count = count_longest(values, direction)
  counted = Clock.monotonic()

  is_in_order = match direction {
    :rising => found.values.is_sorted()
    :falling =>
      found.values.reversed().is_sorted() and Set.of(found.values).size == found.values.size
  }

  if not is_in_order or found.values != found.positions.map(at => values[at]) {
    fail WrongAnswer { kind, direction, question: "longest" }
  }

  is_doubling = (kind, direction) is (:reversed_ties, :falling) | (:swapped_pairs, :rising)
  if is_doubling and (count.count_ones(), count.bit_length()) != (1, 500_001) {
    fail WrongAnswer { kind, direction, question: "count" }
  }

  Console.print("{kind}, {direction}: longest {finished - start}, count {counted - finished}")
}

fn run_best(kind: Kind, direction: Direction) {
  values = input(kind, 5000)
  shape = Tableau.of(values).shape()
  var slowest = 0s
  for k in [2, 50, 2500, 5000] {
    start = Clock.monotonic()
    found = best_together(values, direction, k)
    slowest = max(slowest, Clock.monotonic() - start)

    expected = match direction {
      :rising => shape.first_items(k).sum()
      :falling => shape.sum(size => min(size, k))
    }

    if Set.of(found.flat_map(each => copy each.positions)).size != expected {
      fail WrongAnswer { kind, direction, question: "best {k}" }
    }
  }

  Console.print("{kind}, {direction}: best k {slowest}")
}

fn main() {
  for kind in Kind.all {
    for direction in Direction.all {
      run_longest(kind, direction)
      run_best(kind, direction)
    }
  }
}

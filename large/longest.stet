// Finds the longest subsequences of a million values in several orders, and prints the times.
import tableau { Direction, longest }
import ./harness { check }
import ./orders { Order }

fn run(order: Order, direction: Direction) {
  values = order.values(1_000_000)
  start = Clock.monotonic()
  found = longest(values, direction)
  Console.print("{order}, {direction}: longest in {Clock.monotonic() - start}")

  is_in_order = match direction {
    :rising => found.values.is_sorted()
    :falling =>
      found.values.reversed().is_sorted() and Set.of(found.values).size == found.values.size
  }

  is_taken_from_values = found.values == found.positions.map(at => values[at])
  check(is_in_order and is_taken_from_values, "{order}", "longest {direction}")
}

fn main() {
  for order in orders.plain {
    for direction in Direction.all { run(order, direction) }
  }
}

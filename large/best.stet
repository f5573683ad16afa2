// Finds the best k subsequences of large sequences, under a limit on time, and prints the times.
import random
import tableau { Direction, Tableau, best_together, longest }
import tasks
import ./harness { OverLimit, check }
import ./orders { Order }

// Returns the positions of the best k. They get ten seconds for each million values, beyond the
// time that the tableau takes.
fn best_in_time(name: Str, values: [Int], direction: Direction, k: Int) -> List<List<Int>> {
  start = Clock.monotonic()
  _ = Tableau.of(values)
  made = Clock.monotonic()
  limits = tasks.Limits { cpu: :total(made - start + 10us * values.size) }
  best = tasks.isolated(
    limits: limits,
    () => best_together(values, direction, k),
  ) catch tasks.StopReport(_) {
    fail OverLimit { input: name, step: "best {k} {direction}" }
  }

  Console.print("{name}, {direction}: tableau {made - start}, best {k} {Clock.monotonic() - made}")
  best.map(each => each.positions)
}

fn expect_two_cover(covered: Int, name: Str, values: [Int], k: Int) {
  best = best_in_time(name, values, :rising, k)
  check(best.size == 2 and Set.of(best[0] + best[1]).size == covered, name, "best {k} rising")
}

fn run_long_rows() {
  twice = List.filled_by(1_000_000, i => i % 500_000)
  expect_two_cover(1_000_000, "twice over", twice, 2)
  expect_two_cover(1_000_000, "twice over", twice, 10)
  expect_two_cover(600_002, "three times over", List.filled_by(900_000, i => i % 300_000), 2)
  expect_two_cover(1_000_000, "rare zeros", List.filled_by(1_000_000, i => min(1, i % 10)), 2)

  sorted = Order.sorted.values(1_000_000)
  for k in [2, 10] {
    best = best_in_time("sorted", sorted, :falling, k)
    are_single = best.all(positions => positions.size == 1)
    check(best.size == k and are_single and best.is_sorted(), "sorted", "best {k} falling")
  }
}

// README.md gives a time for 5,000 values and any k.
fn run_any_k(order: Order, direction: Direction) {
  values = order.values(5000)
  shape = Tableau.of(values).shape()
  var slowest = 0s
  for k in [2, 50, 2500, 5000] {
    start = Clock.monotonic()
    found = best_together(values, direction, k)
    slowest = max(slowest, Clock.monotonic() - start)

    expected = match direction {
      :rising => shape.first_items(k).sum()
      :falling => shape.sum(size => min(size, k))
    }

    covered = Set.of(found.flat_map(each => copy each.positions)).size
    check(covered == expected, "{order}", "best {k} {direction}")
  }

  Console.print("{order}, {direction}: best k in {slowest} at most")
}

// The limit holds in any order and either direction. The package checks each answer itself.
fn run_mixes(size: Size, max_rows: Int) {
  var rng = random.new(1)
  for mix in orders.mixes() {
    values = mix.draw(edit rng, size)
    k = 2 + rng.below(9)
    if longest(values, :falling).positions.size > max_rows { continue }
    for direction in Direction.all { _ = best_in_time("{mix}", values, direction, k) }
  }
}

// Arguments set the size of the mixed sequences, and the most rows that one's tableau may have. A
// taller one is left out, since making it can take many minutes.
fn main() {
  match Env.args().map(argument => argument.to_int()) {
    [] => run_mixes(100_000, 1000)
    [some(size), some(max_rows)] => run_mixes(size, max_rows)
    else => panic("the arguments are a size and a number of rows")
  }

  run_long_rows()
  for order in orders.plain {
    for direction in Direction.all { run_any_k(order, direction) }
  }
}

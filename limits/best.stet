// Finds the best k subsequences of large sequences, under a limit on time, and prints the times.
import random
import tableau { Direction, Tableau, best_together, longest }
import tasks
import ./orders

data WrongAnswer { name: Text }
data OverLimit { name: Text, direction: Direction, k: Int }

// Returns the positions of the best k. They get ten seconds for each million values, beyond the
// time that the tableau takes.
fn best_in_time(name: Str, values: [Int], direction: Direction, k: Int) -> List<List<Int>> {
  start = Clock.monotonic()
  _ = Tableau.of(values)
  made = Clock.monotonic()
  limits = tasks.Limits { cpu: :total(made - start + 10us * values.size) }
  best = tasks.isolated(
    limits: limits,
    () => best_together(values, direction, k),
  ) catch tasks.StopReport(_) {
    fail OverLimit { name, direction, k }
  }

  Console.print("{name}, {direction}: tableau {made - start}, best {k} {Clock.monotonic() - made}")
  best.map(each => each.positions)
}

fn expect_two_cover(covered: Int, name: Str, values: [Int], k: Int) {
  best = best_in_time(name, values, :rising, k)
  if best.size != 2 or Set.of(best[0] + best[1]).size != covered { fail WrongAnswer { name } }
}

fn run_long_rows() {
  twice = List.filled_by(1_000_000, i => i % 500_000)
  expect_two_cover(1_000_000, "twice over", twice, 2)
  expect_two_cover(1_000_000, "twice over", twice, 10)
  expect_two_cover(600_002, "three times over", List.filled_by(900_000, i => i % 300_000), 2)
  expect_two_cover(1_000_000, "rare zeros", List.filled_by(1_000_000, i => min(1, i % 10)), 2)

  sorted = List.filled_by(1_000_000, i => i)
  for k in [2, 10] {
    best = best_in_time("sorted", sorted, :falling, k)
    if best.size != k or best.any(positions => positions.size != 1) or not best.is_sorted() {
      fail WrongAnswer { name: "sorted" }
    }
  }
}

// The limit holds in any order and either direction. The package checks each answer itself.
fn run_drawn(size: Size, max_rows: Int) {
  var rng = random.new(1)
  for order in orders.all() {
    values = order.draw(edit rng, size)
    k = 2 + rng.below(9)
    if longest(values, :falling).positions.size > max_rows { continue }
    for direction in Direction.all { _ = best_in_time("{order}", values, direction, k) }
  }
}

// Arguments set the size of the drawn sequences, and the most rows that one's tableau may have. A
// taller one is left out, since making it can take many minutes.
fn main() {
  match Env.args().map(argument => argument.to_int()) {
    [] => run_drawn(100_000, 1000)
    [some(size), some(max_rows)] => run_drawn(size, max_rows)
    else => panic("the arguments are a size and a number of rows")
  }

  run_long_rows()
}

// Finds the best k subsequences of large sequences, under a limit on time, and prints the times.
import tableau { Direction, Tableau, best_together }
import tasks

data WrongAnswer { name: Text }
data OverLimit { name: Text, direction: Direction, k: Int }

// Returns the positions of the best k. They get ten seconds for each million values, beyond the
// time that the tableau takes.
fn best_in_time(name: Str, values: [Int], direction: Direction, k: Int) -> List<List<Int>> {
  start = Clock.monotonic()
  _ = Tableau.of(values)
  made = Clock.monotonic()
  limits = tasks.Limits { cpu: :total(made - start + 10us * values.size) }
  best = tasks.isolated(
    limits: limits,
    () => best_together(values, direction, k),
  ) catch tasks.StopReport(_) {
    fail OverLimit { name, direction, k }
  }

  Console.print("{name}, {direction}: tableau {made - start}, best {k} {Clock.monotonic() - made}")
  best.map(each => each.positions)
}

fn expect_two_cover(covered: Int, name: Str, values: [Int], k: Int) {
  best = best_in_time(name, values, :rising, k)
  if best.size != 2 or Set.of(best[0] + best[1]).size != covered { fail WrongAnswer { name } }
}

fn run_long_rows() {
  twice = List.filled_by(1_000_000, i => i % 500_000)
  expect_two_cover(1_000_000, "twice over", twice, 2)
  expect_two_cover(1_000_000, "twice over", twice, 10)
  expect_two_cover(600_002, "three times over", List.filled_by(900_000, i => i % 300_000), 2)
  expect_two_cover(1_000_000, "rare zeros", List.filled_by(1_000_000, i => min(1, i % 10)), 2)

  sorted = List.filled_by(1_000_000, i => i)
  for k in [2, 10] {
    best = best_in_time("sorted", sorted, :falling, k)
    if best.size != k or best.any(positions => positions.size != 1) or not best.is_sorted() {
      fail WrongAnswer { name: "sorted" }
    }
  }
}

fn main() { run_long_rows() }

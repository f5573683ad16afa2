// Takes several kinds of large sequence to a pair and back, takes values out of each one's tableau
// in both ways, and prints the round trip's times. An argument sets the size.
import random
import tableau { Cell, Pair, Tableau }

type Kind = shuffled | few_values | rising | falling | far_jumps
data WrongAnswer { kind: Kind, step: Text }

fn input(kind: Kind, size: Size) -> List<Int> {
  var rng = random.new(1)
  quarter = size / 4
  match kind {
    :shuffled => List.filled_by(size, _ => rng.below(size))
    :few_values => List.filled_by(size, _ => rng.below(26))
    :rising => List.filled_by(size, i => i)

    // Every insertion passes through every row, so this kind gets fewer values.
    :falling => List.filled_by(20 * size.isqrt(), i => -i)

    // This makes two long rows, and then bumps values from the first to far left in the second.
    :far_jumps => List.filled_by(quarter, i => size + i)
      + List.filled_by(2 * quarter, i => 2 * i)
      + List.filled_by(quarter, i => 2 * (quarter + i) - 1)
  }
}

// A slide crosses the tableau, so only some are made.
const slides = 1000

fn run(kind: Kind, size: Size) {
  values = input(kind, size)
  start = Clock.monotonic()
  pair = Pair.of(values)
  inserted = Clock.monotonic()
  if pair.sequence() != values { fail WrongAnswer { kind, step: "round trip" } }
  recovered = Clock.monotonic()

  var rest = Tableau.of(values)
  for corner in rest.corners() {
    value = rest.reverse_insert(corner)
    if rest.insert(value) != corner { fail WrongAnswer { kind, step: "reverse insertion" } }
  }

  if rest != pair.insertion { fail WrongAnswer { kind, step: "insertion" } }

  // The top left value is always the smallest.
  for smallest in values.sorted().first_items(slides) {
    removal = rest.slide_out(Cell { row: 0, column: 0 })
    if removal?.value != smallest { fail WrongAnswer { kind, step: "slide" } }
  }

  _ = Tableau.from_rows(rest.rows)
  Console.print("{kind}: {values.size} values, in {inserted - start}, out {recovered - inserted}")
}

fn main() {
  size = match Env.args() {
    [argument] => argument.to_int() else panic("the size has to be a number")
    else => 100_000
  }

  for kind in Kind.all { run(kind, size) }
}

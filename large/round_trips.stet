// Takes large sequences in several orders to a pair and back, takes values out of each one's
// tableau in both ways, and prints the round trip's times.
import tableau { Cell, Pair, Tableau }
import ./harness { check, size_argument }
import ./orders { Order }

// A slide crosses the tableau, so only some are made.
const slides = 1000

fn run(order: Order, size: Size) {
  name = "{order}"
  values = order.values(size)
  start = Clock.monotonic()
  pair = Pair.of(values)
  inserted = Clock.monotonic()
  check(pair.sequence() == values, name, "round trip")
  recovered = Clock.monotonic()

  var rest = Tableau.of(values)
  for corner in rest.corners() {
    value = rest.reverse_insert(corner)
    check(rest.insert(value) == corner, name, "reverse insertion")
  }

  check(rest == pair.insertion, name, "insertion")

  // The top left value is always the smallest.
  for smallest in values.sorted().first_items(slides) {
    removal = rest.slide_out(Cell { row: 0, column: 0 })
    check(removal?.value == smallest, name, "slide")
  }

  _ = Tableau.from_rows(rest.rows)
  Console.print("{name}: {values.size} values, in {inserted - start}, out {recovered - inserted}")
}

// An argument sets the size.
fn main() {
  size = size_argument(100_000)
  for order in [Order.shuffled, :few_values, :sorted, :far_jumps] { run(order, size) }

  // Every insertion passes through every row, so this order gets fewer values.
  run(:reversed, 20 * size.isqrt())
}

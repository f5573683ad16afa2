// Transposes a tableau and a pair of a million numbers in several shapes, and prints the times.
import tableau { Pair, Tableau }
import ./harness { check }

type Kind = one_row | one_column | square | hook | staircase

fn shape_of(kind: Kind) -> List<Int> {
  match kind {
    :one_row => [1_000_000]
    :one_column => List.filled(1_000_000, 1)
    :square => List.filled(1000, 1000)

    // Looking in every row for each column would take 250 billion steps here.
    :hook => [500_000] + List.filled(500_000, 1)
    :staircase => List.filled_by(1414, row => 1414 - row)
  }
}

// Numbers the cells from 1, in reading order.
fn numbered(shape: [Int]) -> Tableau<Int> {
  var rows = List<List<Int>>(), next = 1
  for size in shape {
    rows.push(List.filled_by(size, column => next + column))
    next += size
  }

  Tableau.from_rows(rows)
}

fn run(kind: Kind) {
  name = "{kind}"
  numbers = numbered(shape_of(kind))
  pair = Pair.from_tableaux(numbers, numbers)
  start = Clock.monotonic()
  flipped = numbers.transposed()
  halfway = Clock.monotonic()
  flipped_pair = pair.transposed()
  end = Clock.monotonic()

  for row, values in numbers.rows {
    for column, value in values { check(flipped.rows[column][row] == value, name, "values") }
  }

  check(flipped == Tableau.from_rows(flipped.rows), name, "size")
  check(flipped_pair == Pair.from_tableaux(flipped, flipped), name, "pair")
  check(flipped_pair.transposed() == pair, name, "round trip")
  Console.print("{name}: {numbers.size} values, tableau {halfway - start}, pair {end - halfway}")
}

fn main() {
  for kind in Kind.all { run(kind) }
}

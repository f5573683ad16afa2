// Transposes a tableau and a pair of a million numbers in several shapes, and prints the times.
import tableau { Pair, Tableau }

type Kind = one_row | one_column | square | hook | staircase
data WrongAnswer { kind: Kind, step: Text }

fn shape_of(kind: Kind) -> List<Int> {
  match kind {
    :one_row => [1_000_000]
    :one_column => List.filled(1_000_000, 1)
    :square => List.filled(1000, 1000)

    // Looking in every row for each column would take 250 billion steps here.
    :hook => [500_000] + List.filled(500_000, 1)
    :staircase => List.filled_by(1414, row => 1414 - row)
  }
}

// Numbers the cells from 1, in reading order.
fn numbered(shape: [Int]) -> Tableau<Int> {
  var rows = List<List<Int>>(), next = 1
  for size in shape {
    rows.push(List.filled_by(size, column => next + column))
    next += size
  }

  Tableau.from_rows(rows)
}

fn run(kind: Kind) {
  numbers = numbered(shape_of(kind))
  pair = Pair.from_tableaux(numbers, numbers)
  start = Clock.monotonic()
  flipped = numbers.transposed()
  halfway = Clock.monotonic()
  flipped_pair = pair.transposed()
  end = Clock.monotonic()

  for row, values in numbers.rows {
    for column, value in values {
      if flipped.rows[column][row] != value { fail WrongAnswer { kind, step: "values" } }
    }
  }

  if flipped != Tableau.from_rows(flipped.rows) { fail WrongAnswer { kind, step: "size" } }
  if flipped_pair != Pair.from_tableaux(flipped, flipped) {
    fail WrongAnswer { kind, step: "pair" }
  }

  if flipped_pair.transposed() != pair { fail WrongAnswer { kind, step: "round trip" } }
  Console.print("{kind}: {numbers.size} values, tableau {halfway - start}, pair {end - halfway}")
}

fn main() {
  for kind in Kind.all { run(kind) }
}

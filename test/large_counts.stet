// Counts the longest subsequences of large sequences, under limits on memory and time, and prints
// the times.
import big
import tableau { Direction, count_longest }
import tasks

data WrongAnswer { name: Text }

const megabyte = 1_000_000

fn count_within(memory: Int, name: Str, values: [Int], direction: Direction) -> big.Nat {
  start = Clock.monotonic()
  limits = tasks.Limits { cpu: :total(30s), memory }
  count = tasks.isolated(limits: limits, () => count_longest(values, direction))
  Console.print("{name}, {direction}: {count.bit_length()} bits in {Clock.monotonic() - start}")
  count
}

// Any of the first half can start a longest rising subsequence, and each starts a huge number.
fn wobble(half: Size) -> List<Int> {
  List.filled_by(half, i => -1 - i) + List.filled_by(half, i => i - 3 * (i % 3))
}

fn has_digits(count: big.Nat, size: Int, first: Str, last: Str) -> Bool {
  digits = count.decimal()
  digits.size == size and digits.starts_with(first) and digits.ends_with(last)
}

fn run_wobbles() {
  values = wobble(200_000)
  count = count_within(200 * megabyte, "wobble", values, :rising)
  if not has_digits(count, 27_871, "2573930179", "7250985728") {
    fail WrongAnswer { name: "wobble" }
  }

  // The counts in the middle of this one are huge, from whichever end they're made.
  both = values.reversed().map(x => -x - 1_000_000) + values
  square = count_within(400 * megabyte, "two wobbles", both, :rising)
  if square != count.mul(count) or not has_digits(square, 55_741, "6625116570", "7659689984") {
    fail WrongAnswer { name: "two wobbles" }
  }

  largest = count_within(500 * megabyte, "largest wobble", wobble(500_000), :rising)
  if largest.decimal().size != 69_669 { fail WrongAnswer { name: "largest wobble" } }
}

fn main() { run_wobbles() }

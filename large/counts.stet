// Counts the longest subsequences of large sequences, under limits on memory and time, and prints
// the times.
import big
import random
import tableau { Direction, count_longest }
import tasks
import ./harness { OverLimit, check, size_argument }
import ./orders { Order }

const megabyte = 1_000_000

fn count_within(memory: Int, name: Str, values: [Int], direction: Direction) -> big.Nat {
  start = Clock.monotonic()
  limits = tasks.Limits { cpu: :total(30s), memory }
  count = tasks.isolated(
    limits: limits,
    () => count_longest(values, direction),
  ) catch tasks.StopReport(_) {
    fail OverLimit { input: name, step: "count {direction}" }
  }

  Console.print("{name}, {direction}: {count.bit_length()} bits in {Clock.monotonic() - start}")
  count
}

fn run_plain(order: Order, direction: Direction) {
  name = "{order}"
  count = count_within(500 * megabyte, name, order.values(1_000_000), direction)
  if (order, direction) is (:reversed_ties, :falling) | (:swapped_pairs, :rising) {
    check(count.count_ones() == 1 and count.bit_length() == 500_001, name, "count {direction}")
  }
}

// Any of the first half can start a longest rising subsequence, and each starts a huge number.
fn wobble(half: Size) -> List<Int> {
  List.filled_by(half, i => -1 - i) + List.filled_by(half, i => i - 3 * (i % 3))
}

fn has_digits(count: big.Nat, size: Int, first: Str, last: Str) -> Bool {
  digits = count.decimal()
  digits.size == size and digits.starts_with(first) and digits.ends_with(last)
}

fn run_wobbles() {
  values = wobble(200_000)
  count = count_within(200 * megabyte, "wobble", values, :rising)
  check(has_digits(count, 27_871, "2573930179", "7250985728"), "wobble", "digits")

  // The counts in the middle of this one are huge, from whichever end they're made.
  both = values.reversed().map(x => -x - 1_000_000) + values
  square = count_within(400 * megabyte, "two wobbles", both, :rising)
  check(square == count.mul(count), "two wobbles", "square")
  check(has_digits(square, 55_741, "6625116570", "7659689984"), "two wobbles", "digits")

  largest = count_within(500 * megabyte, "largest wobble", wobble(500_000), :rising)
  check(largest.decimal().size == 69_669, "largest wobble", "digits")
}

const prime = 1_000_000_007

data Tally { size: Int, count: Int }

fn Tally.add(edit self, other: Tally) {
  if other.size > @size { self = other } else if other.size == @size { @count += other.count }
  @count %= prime
}

// Counts in another way, modulo a prime. A Fenwick tree over the values tallies the longest that
// end in each range of them.
fn count_modulo(values: [Int], direction: Direction) -> Int {
  sorted = values.sorted()
  var tree = List.filled(values.size + 1, Tally { size: 0, count: 0 })
  var all = Tally { size: 0, count: 1 }
  for value in values {
    less = sorted.partition_point(each => each < value)
    var node = if direction == :rising { less + 1 } else { values.size - less }
    var earlier = if direction == :rising { node } else { node - 1 }
    var tally = Tally { size: 0, count: 1 }
    while earlier > 0 {
      tally.add(tree[earlier])
      earlier -= earlier & -earlier
    }

    tally.size += 1
    all.add(tally)
    while node < tree.size {
      tree[node].add(tally)
      node += node & -node
    }
  }

  all.count
}

// In any order, a count takes under 500 bytes for each value, and is right.
fn run_mixes(size: Size) {
  var rng = random.new(1)
  for mix in orders.mixes() {
    values = mix.draw(edit rng, size)
    name = "{mix}"
    for direction in Direction.all {
      count = count_within(500 * size, name, values, direction)
      division = count.div_rem(big.Nat.from_u64(prime)) else panic("a prime isn't zero")
      expected = u64(count_modulo(values, direction))
      check(division.remainder.to_u64() == expected, name, "count {direction}")
    }
  }
}

// An argument sets the size of the mixed sequences.
fn main() {
  run_mixes(size_argument(200_000))
  run_wobbles()
  for order in orders.plain {
    for direction in Direction.all { run_plain(order, direction) }
  }
}

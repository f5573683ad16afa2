#!/bin/sh
# Expects `must not panic` to refuse the calls that README.md says it does. slow/refusals.sh has the
# ones on which the prover takes long to give up.
set -eu
. test/support/expect_refused.inc
. test/support/new_importer.inc

# These need a wrapper.
expect_refused <<'END'
import local/tableau { Cell, Tableau }

fn main() {
  var numbers = Tableau.of([2, 1, 3])
  _ = numbers.transposed()  // refused
  _ = numbers.reverse_insert(Cell { row: 1, column: 0 })  // refused
  _ = numbers.slide_out(Cell { row: 0, column: 0 })  // refused
}
END

expect_refused <<'END'
import local/tableau { Pair }

fn main() {
  var pair = Pair.of([2, 1, 3])
  _ = pair.pop()  // refused
  _ = pair.sequence()  // refused
  _ = pair.transposed()  // refused
  _ = pair.longest(:rising)  // refused
}
END

for call in 'Tableau<Int>.from_rows([[1]])' 'numbers.insert(2)' 'pair.push(2)'; do
  expect_refused <<END
import local/tableau { Pair, Tableau }

fn main() {
  var numbers = Tableau.of([2, 1, 3]), pair = Pair.of([2, 1, 3])
  _ = $call  // refused
  (numbers, pair) = (Tableau.new(), Pair.new())
}
END
done

# No wrapper helps a count.
for call in 'count_longest(values, :rising)' 'pair.count_longest(:rising)'; do
  expect_refused <<END
import local/tableau { Pair, count_longest }

fn wrapper(values: [Int], pair: Pair<Int>) {  // refused
  proved require values.size <= 3, pair.is_valid()
  claim never panics

  _ = $call
}

fn main() { wrapper([2, 1, 3], Pair.of([2, 1, 3])) }
END
done

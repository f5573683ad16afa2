#!/bin/sh
# The rest of test/refusals.sh, which takes some minutes. Run it from the package's folder.
set -eu
. test/support/expect_refused.inc
. test/support/new_importer.inc

# Expects a call to be refused in a wrapper that has a condition.
expect_wrapper_refused() {
  expect_refused <<END
import local/tableau { Pair, Tableau, best_together }

fn wrapper(values: [Int], edit numbers: Tableau<Int>, edit pair: Pair<Int>) {
  proved require $2
  claim never panics  // refused

  _ = $1
}

fn main() {
  values = [2, 1, 3]
  var numbers = Tableau.of(values), pair = Pair.of(values)
  if pair.insertion.size < 1 << 56 { wrapper(values, edit numbers, edit pair) }
}
END
}

# These need more than that.
expect_wrapper_refused 'numbers.insert(2)' 'numbers.is_valid()'
expect_wrapper_refused 'pair.push(2)' 'pair.is_valid()'
expect_wrapper_refused 'pair.push(2)' 'pair.insertion.size < 1 << 56'

# No wrapper helps the best k.
expect_wrapper_refused 'best_together(values, :rising, 2)' 'values.size <= 3'
expect_wrapper_refused 'pair.best_together(:rising, 2)' 'pair.is_valid()'

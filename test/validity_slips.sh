#!/bin/sh
# Tests the proof of test/validity.sh, by planting slips in a copy of the package for it to catch.
set -eu
. test/support/strict_copy.inc

# Usage: expect STATUS NAME [USE] < CODE
#
# Adds the code to tableau.stet, and any use of it to the top of call_everything. Expects the proof
# to end with the status, and unless that's `proved`, to blame the function that has the name.
expect() {
  expected=$1 name=$2 use=${3-}
  copy_package
  cat >> tableau.stet
  sed -i "/^fn call_everything<.*{\$/a\\  $use" proved.stet
  make_strict

  ended=$proved
  prove_strictly > report.txt 2>&1 || ended=$?
  [ "$ended" = "$expected" ] || give_up "with $name, the proof ended with $ended and not $expected"

  # A report has a function's name in backticks, perhaps with its types.
  if [ "$expected" != "$proved" ]; then
    grep -q "\`$name[\`<]" report.txt || give_up "with $name, the proof blamed something else"
  fi
}

give_up() {
  cat report.txt
  echo "$1"
  exit 1
}

# These make an invalid tableau or pair even of Ints, so they're caught though nothing uses them.
expect $unproved Tableau.slip_of_order <<'END'
pub fn Tableau.slip_of_order(take values: List<T>) -> Tableau<T> {
  if values.is_empty() { return Tableau.new() }
  size = values.size
  Tableau { rows: [values], size }
}
END

expect $unproved slip_of_size <<'END'
pub fn slip_of_size() -> List<Tableau<Int>> {
  var tableau = Tableau<Int>.new()
  tableau.size = 1
  [tableau]
}
END

expect $unproved Pair.slip_of_shape <<'END'
pub fn Pair.slip_of_shape(take insertion: Tableau<T>) -> Pair<T> {
  Pair { insertion, recording: Tableau.new() }
}
END

# These are sound for Ints, but let a NaN in. Each is refused until it's listed, and then too.
expect_nan_caught() {
  slip=$(cat)
  echo "$slip" | expect $unlisted "$1"
  echo "$slip" | expect $unproved "$1" "$2"
}

expect_nan_caught Tableau.slip_single '_ = Tableau<T>.slip_single(values[0])' <<'END'
pub fn Tableau.slip_single(take v: T) -> Tableau<T> { Tableau { rows: [[v]], size: 1 } }
END

expect_nan_caught Tableau.slip_seed 'var t = Tableau<T>.new(); t.slip_seed(values[0])' <<'END'
pub fn Tableau.slip_seed(edit self, take value: T) {
  if not @rows.is_empty() { return }
  @rows = [[value]]
  @size = 1
}
END

expect_nan_caught Pair.slip_seed 'var p = Pair<T>.new(); p.slip_seed(values[0])' <<'END'
pub fn Pair.slip_seed(edit self, take value: T) {
  if @recording.size > 0 { return }
  self = Pair {
    insertion: Tableau { rows: [[value]], size: 1 },
    recording: Tableau { rows: [[1]], size: 1 },
  }
}
END

# It isn't enough for just one of its types to be a float.
expect $unlisted Tableau.slip_other '_ = Tableau.of(values).slip_other(1)' <<'END'
pub fn Tableau.slip_other<T: Ordered, U: Ordered + Owned>(
  self,
  take value: U,
  _cell: Cell = Cell { row: 0, column: 0 },
) -> Tableau<U> {
  Tableau { rows: [[value]], size: 1 }
}
END

# A table is a call too, and so is a trait's method.
expect $unlisted slip_table <<'END'
pub table slip_table<T: Ordered + Copy>(value: T) -> Tableau<T> {
  _ => Tableau { rows: [[value]], size: 1 }
}
END

expect $unlisted slip_reset <<'END'
pub trait Slippery { slip_reset(edit self) }

Tableau<T: Ordered> is Slippery {
  fn slip_reset(edit self) { self = Tableau.new() }
}
END

# A sound call gets through, once it's listed.
expect $proved Tableau.sound_single '_ = Tableau<T>.sound_single(values[0])' <<'END'
pub fn Tableau.sound_single(take v: T) -> Tableau<T> fails UnorderedValue {
  if not has_order(v) { fail UnorderedValue {} }
  Tableau { rows: [[v]], size: 1 }
}
END

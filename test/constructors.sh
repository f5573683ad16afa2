#!/bin/sh
# Proves that no code in the package can make a tableau or a pair that isn't valid.
#
# Only a claim on a type covers all the code that makes one, whatever that code claims itself. But
# importers would have to prove such a claim again, so it's added here, to a copy.
set -eu

strict=$(mktemp -d)
trap 'rm -rf "$strict"' EXIT
cp -R ./*.stet proofs "$strict"
cd "$strict"

sed -i '/^  claim every pub method {$/i\  claim @is_valid()' tableau.stet pair.stet
grep -qx '  claim @is_valid()' tableau.stet
grep -qx '  claim @is_valid()' pair.stet

# These are slow to prove, and the package's own proof has them. Floats stay, for the sake of NaN.
sed -i -E '/^  claim never panics/d; /^pub fn for_(texts|tuples|records)\(/d' ./*.stet

stet prove --thorough

# Adds the function that's on standard input, and expects the same proof to fail there.
expect_caught() {
  cat sound.txt - > tableau.stet

  # 3 means that the code compiles, and a claim isn't proved.
  status=0
  stet prove --thorough > report.txt 2>&1 || status=$?
  if [ "$status" != 3 ] || ! grep -qF "\`$1\`" report.txt; then
    cat report.txt
    echo "$1 wasn't caught"
    exit 1
  fi
}

cp tableau.stet sound.txt

expect_caught Tableau.slip_of_order <<'END'
pub fn Tableau.slip_of_order(take values: List<T>) -> Tableau<T> {
  if values.is_empty() { return Tableau.new() }
  size = values.size
  Tableau { rows: [values], size }
}
END

expect_caught slip_of_size <<'END'
pub fn slip_of_size() -> List<Tableau<Int>> {
  var tableau = Tableau<Int>.new()
  tableau.size = 1
  [tableau]
}
END

expect_caught Pair.slip_of_shape <<'END'
pub fn Pair.slip_of_shape(take insertion: Tableau<T>) -> Pair<T> {
  Pair { insertion, recording: Tableau.new() }
}
END

# These three are sound for Ints, but let a NaN in.
expect_caught Tableau.single <<'END'
pub fn Tableau.single(take v: T) -> Tableau<T> { Tableau { rows: [[v]], size: 1 } }
END

expect_caught Tableau.seed <<'END'
pub fn Tableau.seed(edit self, take value: T) {
  if not @rows.is_empty() { return }
  @rows = [[value]]
  @size = 1
}
END

expect_caught Pair.seed <<'END'
pub fn Pair.seed(edit self, take value: T) {
  if @recording.size > 0 { return }
  self = Pair {
    insertion: Tableau { rows: [[value]], size: 1 },
    recording: Tableau { rows: [[1]], size: 1 },
  }
}
END

#!/bin/sh
# Proves that no code in the package can make a tableau or a pair that isn't valid.
#
# Only a claim on a type covers all the code that makes one, whatever that code claims itself. But
# importers would have to prove such a claim again, so it's added here, to a copy.
#
# Generic code that nothing calls is only proved for Ints, which have no NaN. So this also fails
# unless the prover says that it proved each of the package's calls for floats.
set -eu

package=$PWD
strict=$(mktemp -d)
trap 'rm -rf "$strict"' EXIT
cp -R proofs "$strict"
cd "$strict"

# The prover lists the types that it proved a claim for. So this starts the body of each function
# that isn't private, or only for proofs, with an empty claim, and the function's name.
mark_calls() {
  awk '
    { line = $0; at = 1 }
    !/^ *\/\/|^((inline|simd) )*(fn|table) |(spec|proof) fn / &&
        match(line, /(fn|table) [A-Za-z0-9_.]+[<(]/) {
      at = RSTART
      name = substr(line, at, RLENGTH - 1)
      sub(/.* /, "", name)
      match(line, /^ */)
      indent = substr(line, 1, RLENGTH) "  "
    }
    name != "" {
      for (; at <= length(line); at++) {
        letter = substr(line, at, 1)
        depth += (letter == "(") - (letter == ")")
        if (letter != "{" || depth > 0) continue
        print substr(line, 1, at) "\n" indent "claim true  // marks " name
        line = indent substr(line, at + 2)
        name = ""
        break
      }
    }
    { print line }
  ' "$1"
}

# Copies the package, and adds some code to tableau.stet and a line to proved.stet's list of calls.
copy_strictly() {
  cp "$package"/*.stet .
  cp "$package"/proofs/*.stet proofs
  printf '%s\n' "$1" >> tableau.stet
  sed -i "/^fn call_everything<.*{\$/a\\  $2" proved.stet

  sed -i '/^  claim every pub method {$/i\  claim @is_valid()' tableau.stet pair.stet
  grep -qx '  claim @is_valid()' tableau.stet
  grep -qx '  claim @is_valid()' pair.stet

  # These are slow to prove, and the package's own proof has them. Floats stay, for the sake of NaN.
  sed -i -E '/^  claim never panics/d; /^pub fn for_(texts|tuples|records)\(/d' ./*.stet

  for file in tableau.stet $(grep -l '^part of tableau' ./*.stet proofs/*.stet); do
    mark_calls "$file" > marked.txt
    mv marked.txt "$file"
  done
}

# Returns 3 if the code compiles, and a claim isn't proved. Returns 4 if a call isn't listed.
prove_strictly() {
  stet prove --thorough || return
  stet prove --thorough proved.stet -v > verdicts.txt 2>&1 || return
  grep -n '^ *claim true  // marks ' *.stet proofs/*.stet > marks.txt || return

  status=0
  while IFS=: read -r file line mark; do
    verdict=$(grep "^$file:$line: proved" verdicts.txt) || verdict='instances: none'

    # A function that isn't generic has no instances. A size or a failure needn't be a float.
    if echo "$verdict" | grep 'instances:' | grep -Eqv '<F64(, (F64|Never|[0-9]+))*>'; then
      echo "$file: \`${mark##* }\` isn't proved for floats. Call it from call_everything."
      status=4
    fi
  done < marks.txt
  return "$status"
}

copy_strictly '' ''
prove_strictly

# Adds the code that's on standard input, and lists any call that's given. Expects the same proof to
# end with a status, and to blame a function unless that's 0.
expect() {
  copy_strictly "$(cat)" "${3-}"
  ended=0
  prove_strictly > report.txt 2>&1 || ended=$?
  if [ "$ended" != "$1" ] || { [ "$1" != 0 ] && ! grep -q "\`$2[\`<]" report.txt; }; then
    cat report.txt
    echo "with $2, the proof ended with $ended and not $1, or blamed something else"
    exit 1
  fi
}

proved=0
unproved=3
unlisted=4

expect $unproved Tableau.slip_of_order <<'END'
pub fn Tableau.slip_of_order(take values: List<T>) -> Tableau<T> {
  if values.is_empty() { return Tableau.new() }
  size = values.size
  Tableau { rows: [values], size }
}
END

expect $unproved slip_of_size <<'END'
pub fn slip_of_size() -> List<Tableau<Int>> {
  var tableau = Tableau<Int>.new()
  tableau.size = 1
  [tableau]
}
END

expect $unproved Pair.slip_of_shape <<'END'
pub fn Pair.slip_of_shape(take insertion: Tableau<T>) -> Pair<T> {
  Pair { insertion, recording: Tableau.new() }
}
END

# These are sound for Ints, but let a NaN in. Each is refused until it's listed, and then too.
expect_nan_caught() {
  slip=$(cat)
  echo "$slip" | expect $unlisted "$1"
  echo "$slip" | expect $unproved "$1" "$2"
}

expect_nan_caught Tableau.slip_single '_ = Tableau<T>.slip_single(values[0])' <<'END'
pub fn Tableau.slip_single(take v: T) -> Tableau<T> { Tableau { rows: [[v]], size: 1 } }
END

expect_nan_caught Tableau.slip_seed 'var t = Tableau<T>.new(); t.slip_seed(values[0])' <<'END'
pub fn Tableau.slip_seed(edit self, take value: T) {
  if not @rows.is_empty() { return }
  @rows = [[value]]
  @size = 1
}
END

expect_nan_caught Pair.slip_seed 'var p = Pair<T>.new(); p.slip_seed(values[0])' <<'END'
pub fn Pair.slip_seed(edit self, take value: T) {
  if @recording.size > 0 { return }
  self = Pair {
    insertion: Tableau { rows: [[value]], size: 1 },
    recording: Tableau { rows: [[1]], size: 1 },
  }
}
END

# It isn't enough for just one of its types to be a float.
expect $unlisted Tableau.slip_other '_ = Tableau.of(values).slip_other(1)' <<'END'
pub fn Tableau.slip_other<T: Ordered, U: Ordered + Owned>(
  self,
  take value: U,
  _cell: Cell = Cell { row: 0, column: 0 },
) -> Tableau<U> {
  Tableau { rows: [[value]], size: 1 }
}
END

# A table is a call too, and so is a trait's method.
expect $unlisted slip_table <<'END'
pub table slip_table<T: Ordered + Copy>(value: T) -> Tableau<T> {
  _ => Tableau { rows: [[value]], size: 1 }
}
END

expect $unlisted slip_reset <<'END'
pub trait Slippery { slip_reset(edit self) }

Tableau<T: Ordered> is Slippery {
  fn slip_reset(edit self) { self = Tableau.new() }
}
END

# A sound call gets through, once it's listed.
expect $proved Tableau.sound_single '_ = Tableau<T>.sound_single(values[0])' <<'END'
pub fn Tableau.sound_single(take v: T) -> Tableau<T> fails UnorderedValue {
  if not has_order(v) { fail UnorderedValue {} }
  Tableau { rows: [[v]], size: 1 }
}
END

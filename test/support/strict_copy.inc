# For other scripts to source. Moves to a new folder, for making and proving a *strict* copy of the
# package, in which `is_valid` is a claim on the types Tableau and Pair.
package=$PWD
strict=$(mktemp -d)
trap 'rm -rf "$strict"' EXIT
cp -R proofs "$strict"
cd "$strict"

# The statuses that prove_strictly returns. Any other means that the copy is broken.
proved=0
unproved=3  # The copy compiles, and a claim isn't proved. `stet prove` chose this number.
unlisted=4  # A call isn't proved for floats, because call_everything doesn't make it.

# Copies the package's source, in place of any earlier copy.
copy_package() {
  cp "$package"/*.stet .
  cp "$package"/proofs/*.stet proofs
}

# Rewrites the copy.
make_strict() {
  claim_validity_on_types
  drop_slow_claims
  mark_calls
}

# Each of the two types has one claim on its methods, and the new claim goes above that.
claim_validity_on_types() {
  for file in tableau.stet pair.stet; do
    sed -i '/^  claim every pub method {$/i\  claim @is_valid()' "$file"
    grep -qx '  claim @is_valid()' "$file"
  done
}

# The package's own proof has these. Floats stay, for the sake of NaN.
drop_slow_claims() {
  sed -i -E '/^  claim never panics/d; /^pub fn for_(texts|tuples|records)\(/d' ./*.stet
}

# Marks the calls in tableau.stet and all its parts.
mark_calls() {
  for file in tableau.stet $(grep -l '^part of tableau' ./*.stet proofs/*.stet); do
    awk -f "$package/test/support/mark_calls.awk" "$file" > marked.txt
    mv marked.txt "$file"
  done
}

# Proves the copy, and checks that the proof covered each marked call for floats.
prove_strictly() {
  stet prove --thorough || return
  stet prove --thorough proved.stet -v > verdicts.txt 2>&1 || return
  grep -n '^ *claim true  // marks ' *.stet proofs/*.stet > marks.txt || return

  status=$proved
  while IFS=: read -r file line mark; do
    if ! is_proved_for_floats "$file:$line"; then
      echo "$file: \`${mark##* }\` isn't proved for floats. Call it from call_everything."
      status=$unlisted
    fi
  done < marks.txt
  return "$status"
}

# Reads the verdict on the claim at FILE:LINE, such as "proved (for these instances: f<F64>, …)".
is_proved_for_floats() {
  verdict=$(grep "^$1: proved" verdicts.txt) || return

  # A function that isn't generic has no instances. Any other needs one whose types are all F64,
  # apart from a failure (Never) or a size (a number).
  ! echo "$verdict" | grep 'instances:' | grep -Eqv '<F64(, (F64|Never|[0-9]+))*>'
}

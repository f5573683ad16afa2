# Prints a Stet file with a *mark* at the start of each call's body: `claim true  // marks NAME`.
# The prover lists the types that it proved a claim for, so a mark shows the call's types.
#
# A call is any function or table that a user could reach: a public one, or a method of a trait.

# `line` is what's left to print, and `at` is where to look in it for the start of a body.
{ line = $0; at = 1 }

{
  is_comment = line ~ /^ *\/\//

  # A private one has no `pub` before it, and isn't indented as a trait's method is.
  is_private = line ~ /^((inline|simd) )*(fn|table) /
  is_for_proofs = line ~ /(spec|proof) fn /
}

# A call's signature begins with its keyword and its name, and then its types or its parameters.
!is_comment && !is_private && !is_for_proofs && match(line, /(fn|table) [A-Za-z0-9_.]+[<(]/) {
  at = RSTART
  name = substr(line, at, RLENGTH - 1)
  sub(/.* /, "", name)  # This drops the keyword.

  # The body is indented one step further than the signature.
  match(line, /^ */)
  indent = substr(line, 1, RLENGTH) "  "
}

# `name` is set until the body starts, which may be some lines later. That's at the first brace
# outside all parentheses, since a parameter's default can have braces too.
name != "" {
  for (; at <= length(line); at++) {
    letter = substr(line, at, 1)
    depth += (letter == "(") - (letter == ")")
    if (letter != "{" || depth > 0) continue
    print substr(line, 1, at) "\n" indent "claim true  // marks " name

    # A body that was on the same line moves below the mark.
    line = indent substr(line, at + 2)
    name = ""
    break
  }
}

{ print line }

#!/bin/sh
# Proves that no constructor, edit or other call can make a tableau or a pair that isn't valid.
#
# Only a claim on a type covers all the code that makes or edits one, whatever that code claims
# itself. But importers would have to prove such a claim again, so it's added here, to a copy.
#
# Generic code that nothing calls is only proved for Ints, which have no NaN. So this also fails
# unless the prover says that it proved each of the package's calls for floats.
set -eu
. test/support/strict_copy.inc

copy_package
make_strict
prove_strictly

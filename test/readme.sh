#!/bin/sh
# Runs each example in README.md as a user would, and expects it to print what its comments show.
set -eu
. test/support/new_importer.inc

# This writes the lines of each block of Stet code to example1.txt, example2.txt and so on.
awk '
  /^```stet$/ { file = "example" ++count ".txt"; next }
  /^```$/ { file = "" }
  file != "" { print > file }
' "$package/README.md"

for example in example*.txt; do
  cp "$example" src/main.stet
  stet run src/main.stet > printed.txt
  sed -n 's|^ *Console\.print(.*) *// ||p' "$example" | diff - printed.txt
done

#!/bin/sh
# Builds and runs each program in large/. Their limits are for an optimized build, which they
# wouldn't get as scripts in this folder.
set -eu

built=$(mktemp -d)
trap 'rm -rf "$built"' EXIT
programs=$(grep -l '^fn main()' large/*.stet)
for program in $programs; do
  echo "$program"
  stet build "$program" -o "$built/program"
  "$built/program"
done

#!/bin/sh
# Does just as README.md says under `must not panic`, and expects to be released.
set -eu
. test/new_importer.inc

sed -n '/^must not panic$/,/^```$/p' "$package/README.md" | sed '$d' > src/main.stet
[ -s src/main.stet ] || { echo "README.md has no example with \`must not panic\`"; exit 1; }
stet release
[ "$(out/main)" = '[[2, 2], [3]]' ]

#!/bin/sh
# Runs limits/counts.stet. Its limits are for an optimized build, which a script here wouldn't get.
set -eu

built=$(mktemp -d)
trap 'rm -rf "$built"' EXIT
stet build limits/counts.stet -o "$built/counts"
"$built/counts"

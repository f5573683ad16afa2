#!/bin/sh
# Runs limits/best.stet. Its limits are for an optimized build, which a script here wouldn't get.
set -eu

built=$(mktemp -d)
trap 'rm -rf "$built"' EXIT
stet build limits/best.stet -o "$built/best"
"$built/best"

#!/bin/sh
# Runs bench/audit.stet, whose time limit is for a built program. A .stet script would get a
# development build, which is several times slower.
set -eu
out=$(mktemp -d)
trap 'rm -rf "$out"' EXIT
stet build bench/audit.stet -o "$out/audit"
"$out/audit"

#!/bin/sh
# Runs tests/audit_time.stet, whose time limit is for an optimized build. As a script in
# test/, it would get a development build, which is several times slower.
set -eu
out=$(mktemp -d)
trap 'rm -rf "$out"' EXIT
stet build tests/audit_time.stet -o "$out/audit"
"$out/audit"

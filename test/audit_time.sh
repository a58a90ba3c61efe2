#!/bin/sh
# Runs audit_time/main.stet, whose time limit is for an optimized build. As a script directly in
# test/, it would get a development build, which is several times slower.
set -eu
out=$(mktemp -d)
trap 'rm -rf "$out"' EXIT
stet build test/audit_time/main.stet -o "$out/audit"
"$out/audit"

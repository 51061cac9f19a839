#!/bin/sh
# Runs the example in README.md with the built program, $PROGRAM. Only the times may differ.
set -eu

erasure() { "$PROGRAM" "$@"; }
without_times() { sed -E 's/[0-9-]{10}T[0-9:]{8}Z/TIME/g'; }

sed -n '/^    \$ /,/^$/s/^    //p' "$(dirname "$0")/../README.md" > example
sed -n 's/^\$ //p' example > commands
test -s commands

. ./commands > printed 2>&1
grep -v '^\$ ' example | without_times > expected
without_times < printed | diff expected -

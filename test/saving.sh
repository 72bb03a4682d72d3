#!/bin/sh
# Saves an index in places that the simulated machine doesn't have.
set -eu
examples=$(dirname "$0")/../examples

expect_error() {
  code=0
  "$@" 2> error || code=$?
  [ "$code" = 2 ] || { echo "exit code $code, not 2: $*" >&2; exit 1; }
}

# The summary goes to standard output, so the index can't.
expect_error "$PROGRAM" index "$examples/minerals.txt" /dev/stdout > printed.idx
[ ! -s printed.idx ]

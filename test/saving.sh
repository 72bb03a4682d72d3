#!/bin/sh
# Saves an index in places that the simulated machine doesn't have.
set -eu
examples=$(dirname "$0")/../examples

expect_error() {
  code=0
  "$@" 2> error || code=$?
  [ "$code" = 2 ] || { echo "exit code $code, not 2: $*" >&2; exit 1; }
}

# The summary goes to standard output, so the index can't.
expect_error "$PROGRAM" index "$examples/minerals.txt" /dev/stdout > printed.idx
[ ! -s printed.idx ]

# Output that's lost is an error like any other.
expect_error "$PROGRAM" index "$examples/minerals.txt" minerals.idx > /dev/full
expect_error "$PROGRAM" identify minerals.idx "$examples/sand.txt" > /dev/full

# A measurement takes the index's name while the library is being read. The library is more than a
# pipe holds, so the command has begun to read it by then, and it can't have finished.
slow_library() {
  for _ in $(seq 1000); do cat "$examples/minerals.txt"; done
  cp "$examples/sand.txt" taken
}

slow_library | expect_error "$PROGRAM" index /dev/stdin taken
cmp "$examples/sand.txt" taken

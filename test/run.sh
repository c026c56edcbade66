#!/bin/sh
# Runs the example through the built program, $PROGRAM, and then reads its state in a second run.
set -eu
examples=$(dirname "$0")/../examples

code=0
"$PROGRAM" db "$examples/tighten.txt" > out || code=$?
diff "$examples/tighten.out" out
[ "$code" = 1 ]  # One of its writes is refused.

tail -n 3 out > expected
echo status | "$PROGRAM" db | diff expected -

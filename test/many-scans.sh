#!/bin/sh
# However many scans there have been, a start takes at most three times what it does with none.
set -eu
. "$(dirname "$0")/timing"

# Makes the folder `fresh`, from the lines on standard input.
publish() {
  rm -rf fresh
  { echo begin; cat; echo commit; } > script
  measure fresh script
}

# Runs the commands in $3, $2 times over, on a copy of it. $1 says what it holds.
try() {
  rm -rf db
  cp -R fresh db
  numbered "$2" "$3" | tr ';' '\n' > script
  measure db script
  expect_quick_start "with $1, after $2 times $(echo "$3" | cut -c 1-60)" db fresh
}

numbered 50000 "put pkg-N license=MIT maintainers=ann,bob" | publish
try "plain packages" 20 "add-rule n distinct-names;finish n;drop-rule n"

[ $failures = 0 ]

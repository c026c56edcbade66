#!/bin/sh
# Rules that are added during a large transaction take at most three times the memory of none.
set -eu
. "$(dirname "$0")/timing"
size=50000

# Runs the transaction on standard input, with its rules and without. $1 describes it.
try() {
  { echo begin; cat; echo commit; } > script
  grep -v '^add-rule\|^drop-rule' script > plain
  rm -rf db
  measure db plain
  limit=$((3 * kb))
  rm -rf db
  measure db script
  expect_at_most "KB with $1" $kb $limit
}

# Prints the commands in $2, $1 times over, with N as 0, 1 and so on.
rounds() { for i in $(seq 0 $(($1 - 1))); do echo "$2" | sed "s/N/$i/g" | tr ';' '\n'; done; }

numbered $size "put pkg-N m=a" > puts

rounds 10 "add-rule rN distinct-names;drop-rule rN" | cat puts - > lines
try "ten dropped rules" < lines
rounds 10 "add-rule rN distinct-names where t=N" | cat puts - > lines
try "ten scoped rules" < lines

[ $failures = 0 ]

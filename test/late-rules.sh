#!/bin/sh
# Rules that are added during a large transaction take at most three times the memory of none.
set -eu
. "$(dirname "$0")/helpers"
. "$(dirname "$0")/timing"
size=50000

# Runs the transaction on standard input, with its rules and without. $1 describes it.
try() {
  { echo begin; cat; echo commit; } > script
  grep -v '^add-rule\|^drop-rule' script > plain
  rm -rf db
  measure db plain
  limit=$((3 * kb))
  rm -rf db
  measure db script
  expect_at_most "KB with $1" $kb $limit
}

# Prints the commands in $2, $1 times over, with N as 0, 1 and so on.
rounds() { for i in $(seq 0 $(($1 - 1))); do echo "$2" | sed "s/N/$i/g" | tr ';' '\n'; done; }

numbered $size "put pkg-N m=a" > puts

rounds 10 "add-rule rN distinct-names;drop-rule rN" | cat puts - > lines
try "ten dropped rules" < lines
rounds 10 "add-rule rN distinct-names where t=N" | cat puts - > lines
try "ten scoped rules" < lines
rounds 10 "add-rule rN at-least 2 m unless t=N" | cat puts - > lines
try "ten rules that every write breaks" < lines

for rule in "distinct-names" "distinct-names unless t=N" "at-least 2 m" "only m b"; do
  rounds 40 "add-rule rN $rule;drop-rule rN" | cat puts - > lines
  try "40 dropped rules of $rule" < lines
done

# Each rule may find a different version of every package, or none yet.
for i in $(seq 10); do
  numbered $size "put pkg-N m=$i"
  echo "add-rule r$i distinct-names where m=$i"
done > lines
try "ten rules between rewrites" < lines
rounds 10 "add-rule rN distinct-names" | cat - puts > lines
try "ten rules before the writes" < lines

# These rules have violators to account for at the commit, and twins to keep track of.
numbered $((size / 2)) "put p-N m=a" "put p_N m=a" > twins
rounds 10 "add-rule rN distinct-names unless t=N" | cat twins - > lines
try "ten rules over pairs of twins" < lines
for dashes in "" - -- --- ---- _ __ ___ ____ .; do numbered $((size / 10)) "put p${dashes}N"; done > twins
rounds 30 "add-rule rN distinct-names unless t=N;drop-rule rN" | cat twins - > lines
try "30 dropped rules over many twins" < lines

expect_no_failures

#!/bin/sh
# However many scans there have been, a start takes at most three times what it does with none.
set -eu
. "$(dirname "$0")/helpers"
. "$(dirname "$0")/timing"

# Makes the folder `fresh`, from the lines on standard input.
publish() {
  rm -rf fresh
  { echo begin; cat; echo commit; } > script
  measure fresh script
}

# Runs the commands in $3, $2 times over, on a copy of it. $1 says what it holds.
try() {
  rm -rf db
  cp -R fresh db
  numbered "$2" "$3" | tr ';' '\n' > script
  measure db script
  expect_quick_start "with $1, after $2 times $(echo "$3" | cut -c 1-60)" db fresh
}

numbered 50000 "put pkg-N license=MIT maintainers=ann,bob" | publish
try "plain packages" 20 "add-rule n distinct-names;finish n;drop-rule n"
try "plain packages" 20 "add-rule n at-least 3 maintainers;scan n 40000;drop-rule n"
try "plain packages" 20 "add-rule n only license MIT;finish n 100000;drop-rule n;put more"
try "plain packages" 2000 "add-rule n distinct-names where t=x;drop-rule n"

# The scans may also be spread over many runs, with the drops in others.
rm -rf db
cp -R fresh db
for _ in $(seq 15); do
  for line in "add-rule n distinct-names" "finish n" "drop-rule n"; do
    echo "$line" | "$PROGRAM" db > out
  done
done

expect_quick_start "after scans in separate runs" db fresh

numbered 5000 "put p-N" "put p_N" "put p.N" "put p+N" "put p--N" "put p__N" "put p..N" | publish
try "sets of twins" 10 "add-rule n distinct-names where t=x;finish n;drop-rule n"

values=$(seq -s , 1000 1499)
numbered 1000 "put pkg-N v=$values" | publish
try "wide packages" 40 "add-rule n only v $values;finish n;drop-rule n"

numbered 10000 "put $(numbered 100 é | tr -d '\n')-N" | publish
try "long names" 15 "add-rule n distinct-names;finish n;drop-rule n"

expect_no_failures

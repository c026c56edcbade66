#!/bin/sh
# Runs each of README.md's examples as it's written, and expects the output that's shown after it.
set -eu
mkdir tmp
ln -s "$PROGRAM" tmp/main

# Saves each block of code that starts with tmp/main as example-N, and the next as example-N.out.
awk '/^    / && !in_block {
    if (/^    tmp\/main /) file = "example-" ++count
    else file = file ~ /[0-9]$/ ? file ".out" : ""
  }
  { in_block = /^    / }
  in_block && file { print substr($0, 5) > file }' "$(dirname "$0")/../README.md"

for expected in example-*.out; do
  sh "${expected%.out}" > out || [ $? = 1 ]  # An example may show a refusal.
  diff "$expected" out
done

#!/bin/sh
# A scope doesn't make a large commit, or a start that replays it, more than a few times slower.
set -eu
. "$(dirname "$0")/helpers"
. "$(dirname "$0")/timing"
size=10000

# Runs the script on standard input, with its clauses and without. $1 describes it.
try() {
  cat > script
  sed 's/ \(where\|unless\) .*//' script > unscoped
  rm -rf db plain
  measure plain unscoped
  limit=$((5 * ms + 200))
  measure db script
  expect_at_most "ms for $1" $ms $limit
  expect_quick_start "after $1" db plain
}

# Commits p-N and p_N, and then a transaction of these lines. One with N stands for many.
transaction() {
  echo begin
  numbered $size "put p-N" "put p_N"
  printf 'commit\nbegin\n'
  for line; do
    case $line in *N*) numbered $size "$line" ;; *) echo "$line" ;; esac
  done

  echo commit
}

rule="add-rule n distinct-names where t=x"
transaction "put p.N t=x" "$rule" "set p-N t=x" "delete p.N" > lines
try "entries that deleted twins excuse" < lines

printf 'finish n\nviolations n\n' | "$PROGRAM" db | sed -n 's/^  //p' > listed
numbered $size p-N p_N | LC_ALL=C sort | cmp - listed

# Tries a transaction as it is, and with punctuation for its digits, which makes all its names twins.
try_both() {
  transaction "$@" > lines
  try "$*" < lines
  tr 0-9 '!%&()*+/;<' < lines > twins
  try "$*, all as twins" < twins
}

for undo in "get p.N" "set p.N t=" "delete p.N"; do
  try_both "put p.N t=x" "$rule" "set p-N t=x" "$undo"
  try_both "put p+N" "put p.N t=x" "$rule" "set p-N t=x" "set p_N t=x" "$undo"
  try_both "put p+N" "delete p+N" "put p.N t=x" "$rule" "set p-N t=x" "$undo"
done

try_both "put p.N" "add-rule n distinct-names unless t=x" "set p_N t=x" "delete p.N"

expect_no_failures

#!/bin/sh
# A scope doesn't make a large commit, or a start that replays it, more than a few times slower.
set -eu
. "$(dirname "$0")/timing"
size=20000

# Runs the script on standard input, with its clauses and without. $1 describes it.
try() {
  cat > script
  sed 's/ \(where\|unless\) .*//' script > unscoped
  rm -rf db plain
  measure plain unscoped
  limit=$((5 * ms + 200))
  measure db script
  expect_at_most "ms for $1" $ms $limit
  expect_quick_start "after $1" db plain
}

{
  echo begin
  numbered $size "put p-N" "put p_N"
  printf 'commit\nbegin\n'
  numbered $size "put p.N t=x"
  echo "add-rule n distinct-names where t=x"
  numbered $size "set p-N t=x" "delete p.N"
  echo commit
} > lines
try "entries that deleted twins excuse" < lines

printf 'finish n\nviolations n\n' | "$PROGRAM" db | sed -n 's/^  //p' > listed
numbered $size p-N p_N | LC_ALL=C sort | cmp - listed

[ $failures = 0 ]

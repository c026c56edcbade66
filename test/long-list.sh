#!/bin/sh
# Allows only the accounts on a long list. That takes a second or two if each value is looked up,
# and minutes if the list is searched for it.
set -eu

awk 'BEGIN {
  size = 200000
  print "begin"
  for (i = 0; i < size; i++) printf "put pkg-%d maintainers=user%06d,user%06d\n", i, 2 * i, 2 * i + 1
  print "commit"
  printf "add-rule verified only maintainers user000001"
  for (i = 2; i < 2 * size; i++) printf ",user%06d", i
  print "\nfinish verified"
}' > script
timeout 45 "$PROGRAM" db script > out

echo "violations verified" | timeout 45 "$PROGRAM" db > out
printf 'rule verified: scan complete, 1 violation to fix\n  pkg-0\n' | diff - out

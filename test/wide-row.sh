#!/bin/sh
# Edits a package that has 400,000 forbidden values. That takes a second or two if each is looked up
# in the old version, and minutes if that's searched for it.
set -eu

awk 'BEGIN {
  printf "put a license=L0"
  for (i = 1; i < 400000; i++) printf ",L%d", i
  print "\nadd-rule lic only license MIT\nset a version=2\nset a license=L1,GPL"
}' > script

code=0
timeout 45 "$PROGRAM" db script > out || code=$?
[ $code = 1 ]
tail -n 2 out > edits
printf 'wrote a\nrefused: a would break rule lic further\n' | diff - edits

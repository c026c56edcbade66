#!/bin/sh
# Settles 50,000 pairs of twins in one transaction, in the middle of a scan. It gives one of each
# pair a new name that's behind the scan, and respells the other.
set -eu
size=50000

awk -v size=$size 'BEGIN {
  print "begin"
  for (i = 0; i < size; i++) print "put pkg-" i " m=ann" i "\nput pkg_" i " m=eve" i
  print "commit\nadd-rule one at-least 1 m\nadd-rule names distinct-names\nscan names " size
  print "begin"
  for (i = 0; i < size; i++) print "rename pkg_" i " eve-" i "\nrename pkg-" i " pkg." i
  print "commit\nfinish names " size
}' > script
timeout 45 "$PROGRAM" db script > out
[ "$(tail -n 1 out)" = "rule names: valid" ]

echo list | timeout 45 "$PROGRAM" db > out
awk -v size=$size 'BEGIN {
  for (i = 0; i < size; i++) print "eve-" i " m=eve" i "\npkg." i " m=ann" i
}' | LC_ALL=C sort | cmp - out

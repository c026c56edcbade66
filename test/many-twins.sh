#!/bin/sh
# Lets 120,000 twins stay outside a rule's scope. That takes a few seconds if the covered ones are
# looked up, and many minutes if all are searched for them.
set -eu

awk 'function twin(n,  name) {
  for (name = "a"; n > 0; n = int(n / 4)) name = name substr("-._+", n % 4 + 1, 1)
  return name
}
function publish(from, to) { for (i = from; i < to; i++) print "put " twin(i) " legacy=yes" }
BEGIN {
  size = 40000
  print "begin"
  for (i = 0; i < size; i++) print "put " twin(i)
  print "commit\nadd-rule first distinct-names unless legacy=yes\nfinish first\ncheck first\nbegin"
  publish(0, size)
  print "commit\nbegin"
  publish(size, 2 * size)
  print "add-rule second distinct-names where tier=critical"
  publish(2 * size, 3 * size)
  print "commit\nfinish second"
}' > script
timeout 45 "$PROGRAM" db script > out
grep -qx "rule first: scan complete, 40,000 violations to fix" out
grep -qx "rule first: a fresh check finds 40,000 violations and 40,000 covered packages" out

code=0
printf 'status\nset a tier=critical\n' | timeout 45 "$PROGRAM" db > out || code=$?
[ $code = 1 ]
sed 's/twin of a[-._+]\{1,\}$/twin of OTHER/' out > shown  # Any twin may be named.
diff - shown <<'END'
120,000 packages, 2 rules
rule first (distinct-names unless legacy=yes): valid
rule second (distinct-names where tier=critical): valid
refused: a would break rule second, as a twin of OTHER
END

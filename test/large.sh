#!/bin/sh
# Tightens both kinds of rule on 200,000 packages, and kills the engine in the middle of a scan.
set -eu
size=200000

# Every tenth package has one maintainer, and every thousandth has a twin.
awk -v size=$size 'BEGIN {
  print "begin"
  for (i = 0; i < size; i++) {
    print "put pkg-" i " version=1.0 maintainers=ann" (i % 10 ? ",bob" : "")
    if (i % 1000 == 0) print "put pkg_" i " maintainers=ann,bob"
  }
  print "commit"
  print "add-rule two at-least 2 maintainers"
  print "add-rule names distinct-names"
}' | "$PROGRAM" db > out

# The engine can't finish this scan, since its replies fill the pipe. So the kill finds it at work.
mkfifo replies
echo "finish two 3" > script
"$PROGRAM" db script > replies &
engine=$!
exec 3< replies
read -r _ <&3

code=0
echo status | "$PROGRAM" db > out 2> err || code=$?
kill -9 $engine
wait $engine 2> /dev/null || true
[ $code = 3 ]  # A second run is kept out.
grep -q "another process" err
exec 3<&-

echo status | "$PROGRAM" db > out
grep -q "^rule two .*: scanned through pkg-" out

for pair in two:20000 names:400; do
  rule=${pair%:*}
  echo "finish $rule" | "$PROGRAM" db > out
  printf 'violations %s\ncheck %s\n' $rule $rule | "$PROGRAM" db > out
  awk '/^rule/ { file = file ? "fresh" : "listed"; next } { print $1 > file }' out
  diff listed fresh
  [ "$(wc -l < listed)" -eq "${pair#*:}" ]
  mv listed $rule
done

{
  echo begin
  sed 's/.*/set & maintainers=ann,bob/' two
  sed -n 's/^pkg_/delete &/p' names
  echo commit
} | "$PROGRAM" db | tail -n 3 > out
printf 'committed\nrule names: valid\nrule two: valid\n' | diff - out

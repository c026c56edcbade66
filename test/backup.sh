#!/bin/sh
# Runs README.md's own steps for backing up db as backup, and for restoring it.
set -eu
readme=$(dirname "$0")/../README.md

# Prints the Nth block of code in the section on copying.
steps() {
  awk -v wanted="$1" '/^## / { is_inside = $0 == "## Copying a folder" }
    is_inside && /^    / { if (!in_block) count++; if (count == wanted) print substr($0, 5) }
    { in_block = /^    / }' "$readme"
}

steps 1 > back-up
sed 's/backup/NEW/g; s/db/backup/g; s/NEW/db/g' back-up > restore  # "Do the same to restore it."
top=$PWD

run() { echo "$2" | "$PROGRAM" "$1" 2> /dev/null; }
follow() { sh "$top/$1" > /dev/null 2> "$top/message"; }
start() { trial=$1; cd "$(mktemp -d "$top/trial.XXXXXX")"; }

failures=0
complain() { echo "$trial: $1"; failures=$((failures + 1)); }
expect_list() { [ "$(run "$1" list | xargs)" = "$2" ] || complain "$1 should list just: $2"; }

start "db is a link"
run real "put a" > /dev/null
ln -s real db
follow back-up
run db "delete a" > /dev/null
expect_list backup a

start "a second backup"
run db "put a" > /dev/null
follow back-up
run db "put b" > /dev/null
if follow back-up; then expect_list backup "a b"; else expect_list backup a; fi

start "a restore over db"
run db "put a" > /dev/null
follow back-up
run db "delete a" > /dev/null
follow restore
expect_list db a

[ $failures = 0 ]

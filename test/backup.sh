#!/bin/sh
# Runs README.md's own steps for backing up db as backup, and for restoring it.
set -eu
. "$(dirname "$0")/helpers"
readme=$(dirname "$0")/../README.md

# Prints the Nth block of code in the section on copying.
steps() {
  awk -v wanted="$1" '/^## / { is_inside = $0 == "## Copying a folder" }
    is_inside && /^    / { if (!in_block) count++; if (count == wanted) print substr($0, 5) }
    { in_block = /^    / }' "$readme"
}

steps 1 > back-up
steps 2 > restore
top=$PWD

run() { echo "$2" | "$PROGRAM" "$1" 2> /dev/null; }
follow() { sh "$top/$1" > /dev/null 2> "$top/message"; }
start() { trial=$1; cd "$(mktemp -d "$top/trial.XXXXXX")"; }

complain() { note_failure "$trial: $1"; }
expect_list() { [ "$(run "$1" list | xargs)" = "$2" ] || complain "$1 should list just: $2"; }

start "db is a link"
run real "put a" > /dev/null
ln -s real db
follow back-up
run db "delete a" > /dev/null
expect_list backup a

start "a second backup"
run db "put a" > /dev/null
follow back-up
run db "put b" > /dev/null
if follow back-up; then expect_list backup "a b"; else expect_list backup a; fi

start "a restore over db"
run db "put a" > /dev/null
follow back-up
run db "delete a" > /dev/null
follow restore
expect_list db a

# Leaves one of these things under the name $1. The other name in the steps is $2.
make() {
  case $3 in
    missing) ;;
    folder) run "$1" "put from-$1" > /dev/null ;;
    link) run "$1-target" "put from-$1" > /dev/null; ln -s "$1-target" "$1" ;;
    leftovers) make "$1" "$2" folder; for end in part old '~1~'; do make "$1.$end" "" folder; done ;;
    empty) mkdir "$1" ;;
    half) make "$1" "$2" folder; rm "$1/registry.0" ;;
    file) echo "notes on $1" > "$1" ;;
    broken-link) ln -s "$1-gone" "$1" ;;
    same) ln -s "$2" "$1" ;;
    inside) ln -s "$2/inner" "$1"; if [ -d "$2" ]; then make "$2/inner" "" folder; fi ;;
  esac
}

contents() { find . -type f -exec cksum {} + | cut -d ' ' -f 1,2 | sort -u; }
listing() { if [ -f "$1/registry.0" ]; then run "$1" list; else echo "no registry"; fi; }

# The steps $1 either leave a separate, whole copy of $2 as $3, or say that they failed. They lose
# nothing either way. If $4 is given, it's the outcome that they have to have.
judge() {
  original=$(listing "$2")
  contents > "$top/before"
  if PATH=$top/faults:$PATH follow "$1"; then outcome=done; else outcome=failed; fi
  [ "${4:-$outcome}" = $outcome ] || complain "the outcome should be: $4"
  [ -z "$(contents | comm -13 - "$top/before")" ] || complain "a file was lost"
  [ "$(listing "$2")" = "$original" ] || complain "the original was changed"
  if [ $outcome = failed ]; then
    [ -s "$top/message" ] || complain "there's no message"
  elif [ "$original" = "no registry" ]; then
    complain "there was nothing to copy"
  else
    run "$2" "put later" > /dev/null
    [ "$(listing "$3")" = "$original" ] || complain "the copy isn't whole and separate"
  fi
}

kinds="missing folder link leftovers empty half file broken-link same inside"
mkdir "$top/faults"
for job in "back-up db backup" "restore backup db"; do
  set -- $job
  for source in $kinds; do
    for target in $kinds; do
      start "$1 from $source to $target"
      if [ $source = inside ]; then
        make $3 $2 $target; make $2 $3 $source
      else
        make $2 $3 $source; make $3 $2 $target
      fi

      case $1:$source:$target in
        *:folder:missing | *:link:missing | restore:folder:folder | restore:link:link) judge $job done ;;
        restore:leftovers:leftovers | restore:folder:half) judge $job done ;;
        *) judge $job ;;
      esac
    done
  done

  # Each tool fails in turn, and then cp leaves a file short without saying so.
  for fault in cp diff sync mv short; do
    start "$1 with the fault $fault"
    make $2 $3 folder
    if [ $1 = restore ]; then make $3 $2 folder; fi
    was=$(listing $3)
    if [ $fault = short ]; then
      printf '#!/bin/sh\n%s "$@"\nfor copy; do :; done\n: > "$copy/registry.0"\n' "$(command -v cp)" \
        > "$top/faults/cp"
    else
      printf '#!/bin/sh\necho failed >&2\nexit 1\n' > "$top/faults/$fault"
    fi

    chmod +x "$top"/faults/*
    judge $job failed
    [ "$(listing $3)" = "$was" ] || complain "$3 was changed"
    rm "$top"/faults/*
  done
done

expect_no_failures

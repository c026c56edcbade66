# Helpers for the scripts that compare what runs cost. They need GNU time.
if ! env time -f %M true 2> /dev/null; then
  echo "GNU time isn't installed" > "$SKIP_FILE"
  exit 0
fi

# Runs the script $2 on the folder $1, with its replies in out. Sets ms to the processor time that
# it took, which other tests hardly affect, and kb to its peak memory.
measure() {
  env time -f '%U %S %M' -o usage timeout 100 "$PROGRAM" "$1" "$2" > out 2> err || {
    cat err usage
    exit 1
  }

  ms=$(awk '{ print int(($1 + $2) * 1000) }' usage)
  kb=$(awk '{ print $3 }' usage)
}

# Notes a failure unless the figure $2, which $1 describes, is at most $3.
failures=0
expect_at_most() {
  if [ "$2" -gt "$3" ]; then
    echo "$1: $2, which is over $3"
    failures=$((failures + 1))
  fi
}

# Expects a start on the folder $2 to take at most three times what one on $3 does. They take turns,
# and the best of each counts, since the machine's speed varies. The clock ticks only every 10 ms.
expect_quick_start() {
  echo status > status
  actual=100000 plain=100000
  for _ in 1 2 3 4; do
    measure "$2" status
    actual=$((ms < actual ? ms : actual))
    measure "$3" status
    plain=$((ms < plain ? ms : plain))
  done

  expect_at_most "a start's ms $1" $actual $((3 * plain + 50))
}

# Prints each of the lines after $1 that many times, with N as 0, 1 and so on.
numbered() {
  count=$1
  shift
  for line; do
    awk -v count="$count" -v line="$line" 'BEGIN {
      at = index(line, "N")
      for (i = 0; i < count; i++) print at ? substr(line, 1, at - 1) i substr(line, at + 1) : line
    }'
  done
}

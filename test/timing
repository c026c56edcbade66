# Measures what runs cost. It needs GNU time, and test/helpers has to be read first.
if ! env time -f %M true 2> /dev/null; then
  echo "GNU time isn't installed" > "$SKIP_FILE"
  exit 0
fi

# Runs the script $2 on the folder $1, with its replies in out. Sets ms to the processor time that
# it took, which other tests hardly affect, and kb to its peak memory.
measure() {
  env time -f '%U %S %M' -o usage timeout 100 "$PROGRAM" "$1" "$2" > out 2> err || {
    cat err usage
    exit 1
  }

  ms=$(awk '{ print int(($1 + $2) * 1000) }' usage)
  kb=$(awk '{ print $3 }' usage)
}

# Expects a start on the folder $2 to take at most three times what one on $3 does. They take turns,
# and the best of each counts, since the machine's speed varies. The clock ticks only every 10 ms.
expect_quick_start() {
  echo status > status
  actual=100000 plain=100000
  for _ in 1 2 3 4; do
    measure "$2" status
    actual=$((ms < actual ? ms : actual))
    measure "$3" status
    plain=$((ms < plain ? ms : plain))
  done

  expect_at_most "a start's ms $1" $actual $((3 * plain + 50))
}

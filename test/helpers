# Helpers for any script. One that notes failures goes on past them, and ends with expect_no_failures.

failures=0
note_failure() { echo "$1"; failures=$((failures + 1)); }
expect_no_failures() { [ $failures = 0 ]; }

# Notes a failure unless the figure $2, which $1 describes, is at most $3.
expect_at_most() { if [ "$2" -gt "$3" ]; then note_failure "$1: $2, which is over $3"; fi; }

# Prints each of the lines after $1 that many times, with N as 0, 1 and so on.
numbered() {
  count=$1
  shift
  for line; do
    awk -v count="$count" -v line="$line" 'BEGIN {
      at = index(line, "N")
      for (i = 0; i < count; i++) print at ? substr(line, 1, at - 1) i substr(line, at + 1) : line
    }'
  done
}

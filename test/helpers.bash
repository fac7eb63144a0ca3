# What the scripts share. Each starts in an empty folder, with the built program's path in PROGRAM.
set -eu

fail() {
  echo "$1" >&2
  exit 1
}

# Prints a square map. Takes its side, and an awk expression for the letter in a `row` and `column`,
# which count from 1, or in a `cell`, which counts from 0.
square_map() {
  awk -v side="$1" 'BEGIN {
    print "map"
    for (cell = 0; cell < side * side; cell++) {
      row = int(cell / side) + 1
      column = cell % side + 1
      printf "%s%s", ('"$2"'), (column == side ? "\n" : "")
    }
  }'
}

# Prints a fan whose film is 1 and 3 in turn. Takes the number of changes, and the seconds between.
on_off_fan() {
  awk -v count="$1" -v gap="$2" 'BEGIN {
    printf "face front air 20 film 1"
    for (at = 1; at <= count; at++) printf " then %d at %.5f", at % 2 ? 3 : 1, at * gap
    print ""
  }'
}

# Takes the exit code to expect, and the program's arguments. What it prints goes to the files out
# and err, and its CPU time to the file seconds.
expect_exit() {
  local expected=$1 code=0 TIMEFORMAT='%3U %3S'
  shift
  { time "$PROGRAM" "$@" > out 2> err; } 2> seconds || code=$?
  test "$code" = "$expected" || fail "$*: expected exit code $expected, but got $code: $(cat err)"
}

# Takes a file, and an extended regular expression that one of its lines has to match.
expect_line() {
  grep -Eq -- "$2" "$1" || fail "expected '$2' in $1, but it begins: $(head -40 "$1")"
}

# Takes the joules by which the last run's ledger may be out.
expect_balance() {
  awk -v most="$1" '
    /added - stored - lost/ { balanced = $NF > -most && $NF < most }
    END { exit !balanced }
  ' out || fail "the ledger isn't within $1 J: $(tail -1 out)"
}

# Takes the exit code to expect and any options. Runs the design on standard input, and prints the
# CPU microseconds that it took.
cost() {
  cat > timed.plate
  expect_exit "$1" timed.plate "${@:2}"
  tr -d ., < seconds | awk '{ printf "%.0f\n", 1000 * ($1 + $2) }'
}

# Takes what was run, its cost, and what it should roughly have cost. Three times that is too slow.
expect_cost() {
  test "$2" -lt $((3 * $3)) || fail "$1 took $2 microseconds, where about $3 would do"
}

#!/usr/bin/env bash
# Long timetables mustn't be slowed by the size of the map, or by where their heaters are drawn.
set -eu

# Takes the end of the run, and prints the statements that every design here has.
common() {
  printf '%s\n' 'cell 0.001' 'thickness 0.002' 'start 25' 'method explicit' 'step 0.002' \
    "until $1" 'material . aluminum conductivity 205 density 2700 specific-heat 900'
}

# Prints a square map. Takes its side, the letters to draw on it, the first one's cell, and how many
# cells it is from each letter to the next.
square() {
  awk -v side="$1" -v letters="$2" -v first="$3" -v gap="$4" 'BEGIN {
    for (at = 0; at < length(letters); at++) drawn[first + at * gap] = substr(letters, at + 1, 1)
    print "map"
    for (cell = 0; cell < side * side; cell++) {
      printf "%s%s", cell in drawn ? drawn[cell] : ".", (cell + 1) % side ? "" : "\n"
    }
  }'
}

# Takes the exit code to expect and any options. Runs the design on standard input, and prints the
# CPU milliseconds that it took.
cost() {
  expected_code=$1 code=0
  shift
  cat > timetable.plate
  TIMEFORMAT='%3U %3S'
  { time "$PROGRAM" timetable.plate "$@" > out 2> err; } 2> seconds || code=$?
  test "$code" = "$expected_code" || { echo "exit code $code: $(cat err)" >&2; exit 1; }
  tr -d ., < seconds | awk '{ print $1 + $2 }'
}

# Takes what was run, its cost, and what it should roughly have cost.
check() {
  test "$2" -lt $((3 * $3)) || { echo "$1 took $2 ms, where about $3 ms would do"; exit 1; }
}

power_log() {
  common 0.1
  echo 'heater H chip of .'
  seq 0 199999 | awk '{ print "power H", 1 + $1 % 2, "at", $1 "e-2" }'
}

high=$({ power_log; square 1000 H 0 1; } | cost 0)
low=$({ power_log; square 1000 H 999000 1; } | cost 0)
check 'a power log for a chip in the last row' "$low" "$high"

#!/usr/bin/env bash
# A fan that's switched in a cycle mustn't make implicit steps much slower.
set -eu

# Takes the plate's side in cells, and reads more statements. A million cells hold 10 J/K, and lose
# 0.5 W/K through a face with a film of 1, or 0.75 W/K with one of 3.
write_plate() {
  cat > fans.plate
  cat >> fans.plate <<'END'
cell 0.001
thickness 0.002
start 120
material A alloy conductivity 0.001 density 5 specific-heat 1000
method implicit
step 1
map
END
  awk -v side="$1" 'BEGIN {
    for (column = 1; column <= side; column++) row = row "A"
    for (line = 1; line <= side; line++) print row
  }' >> fans.plate
}

# A fan that starts and stops in turn. Takes the number of changes, and the seconds between them.
cycle() {
  awk -v count="$1" -v gap="$2" 'BEGIN {
    printf "face front air 20 film 1"
    for (at = 1; at <= count; at++) printf " then %d at %.5f", at % 2 ? 3 : 1, at * gap
    print ""
  }'
}

cpu_seconds() {
  TIMEFORMAT=%U
  { time "$PROGRAM" fans.plate > out; } 2> seconds || exit 1
  tr , . < seconds
}

# Each of these takes 120 implicit steps. The fan's have two lengths and two films.
{ echo 'until 120'; cycle 0 0; } | write_plate 200
steady=$(cpu_seconds)
{ echo 'until 90'; cycle 60 1.5; } | write_plate 200
cycled=$(cpu_seconds)
awk -v cycled="$cycled" -v steady="$steady" 'BEGIN { exit !(cycled < 3 * steady) }' || {
  echo "a run took $cycled s with a fan in a cycle, and $steady s without"
  exit 1
}

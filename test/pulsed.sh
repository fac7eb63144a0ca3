#!/usr/bin/env bash
# Heaters that are switched on and off in a cycle mustn't make implicit steps much slower.
set -eu

# Runs a plate of 40,000 cells with these statements, and prints the CPU milliseconds of a step.
step_cost() {
  cat > pulsed.plate <<END
cell 0.001
thickness 0.002
start 20
material A aluminum conductivity 205 density 2700 specific-heat 900
heater H one of A
heater J two of A
edge left held 20
method implicit
until 50
$1
map
END
  awk 'BEGIN {
    for (column = 1; column <= 198; column++) row = row "A"
    for (line = 1; line <= 200; line++) print "H" row "J"
  }' >> pulsed.plate

  TIMEFORMAT=%U
  { time "$PROGRAM" pulsed.plate > out; } 2> seconds || exit 1
  awk -v seconds="$(tr , . < seconds)" 'NR == 1 { print 1000 * seconds / $(NF - 2) }' out
}

# Has a heater on for this many hundredths of every second.
pulses() {
  for second in $(seq 0 49); do
    printf 'power %s 10 at %d\npower %s 0 at %d.%02d\n' "$1" "$second" "$1" "$second" "$2"
  done
}

steady=$(step_cost $'step 0.5\npower H 10 at 0')

# Takes the step, and then the statements that switch the heaters.
check() {
  pulsed=$(step_cost "step $1"$'\n'"$2")
  awk -v pulsed="$pulsed" -v steady="$steady" 'BEGIN { exit !(pulsed < 3 * steady) }' || {
    echo "a step of up to $1 s took $pulsed ms with pulses, and $steady ms without"
    exit 1
  }
}

check 1 "$(pulses H 30)"

# Two heaters that come on together and a step that doesn't divide their cycle make up to four
# lengths of step. The seed is fixed, so that a failure repeats.
RANDOM=1
for _ in 1 2 3; do
  step=0.$((25 + RANDOM % 50)) first=$((1 + RANDOM % 99)) second=$((1 + RANDOM % 99))
  check "$step" "$(pulses H "$first"; pulses J "$second")"
done

#!/usr/bin/env bash
# On 300 x 300 cells, a cycle of up to eight switches or changes mustn't make implicit steps much
# slower.
set -eu

# Runs the plate for 20 s with these statements, and prints the CPU milliseconds of a step.
step_cost() {
  cat > cycle.plate <<END
cell 0.001
thickness 0.002
start 25
material a aluminum conductivity 205 density 2700 specific-heat 900
heater H one of a
heater J two of a
face back air 25 film 10
method implicit
until 20
$1
map
END
  yes "HJ$(printf 'a%.0s' $(seq 298))" | head -300 >> cycle.plate

  TIMEFORMAT=%U
  { time "$PROGRAM" cycle.plate > out; } 2> seconds || exit 1
  awk -v seconds="$(tr , . < seconds)" 'NR == 1 { print 1000 * seconds / $(NF - 2) }' out
}

# Takes pieces of a statement in which S stands for the second, and prints them for each second.
each_second() {
  for second in $(seq 0 19); do printf '%s\n' "${@//S/$second}"; done
}

# A fan with a film of 10 at first. Takes its changes in each second, such as "60 at S.1".
fan() {
  echo face front air 25 film 10 $(each_second "${@/#/then }")
}

steady=$(step_cost $'step 0.2\npower H 10 at 0')

# Takes the cycle's name and its step, and then its statements.
check() {
  cycled=$(step_cost "step $2"$'\n'"$3")
  awk -v cycled="$cycled" -v steady="$steady" 'BEGIN { exit !(cycled < 3 * steady) }' || {
    echo "a step took $cycled ms with $1, and $steady ms without"
    exit 1
  }
}

check 'two heaters that take turns' 0.25 \
  "$(each_second 'power H 10 at S' 'power H 0 at S.1' 'power J 10 at S.4' 'power J 0 at S.6')"
check 'a fan and a pulsed heater' 0.25 \
  "$(fan '60 at S.1' '10 at S.8'; each_second 'power H 10 at S' 'power H 0 at S.5')"
check 'a fan with five speeds' 0.2 \
  "$(fan '20 at S.1' '30 at S.3' '40 at S.5' '50 at S.7' '10 at S.9'; echo 'power H 10 at 0')"

# No cycle of eight is harder: each stretch has its own film, a whole step and a shorter one.
check 'a fan with eight speeds' 0.1 "$(
  fan '20 at S.11' '30 at S.23' '40 at S.36' '50 at S.5' '60 at S.61' '70 at S.73' '80 at S.86' \
    '10 at S.99'
  echo 'power H 10 at 0'
)"

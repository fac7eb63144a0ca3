#!/usr/bin/env bash
# A regular cycle of up to eight switches or changes mustn't make implicit steps much slower.
source "$(dirname "$0")/helpers.bash"

# Runs $plate with these statements, and prints the cost of a step.
step_cost() {
  total=$(printf '%s\n' 'cell 0.001' 'thickness 0.002' 'method implicit' "$@" "$plate" | cost 0) \
    || exit 1
  echo $((total / $(awk 'NR == 1 { print $(NF - 2) }' out)))
}

# Takes the cycle's name, and then its statements. A step should cost about $steady.
check() {
  cycled=$(step_cost "${@:2}")
  expect_cost "a step with $1" "$cycled" "$steady"
}

# Takes pieces of a statement in which S stands for the second, and prints them for each second up
# to $until.
each_second() {
  for second in $(seq 0 $((until - 1))); do printf '%s\n' "${@//S/$second}"; done
}

# A fan with a film of 10 at first. Takes its changes in each second, such as "60 at S.1".
fan() {
  echo face front air 25 film 10 $(each_second "${@/#/then }")
}

# Has a heater on for this many hundredths of every second.
pulses() {
  each_second "power $1 10 at S" "power $1 0 at S.$(printf %02d "$2")"
}

aluminum='material a aluminum conductivity 205 density 2700 specific-heat 900
heater H one of a
heater J two of a'

# Heaters and fans, on 300 x 300 cells.
until=20
plate="$aluminum
start 25
face back air 25 film 10
until $until
$(square_map 300 'column == 1 ? "H" : column == 2 ? "J" : "a"')"
steady=$(step_cost 'step 0.2' 'power H 10 at 0')

check 'two heaters that take turns' 'step 0.25' \
  "$(each_second 'power H 10 at S' 'power H 0 at S.1' 'power J 10 at S.4' 'power J 0 at S.6')"
check 'a fan and a pulsed heater' 'step 0.25' "$(fan '60 at S.1' '10 at S.8')" "$(pulses H 50)"
check 'a fan with five speeds' 'step 0.2' 'power H 10 at 0' \
  "$(fan '20 at S.1' '30 at S.3' '40 at S.5' '50 at S.7' '10 at S.9')"

# No cycle of eight is harder: each stretch has its own film, a whole step and a shorter one.
check 'a fan with eight speeds' 'step 0.1' 'power H 10 at 0' "$(
  fan '20 at S.11' '30 at S.23' '40 at S.36' '50 at S.5' '60 at S.61' '70 at S.73' '80 at S.86' \
    '10 at S.99'
)"

# Pulses of any length, on 200 x 200 cells.
until=50
plate="$aluminum
start 20
edge left held 20
until $until
$(square_map 200 'column == 1 ? "H" : column == 200 ? "J" : "a"')"
steady=$(step_cost 'step 0.5' 'power H 10 at 0')

check 'a pulse shorter than the step' 'step 1' "$(pulses H 30)"

# Two heaters that come on together and a step that doesn't divide their cycle make up to four
# lengths of step. The seed is fixed, so that a failure repeats.
RANDOM=1
for _ in 1 2 3; do
  step=0.$((25 + RANDOM % 50)) one=$((1 + RANDOM % 99))
  for two in 49 $((1 + RANDOM % 99)); do
    check "pulses of $one% and $two%, and steps of up to $step s" "step $step" \
      "$(pulses H "$one")" "$(pulses J "$two")"
  done
done

# A fan alone, on 200 x 200 cells. Both runs take 120 steps, and the fan's have two lengths and two
# films.
plate="material A alloy conductivity 0.001 density 5 specific-heat 1000
start 120
step 1
$(square_map 200 '"A"')"
steady=$(step_cost 'until 120' 'face front air 20 film 1')

check 'a fan that starts and stops' 'until 90' "$(on_off_fan 60 1.5)"

#!/usr/bin/env bash
# Long timetables mustn't be slowed by the size of the map, or by where their heaters are drawn.
source "$(dirname "$0")/helpers.bash"

# Takes the end of the run, and prints the statements that every design here has.
common() {
  printf '%s\n' 'cell 0.001' 'thickness 0.002' 'start 25' 'method explicit' 'step 0.002' \
    "until $1" 'material . aluminum conductivity 205 density 2700 specific-heat 900'
}

# Takes a map's side, the letters to draw on it, the first one's cell, and how many cells it is from
# each letter to the next.
map_with() {
  at="(cell - $3) / $4"
  square_map "$1" "$at >= 0 && $at < ${#2} && $at % 1 == 0 ? substr(\"$2\", $at + 1, 1) : \".\""
}

power_log() {
  common 0.1
  echo 'heater H chip of .'
  seq 0 199999 | awk '{ print "power H", 1 + $1 % 2, "at", $1 "e-2" }'
}

high=$({ power_log; map_with 1000 H 0 1; } | cost 0)
low=$({ power_log; map_with 1000 H 999000 1; } | cost 0)
expect_cost 'a power log for a chip in the last row' "$low" "$high"

letters=$(printf %s {a..z} {A..Z} {0..9} + =)

# Takes the heaters' letters, their watts, and how many times they all switch, which is once a step.
pulses() {
  awk -v letters="$1" -v watts="$2" -v count="$3" 'BEGIN {
    for (at = 1; at <= length(letters); at++) {
      letter = substr(letters, at, 1)
      print "heater", letter, "led" at, "of ."
      for (step = 0; step < count; step++) {
        print "power", letter, step % 2 ? 0 : watts, "at", 2 * step "e-3"
      }
    }
  }'
}

# However many heaters there are, and wherever they're drawn, a step is refused in the time that the
# timetable takes on a tiny map, plus the time that the map takes with no timetable. The seed is
# fixed, so that a failure repeats.
RANDOM=1
for _ in 1 2 3 4; do
  count=$((1 + RANDOM % 64)) first=$((RANDOM * 10))
  heaters=${letters:0:count} switches=$((200000 / count)) gap=$(((360000 - first) / count))
  { common 20; pulses "$heaters" 2 $switches; } > statements
  timetable=$({ cat statements; map_with 8 "$heaters" 0 1; } | cost 1 --step 1)
  map=$({ common 20; map_with 600 '' 0 1; } | cost 1 --step 1)
  both=$({ cat statements; map_with 600 "$heaters" $first $gap; } | cost 1 --step 1)
  expect_cost "a refusal with $count heaters from cell $first" "$both" $((timetable + map))
done

# 64 LEDs of one cell each switch at every step, and so does one heater with the same cells.
one=$({ common 2; pulses H 128 1000; map_with 400 "${letters//?/H}" 0 1; } | cost 0)
many=$({ common 2; pulses "$letters" 2 1000; map_with 400 "$letters" 0 1; } | cost 0)
expect_cost 'a run with 64 LEDs' "$many" "$one"

# However many heaters switch, and whatever their size and place, a run takes about as long as it
# does with each of them switched just once.
for _ in 1 2 3; do
  count=$((1 + RANDOM % 64)) size=$((1 + RANDOM % 20)) first=$((RANDOM * 2))
  heaters=${letters:0:count} gap=$(((90000 - first) / (count * size)))
  map_with 300 "$(for _ in $(seq $size); do printf %s "$heaters"; done)" $first $gap > drawn.map
  steady=$({ common 2; pulses "$heaters" 2 1; cat drawn.map; } | cost 0)
  pulsed=$({ common 2; pulses "$heaters" 2 1000; cat drawn.map; } | cost 0)
  expect_cost "a run with $count heaters of $size cells" "$pulsed" "$steady"
done

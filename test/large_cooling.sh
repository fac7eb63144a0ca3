#!/usr/bin/env bash
# Air has to cool a plate as worked out by hand, even with a million cells or 200,000 changes of film.
source "$(dirname "$0")/helpers.bash"

# Takes the plate's side in cells, and more statements. A million cells hold 10 J/K, and lose
# 0.5 W/K through a face with a film of 1, or 0.75 W/K with one of 3.
write_plate() {
  printf '%s\n' 'cell 0.001' 'thickness 0.002' 'start 120' 'method implicit' 'step 1' \
    'material A alloy conductivity 0.001 density 5 specific-heat 1000' "${@:2}" > cooled.plate
  square_map "$1" '"A"' >> cooled.plate
}

# Takes the method, the last temperature, and the joules that each face loses.
check_faces() {
  expect_exit 0 cooled.plate --method "$1"
  expect_line out "^ +2 +$2 +$2\$"
  expect_line out "^    at the front face +$3\$"
  expect_line out "^    at the back face +$3\$"
  expect_balance 1e-7
}

# An explicit step multiplies the 100 degrees over the air by 0.9, and an implicit one divides them
# by 1.1.
write_plate 1000 'face front air 20 film 1' 'face back air 20 film 1' 'until 2' \
  'probe corner r1c1' 'probe middle r500c500'
check_faces explicit 101.00 95
check_faces implicit 102.64 86.77686

# Takes the method, the number of steps and the last temperature.
check_fan() {
  expect_exit 0 cooled.plate --method "$1"
  expect_line out " in $2 $1 steps"
  expect_line out "^Heat map .*: $3 to $3 C"
  expect_balance 1e-7
}

# The 100 degrees are multiplied by 0.95, and then twice by 0.925.
write_plate 1000 "$(on_off_fan 1 1)" 'until 3'
check_fan explicit 3 101.28

# They fall to 100 / e^0.125.
write_plate 3 "$(on_off_fan 200000 0.00001)" 'until 2'
check_fan explicit 200,000 108.25
check_fan implicit 200,000 108.25

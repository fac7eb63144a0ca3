#!/bin/sh
# Cools both faces of a plate of a million cells, by both methods.
set -eu

cat > faces.plate <<'END'
cell 0.001
thickness 0.002
start 120
material A alloy conductivity 0.001 density 5 specific-heat 1000
face front air 20 film 1
face back air 20 film 1
method explicit
step 1
until 2
probe corner r1c1
probe middle r500c500
map
END
awk 'BEGIN {
  for (column = 1; column <= 1000; column++) row = row "A"
  for (line = 1; line <= 1000; line++) print row
}' >> faces.plate

# Takes the method, the last temperature, and the joules that each face loses.
check() {
  "$PROGRAM" faces.plate --method "$1" > out
  grep -Eq "^ +2 +$2 +$2\$" out
  test "$(grep -Ec "^    at the (front|back) face +$3\$" out)" -eq 2
  awk '/added - stored - lost/ { balanced = $NF > -1e-7 && $NF < 1e-7 } END { exit !balanced }' out
}

# The plate holds 10 J/K and loses 1 W/K. So an explicit step multiplies its 100 degrees over the
# air by 0.9, and an implicit one divides them by 1.1.
check explicit 101.00 95
check implicit 102.64 86.77686

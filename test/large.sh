#!/bin/sh
# Runs a plate of 160,000 cells by both methods. Its overheated region has to list each of them once.
set -eu

cat > large.plate <<'END'
cell 0.001
thickness 0.002
start 20
material A aluminum conductivity 205 density 2700 specific-heat 900
heater H strip of A
edge left held 90
edge top air 20 film 50
power H 500 at 0
method explicit
step 0.002
until 1
limit ice 0
map
END
awk 'BEGIN {
  for (column = 1; column <= 400; column++) row = row (column == 200 ? "H" : "A")
  for (line = 1; line <= 400; line++) print row
}' >> large.plate

check() {
  "$PROGRAM" large.plate "$@" > out
  grep '^      r' out | tr ' ' '\n' | grep . > cells
  test "$(wc -l < cells)" -eq 160000
  test "$(sort -u cells | wc -l)" -eq 160000
  grep -Eq '^    by strip +500$' out
  awk '/added - stored - lost/ { balanced = $NF > -1e-8 && $NF < 1e-8 } END { exit !balanced }' out
}

check
check --method implicit --step 0.1

# The two sides of a slot overheat in turn, so only the last list has all 159,600 solid cells.
cat > turns.plate <<'END'
cell 0.001
thickness 0.002
start 20
material A aluminum conductivity 205 density 2700 specific-heat 900
heater H early of A
heater J late of A
cutout .
edge top air 20 film 50
power H 5 at 0
power H 0 at 1e6
power J 5 at 2e6
method implicit
step 1e6
until 3e6
limit glue 100
map
END
awk 'BEGIN {
  for (column = 1; column <= 400; column++) row = row (column < 300 ? "H" : column > 300 ? "J" : ".")
  for (line = 1; line <= 400; line++) print row
}' >> turns.plate

"$PROGRAM" turns.plate | sed -n '/^  Overheated at any time:$/,/^$/p' > out
test "$(grep region out)" = "$(printf '    region %s cells\n' '1, 119,600' '2, 40,000')"
grep '^      r' out | tr ' ' '\n' | grep . > cells
test "$(wc -l < cells)" -eq 159600
test "$(sort -u cells | wc -l)" -eq 159600

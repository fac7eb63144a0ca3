#!/usr/bin/env bash
# On a plate of 160,000 cells, the overheated regions have to list each of their cells once.
source "$(dirname "$0")/helpers.bash"

plate='cell 0.001
thickness 0.002
start 20
material A aluminum conductivity 205 density 2700 specific-heat 900
edge top air 20 film 50'

# Takes a file with a list of regions, and how many cells it should have, none of them twice.
expect_cells() {
  grep '^      r' "$1" | tr ' ' '\n' | grep . > cells
  test "$(wc -l < cells)" -eq "$2"
  test "$(sort -u cells | wc -l)" -eq "$2"
}

# The whole plate is over its limit from the start.
cat > whole.plate <<END
$plate
heater H strip of A
edge left held 90
power H 500 at 0
method explicit
step 0.002
until 1
limit ice 0
$(square_map 400 'column == 200 ? "H" : "A"')
END

check_whole() {
  expect_exit 0 whole.plate "$@"
  expect_cells out 160000
  expect_line out '^    by strip +500$'
  expect_balance 1e-8
}

check_whole
check_whole --method implicit --step 0.1

# The two sides of a slot overheat in turn, so only the last list has all 159,600 solid cells.
cat > turns.plate <<END
$plate
heater H early of A
heater J late of A
cutout .
power H 5 at 0
power H 0 at 1e6
power J 5 at 2e6
method implicit
step 1e6
until 3e6
limit glue 100
$(square_map 400 'column < 300 ? "H" : column > 300 ? "J" : "."')
END

expect_exit 0 turns.plate
sed -n '/^  Overheated at any time:$/,/^$/p' out > last_list
test "$(grep region last_list)" = "$(printf '    region %s cells\n' '1, 119,600' '2, 40,000')"
expect_cells last_list 159600

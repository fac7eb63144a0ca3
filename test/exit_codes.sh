#!/usr/bin/env bash
# The built program's exit code and message after a run, a refusal, a missing file and --help.
source "$(dirname "$0")/helpers.bash"

cat > bar.plate <<'END'
cell 0.01
thickness 0.002
start 20
material C copper conductivity 400 density 8960 specific-heat 385
heater H chip of C
power H 5 at 0
method explicit
step 0.1
until 60
map
HCCCC
END
expect_exit 0 bar.plate
expect_line out '^  stored +300$'

sed 's/step 0.1/step 1/' bar.plate > long.plate
expect_exit 1 - < long.plate
expect_line err 'too long for cell r1c2 \(copper\)'

expect_exit 2 missing
expect_line err 'no such file or folder'

expect_exit 0 --help
expect_line out usage

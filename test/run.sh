#!/bin/sh
# Tests the output and exit codes of the built program, $PROGRAM. It runs in an empty folder.
set -eu

# Runs a command, saves what it prints in the files out and err, and checks its exit code.
expect_exit() {
  expected_code=$1
  shift
  code=0
  "$@" > out 2> err || code=$?
  if [ "$code" != "$expected_code" ]; then
    echo "$*: expected exit code $expected_code, but got $code: $(cat err)"
    exit 1
  fi
}

expect_text() {
  grep -qF -- "$2" "$1" || { echo "expected '$2' in $1, but got: $(cat "$1")"; exit 1; }
}

cat > bar.plate <<'END'
cell 0.01
thickness 0.002
start 20
material C copper conductivity 400 density 8960 specific-heat 385
heater H chip of C
power H 5 at 0
method explicit
step 0.1
until 60
map
HCCCC
END
expect_exit 0 "$PROGRAM" bar.plate
grep -Eq '^  stored +300$' out

sed 's/step 0.1/step 1/' bar.plate > long.plate
expect_exit 1 "$PROGRAM" - < long.plate
expect_text err 'too long for cell r1c2 (copper)'

expect_exit 2 "$PROGRAM" missing
expect_text err 'no such file or folder'

expect_exit 0 "$PROGRAM" --help
expect_text out usage

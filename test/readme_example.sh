#!/usr/bin/env bash
# README.md's first run has to show the example's design, and the report that it really gives.
source "$(dirname "$0")/helpers.bash"

project=$(dirname "$0")/..
readme=$(sed 's/^    //' "$project/README.md")

expect_exit 0 "$project/examples/strip.plate"
[[ $readme == *"$(cat "$project/examples/strip.plate")"* ]] || fail "README.md's design is out of date"
[[ $readme == *"$(cat out)"* ]] || fail "README.md's report is out of date"

import ./samples { unit_text }

// The statements start on line 8.
fn mistake_in(statements: Str) -> Text {
  text = unit_text("{statements}; method explicit; step 0.1; until 10", "AH.")
  _ = Design.read(text) catch mistake { return mistake.describe() }
  "none"
}

test "a timetable is put in order" {
  design = Design.read(
    unit_text("power H 0 at 2; power H 5 at 0.5; method explicit; step 0.1; until 3", "H")
  )
  expect design.timetable.switches == [
    Switch { time: 500_000_000, heater: 2, watts: 5.0 },
    Switch { time: 2_000_000_000, heater: 2, watts: 0.0 },
  ]
  expect (design.step, design.until) == (100_000_000, 3_000_000_000)
}

test "a timetable that can't be followed is refused" {
  expect mistake_in("power A 1 at 0") == "line 8: 'A' isn't a heater's letter"
  expect mistake_in("power J 1 at 0; heater J spare of A") == "line 8: 'J' isn't on the map"
  expect mistake_in("power H -1 at 0") == "line 8: -1 isn't 0 or a power from 1e-12 to 1e12"
  expect mistake_in("power H 1 at -1")
    == "line 8: '-1' isn't from 0 to 1e9 seconds, in whole nanoseconds"
  expect mistake_in("power H 1 at 2; power H 3 at 2.0")
    == "line 9: this heater already has a power at 2 s"
}

test "a power is 0, however that's written, or from 1e-12 to 1e12" {
  for watts in ["0", "-0", "0.000", "0e5", "0E-400", "1e-12", "0.000000000001", "1e12"] {
    expect mistake_in("power H {watts} at 0") == "none"
  }

  for watts in ["9.99e-13", "5e-324", "1E-400", "-1e-400", "0.{"0".repeat(400)}1", "1.1e12"] {
    expect mistake_in("power H {watts} at 0")
      == "line 8: {watts} isn't 0 or a power from 1e-12 to 1e12"
  }
}

test "a probe needs a solid cell and a name of its own" {
  expect mistake_in("probe p r2c1") == "line 8: 'r2c1' isn't a cell from r1c1 to r1c3"
  expect mistake_in("probe p r1c3") == "line 8: r1c3 is a cutout"
  expect mistake_in("probe p r1c1; probe p r1c2") == "line 9: two probes are named 'p'"
  expect mistake_in("sample every 0") == "line 8: 'sample' has to be more than 0"
}

expect mistake_in("heatmap at 11") == "line 8: the run ends at 10 s"

test "a limit has to apply to something" {
  expect mistake_in("limit glue 80 in AB") == "line 8: no solid cell is drawn with 'B'"
  expect mistake_in("limit glue 80 in .") == "line 8: no solid cell is drawn with '.'"
  expect mistake_in("limit glue 80; limit glue 90") == "line 9: two limits are named 'glue'"
}

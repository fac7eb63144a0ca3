import ./samples { unit_text }

fn study(statements: Str, rows: Str) -> Study {
  Study.run(Design.read(unit_text("method {each("explicit", "implicit")}; {statements}", rows)))
}

test "probes are read between steps, and at the very end" {
  samples = study("power H 4 at 0; step 1; until 2; probe p r1c1; sample every 0.75", "H").samples
  expect samples.map(sample => (nanos.seconds(sample.time), sample.temperatures[0]))
    == [(0.0, 20.0), (0.75, 23.0), (1.5, 26.0), (2.0, 28.0)]
}

test "a history has ten intervals unless the design says otherwise" {
  expect study("step 100; until 5; probe p r1c1", "A").samples.size == 11
}

test "heat maps come in order, once for each time" {
  times = "heatmap at 2; heatmap at 0.25; heatmap at 0; heatmap at 2"
  frames = study("power H 4 at 0; step 1; until 2; {times}", "H").frames
  expect frames.map(frame => frame.temperature(0)) == [20.0, 21.0, 28.0]
}

test "a pulse far shorter than a step still crosses a limit" {
  pulse = "power H 1e7 at 0.3; power H 0 at 0.30001"
  watch = study("{pulse}; step 0.5; until 9; limit glue 110", "AHA").watches[0]
  expect watch.crossing is some(crossing) and (F64(crossing.moment) / 1e12).is_near(0.300009, 1e-9)
}

test "a plate that starts too hot crosses at once, even if the first step cools it" {
  watch = study("edge left held -200; step 0.5; until 1; limit ice 0", "A").watches[0]
  expect watch.crossing?.moment == 0 and watch.peak.temperature == 20.0
}

test "a plate that settles at its limit never crosses it" {
  statements = "edge left held 99.9; edge top held 99.9; step 0.1; until 900; limit glue 99.9"
  expect study(statements, "ABA AAB").watches[0].crossing is none
}

test "the first cell over is named, even in a short step late in a long run" {
  powers = "heater J two of A; power H 1e8 at 9e8; power J 1.02e8 at 9e8"
  watch = study("{powers}; step 1e9; until 900000000.000001; limit glue 30", "H.J").watches[0]
  expect watch.crossing?.cell == 2
}

import ./samples { unit_text }

fn study(statements: Str, rows: Str) -> Study {
  Study.run(Design.read(unit_text("method {each("explicit", "implicit")}; {statements}", rows)))
}

test "probes are read between steps, and at the very end" {
  samples = study("power H 4 at 0; step 1; until 2; probe p r1c1; sample every 0.75", "H").samples
  expect samples.map(sample => (nanos.seconds(sample.time), sample.temperatures[0]))
    == [(0.0, 20.0), (0.75, 23.0), (1.5, 26.0), (2.0, 28.0)]
}

test "a history has ten intervals unless the design says otherwise" {
  expect study("step 100; until 5; probe p r1c1", "A").samples.size == 11
}

test "heat maps come in order, once for each time" {
  times = "heatmap at 2; heatmap at 0.25; heatmap at 0; heatmap at 2"
  frames = study("power H 4 at 0; step 1; until 2; {times}", "H").frames
  expect frames.map(frame => frame.temperature(0)) == [20.0, 21.0, 28.0]
}

import math { pi }
import ./design { Method }
import ./samples { is_subnormal, unit_text }

fn finish(method: Method, statements: Str, rows: Str) -> (Frame, Ledger) {
  design = Design.read(unit_text("method {method.name}; {statements}", rows))
  var simulation = Simulation.new(design)
  while not simulation.is_finished() { simulation.step() }
  (simulation.latest.after, simulation.ledger())
}

test "steps stop at each switch and at the end, whatever order the switches came in" {
  powers = ["H 1 at 25", "H 1 at 0", "H 1 at 99", "H 1 at 12", "J 1 at 25"].join("; power ")
  run = "method {each(Method.all).name}; step 10; until 40"
  design = Design.read(unit_text("heater J two of A; power {powers}; {run}", "H.J"))
  var simulation = Simulation.new(design), ends = List<Int>()
  while not simulation.is_finished() {
    simulation.step()
    ends.push(simulation.now() / nanos.per_second)
  }

  expect ends == [10, 12, 22, 25, 35, 40]
}

test "a pulse that falls between steps gives all of its energy, shared among the heater's cells" {
  (frame, ledger) =
    finish(each(Method.all), "power H 600 at 0.31; power H 0 at 0.32; step 0.25; until 1", "H.H")
  expect ledger.added().is_near(6.0, 1e-13) and ledger.stored().is_near(6.0, 1e-13)
  expect frame.temperature(each(0, 2)).is_near(23.0, 1e-13)
}

test "a short pulse late in a long run gives all of its energy" {
  pulse = "power H 1e9 at 1e8; power H 0 at 100000000.00000002"
  (_, ledger) = finish(each(Method.all), "{pulse}; step 1e9; until 1e9", "H")
  expect ledger.added().is_near(20.0, 1e-13) and ledger.stored().is_near(20.0, 1e-13)
}

test "a wall of two materials settles as the textbook says" {
  // The resistances are 2 for the alloy, 1 for the brass and 1 for the air, so 25 W flow.
  edges = "edge left held 100; edge right air 0 film 1"
  (frame, ledger) = finish(each(Method.all), "{edges}; step 0.25; until 1000", "AABBB")
  for cell, expected in [87.5, 62.5, 275.0 / 6.0, 37.5, 175.0 / 6.0] {
    expect frame.temperature(cell).is_near(expected, 1e-9)
  }

  expect ledger.imbalance().is_near(0.0, 1e-12 * ledger.added())
}

// Each meter loses 0.01 W/K through its two faces, so the excess falls by a factor of e in 10 m.
test "a fin with air on its faces settles as the textbook says" {
  faces = "face front air 20 film 0.005; face back air 20 film 0.005"
  (frame, _) =
    finish(each(Method.all), "edge left held 120; {faces}; step 0.25; until 2000", "A".repeat(20))
  for cell in 0..20 {
    expected = 20.0 + 100.0 * ((19.5 - F64(cell)) / 10.0).cosh() / 2.0.cosh()
    expect frame.temperature(cell).is_near(expected, 0.15)
  }
}

// README.md says to multiply such a rim's film by its true length over its staircase's. The plate
// conducts so well that it settles where a film of 1 over the true area carries its 100 W away.
test "a round or slanting rim cools as the textbook says, once its film is corrected" {
  (radius, is_round) = (each(3, 10, 20), each(true, false))
  size = 2 * radius + 3
  letters = List.filled_by(size * size, cell => {
    (down, across) = ((cell / size - size / 2).abs(), (cell % size - size / 2).abs())
    is_hole = if is_round {
      down * down + across * across <= radius * (radius + 1)
    } else {
      down + across <= radius
    }

    if is_hole { "." } else { "J" }
  })

  rows = letters.chunks(size).map(row => row.join(""))
  width = F64(2 * radius + 1)
  (factor, area) = if is_round { (0.785, pi * width) } else { (0.707, 8.0.sqrt() * width) }
  plate = "material F foil conductivity 1e6 density 1 specific-heat 1; heater J all of F"
  run = "rim . air 20 film {factor}; power J 100 at 0; step 1e9; until 1e9"
  (frame, _) = finish(:implicit, "{plate}; {run}", rows.join(" "))
  expect frame.temperature(0).is_near(20.0 + 100.0 / area, 0.005)
}

test "a bar whose end is suddenly held hot follows the error function" {
  (frame, _) = finish(each(Method.all), "edge left held 120; step 0.1; until 100", "A".repeat(80))
  for cell in 0..80 {
    expected = 20.0 + 100.0 * ((F64(cell) + 0.5) / 20.0).erfc()
    expect frame.temperature(cell).is_near(expected, 0.05)
  }
}

test "no heat gets past a line of cutouts, even a diagonal one" {
  (frame, _) = finish(each(Method.all), "power H 1000 at 0; step 0.25; until 50", "HA. A.A .AA")
  expect frame.temperature(1) > 1000.0
  expect [5, 7, 8].all(cell => frame.temperature(cell) == 20.0)
}

expect finish(:explicit, "step 0.6; until 1", "AAA") fails StepTooLong {
  bound: StepBound { cell: 1, longest: 500_000_000 },
}

test "one enormous implicit step reaches the steady state, and doesn't overshoot it" {
  (frame, _) = finish(:implicit, "edge left held 100; step 1e9; until 1e9", "AB BA")
  expect 99.99999 < frame.temperature(each(0..4)) <= 100.0
}

test "the ledger balances when a step leaves cells within rounding of their edge" {
  foil = "material F foil conductivity 400 density 0.003 specific-heat 0.07"
  (_, ledger) = finish(:implicit, "{foil}; edge left held 99.9; step 1e8; until 1e9", "FFF F.F")
  joules = 5.0 * 0.003 * 0.07 * 79.9
  expect ledger.stored().is_near(joules, 1e-14)
  expect ledger.added().is_near(joules, 1e-14) and ledger.lost() <= 1e-14
}

test "a plate that has cooled back to its starting temperature comes exactly to rest" {
  pulse = "power H 16 at 0; power H 0 at 1"
  (frame, ledger) =
    finish(each(Method.all), "{pulse}; edge left held 20; step 0.25; until 5000", "AHA")
  expect frame.rises == [0.0, 0.0, 0.0]
  expect ledger.stored() == 0.0 and ledger.lost().is_near(16.0, 1e-12)
}

// Heat fades both with time and with distance. An edge can be far fainter than any heater.
test "however faint the heat, no step leaves a rise subnormal" (
  method: Method,
  faintness: u8,
  shortness: u8,
  length: u8,
) {
  source = each("power H 1e-12 at 0; power H 0 at 1e-9", "edge left held 1e-{Int(faintness) + 60}")
  exponent = 1 + shortness % 9
  timing = "method {method.name}; step 2e-{exponent}; until 100e-{exponent}"
  text = unit_text("{source}; {timing}; edge top held 0", "H" + "A".repeat(length))
  design = Design.read(text.replace("start 20", "start 0"))
  var simulation = Simulation.new(design)
  while not simulation.is_finished() {
    simulation.step()
    expect not simulation.latest.after.rises.any(is_subnormal)
  }
}

// The cell is too heavy to warm, so it takes in 100 W through a film of 2, and 150 W through one
// of 6.
test "a film acts for just its own time, however the steps fall" (gap: u8, length: u8, step: u8) {
  lead = "material L lead conductivity 1 density 1e12 specific-heat 1e12"
  (on, off) = (1 + Int(gap), 2 + Int(gap) + length)
  fan =
    "{each("edge left", "face back", "rim .")} air 120 film 2 then 6 at {on}e-3 then 2 at {off}e-3"
  (_, ledger) = finish(each(Method.all), "{lead}; {fan}; step {1 + Int(step)}e-3; until 0.6", "L.")
  expect ledger.added().is_near(60.0 + 50.0 * F64(off - on) / 1000.0, 1e-10)
}

test "a film that lasts a nanosecond, late in a long run, acts for that nanosecond" {
  lead = "material L lead conductivity 1e12 density 1e12 specific-heat 1e12"
  fan = "face back air 120 film 1e-12 then 1e12 at 9e8 then 1e-12 at 900000000.000000001"
  (_, ledger) = finish(each(Method.all), "{lead}; {fan}; step 1e9; until 1e9", "L")
  expect ledger.added().is_near(0.1 + 1e5 / 1.5, 1e-9)
}

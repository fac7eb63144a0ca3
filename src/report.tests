import ./samples { unit_plate, unit_text }

test "each line of the ledger shows its own entry, and an imbalance isn't hidden" {
  ledger = Ledger {
    from_heaters: [0.0, 0.0, 100.0, 20.0],
    from_outside: [3.0, 0.0, 0.0, 4.0],
    in_zones: [-5.0, 6.0, 70.0, 8.0],
    to_outside: [0.0, 9.0, 10.0, 11.0],
  }

  expect ledger_section(unit_plate("heater J coil of B", "ABHJ"), ledger) == """
    Energy (J)
      added                  127
        by chip              100
        by coil               20
        at the left edge       3
        at the bottom edge     4
      stored                  79
        in alloy              -5
        in brass               6
        in chip               70
        in coil                8
      lost                    30
        at the right edge      9
        at the top edge       10
        at the bottom edge    11
      added - stored - lost   18

    """
}

test "the first cell over is told from the hottest, and each heat map is drawn" {
  powers = "heater J coil of A; power H 20 at 0; power J 100 at 1"
  looks = "limit glue 30; heatmap at 1; heatmap at 2"
  design = Design.read(unit_text("{powers}; {looks}; method explicit; step 1; until 2", "J.H"))
  lines = of(design, Study.run(design)).lines().map(line => "{line}")
  expect lines.has("Limit glue (30 C): first crossed at 0.5 s in r1c3 (chip)")
  expect lines.has("  Peak of 120.00 C at 2 s in r1c1 (coil)")
  expect lines.has("Heat map at 1 s: 20.00 to 40.00 C, hottest at r1c3 (chip)")
  expect lines.has("Heat map at 2 s: 60.00 to 120.00 C, hottest at r1c1 (coil)")
}

test "a cell that allows no explicit step at all is named too" {
  foil = "material F foil conductivity 1 density 1e-12 specific-heat 1"
  design = Design.read(unit_text("{foil}; method explicit; step 1e-9; until 1e-8", "AF"))
  _ = Study.run(design) catch too_long {
    expect refusal(design, too_long.bound)
      .contains("r1c2 (foil), which allows less than a nanosecond.")
    return
  }

  panic("the step wasn't refused")
}

test "a plate that has settled at an edge held at 0 C isn't shown as below freezing" {
  statements = "edge left held 0; method implicit; step 100; until 10000; probe p r1c1"
  design = Design.read(unit_text(statements, "AAA"))
  expect not of(design, Study.run(design)).words().any(word => word == "-0.00")
}

test "no temperature that rounds to zero is printed with a sign" {
  text = unit_text("method explicit; step 1; until 1; probe p r1c1; limit ice 0", "A")
  design = Design.read(text.replace("start 20", "start -0.001"))
  expect not of(design, Study.run(design)).contains("-0.00")
}

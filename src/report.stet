// Words a study's results.
import printf
import unicode
import ./degrees
import ./design { Design }
import ./explicit { StepBound }
import ./heat_map
import ./ledger { Ledger }
import ./limit_report
import ./nanos
import ./plate { Plate }
import ./stretch { Stretch }
import ./study { Sample, Study }

pub fn of(design: Design, study: Study) -> Text {
  var sections: List<Text> = [heading(design, study.steps)]
  if study.stretch_to_warn_of is some(stretch) { sections[0].add(warning(stretch)) }
  for watch in study.watches { sections.push(limit_report.of(design.plate, watch)) }
  if not design.probes.is_empty() { sections.push(probe_section(design, study.samples)) }
  for frame in study.frames { sections.push(heat_map.draw(design.plate, frame)) }
  sections.push(ledger_section(design.plate, study.ledger))
  sections.join("\n")
}

pub fn refusal(design: Design, bound: StepBound) -> Text {
  allowed = if bound.longest == 0 {
    "less than a nanosecond"
  } else {
    "{nanos.text(nanos.shortened(bound.longest, 4))} s"
  }

  step = nanos.text(design.step)
  cell = design.plate.describe(bound.cell)
  "an explicit step of {step} s is too long for cell {cell}, which allows {allowed}. "
    + "Shorten the step, or use the implicit method."
}

fn heading(design: Design, steps: Int) -> Text {
  rows = design.plate.grid.rows.with_noun("row", "rows")
  columns = design.plate.grid.columns.with_noun("column", "columns")
  count = steps.with_noun("{design.method.name} step", "{design.method.name} steps")
  "A plate of {rows} and {columns}, run for {nanos.text(design.until)} s in {count}\n"
}

fn warning(stretch: Stretch) -> Text {
  "Warning: {nanos.text(stretch.start)} s to {nanos.text(stretch.end)} s was a single step, "
    + "so a peak may be missed. Try a step well under {nanos.text(stretch.length())} s.\n"
}

fn probe_section(design: Design, samples: [Sample]) -> Text {
  var rows: List<List<Text>> = [["  time (s)"], [""]]
  for probe in design.probes {
    rows[0].push(probe.name)
    rows[1].push(design.plate.grid.name_of(probe.cell))
  }

  for sample in samples {
    time: List<Text> = ["  {nanos.text(sample.time)}"]
    rows.push(time + sample.temperatures.map(temperature => degrees.text(temperature)))
  }

  "Probes (C)\n" + unicode.format_table(rows, List.filled(rows[0].size, unicode.Align.right))
}

fn ledger_section(plate: Plate, ledger: Ledger) -> Text {
  var rows: List<List<Text>> = [ledger_row("added", ledger.added())]
  for id, zone in plate.zones {
    if zone.is_heater {
      rows.push(ledger_row("  by {zone.name}", ledger.from_heaters[id]))
    }
  }

  rows.append(boundary_rows(plate, ledger.from_outside))
  rows.push(ledger_row("stored", ledger.stored()))
  for id, zone in plate.zones {
    rows.push(ledger_row("  in {zone.name}", ledger.in_zones[id]))
  }

  rows.push(ledger_row("lost", ledger.lost()))
  rows.append(boundary_rows(plate, ledger.to_outside))
  rows.push(["  added - stored - lost", printf.format_double(ledger.imbalance(), 'g', 2)])
  "Energy (J)\n" + unicode.format_table(rows, [:left, :right])
}

fn boundary_rows(plate: Plate, joules: [F64]) -> List<List<Text>> {
  var rows = List<List<Text>>()
  for id, boundary in plate.boundaries {
    if joules[id] != 0.0 {
      rows.push(ledger_row("  at the {boundary.name}", joules[id]))
    }
  }

  rows
}

fn ledger_row(label: Str, joules: F64) -> List<Text> {
  ["  {label}", printf.format_double(joules, 'g', 7)]
}

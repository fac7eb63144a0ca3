// Words what happened to one limit.
import printf
import ./grid { Grid }
import ./limits { Overheating, Watch }
import ./nanos
import ./plate { Plate }
import ./regions

const cells_per_line = 10

pub fn of(plate: Plate, watch: Watch) -> Text {
  title = "Limit {watch.limit.name} ({watch.limit.temperature} C)"
  peak = watch.peak
  peak_line = "  Peak of {peak.temperature.to_fixed(2)} C at {nanos.text(peak.time)} s "
    + "in {plate.describe(peak.cell)}\n"
  crossing = watch.crossing else return "{title}: never crossed\n{peak_line}"

  seconds = printf.format_double(crossing.seconds, 'g', 5)
  var text = "{title}: first crossed at {seconds} s in {plate.describe(crossing.cell)}\n{peak_line}"
  text.add(list_regions(plate.grid, "after the step that crossed it", crossing.overheating))
  if watch.widest is some(widest) and widest.time != crossing.overheating.time {
    text.add(list_regions(plate.grid, "most widely", widest))
  }

  text
}

fn list_regions(grid: Grid, when: Str, overheating: Overheating) -> Text {
  var text = "  Overheated {when}, at {nanos.text(overheating.time)} s:\n"
  for index, region in regions.find(grid, overheating.is_over) {
    text.add("    region {index + 1}, {region.size.with_noun("cell", "cells")}\n")
    for line in region.chunks(cells_per_line) {
      text.add("      {line.map(cell => grid.name_of(cell)).join(" ")}\n")
    }
  }

  text
}

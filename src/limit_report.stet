// Words what happened to one limit.
import ./degrees
import ./grid { Grid }
import ./limits { Crossing, Overheating, Watch }
import ./nanos
import ./picos
import ./plate { Plate }
import ./regions

const cells_per_line = 10

pub fn of(plate: Plate, watch: Watch) -> Text {
  title = "Limit {watch.limit.name} ({watch.limit.temperature} C)"
  peak = watch.peak
  peak_line = "  Peak of {degrees.text(peak.temperature)} C at {nanos.text(peak.time)} s "
    + "in {plate.describe(peak.cell)}\n"
  crossing = watch.crossing else return "{title}: never crossed\n{peak_line}"

  seconds = crossing_time(crossing)
  var text = "{title}: first crossed at {seconds} s in {plate.describe(crossing.cell)}\n{peak_line}"
  text.add(list_regions(plate.grid, "after the step that crossed it", crossing.overheating))
  if watch.widest is some(widest) and widest.time != crossing.overheating.time {
    text.add(list_regions(plate.grid, "most widely", widest))
  }

  text
}

// The time is interpolated, so it's given only as far as the third digit of its step's length.
fn crossing_time(crossing: Crossing) -> Text {
  picos.text(picos.rounded_in_step(crossing.moment, crossing.step_start, crossing.overheating.time))
}

fn list_regions(grid: Grid, when: Str, overheating: Overheating) -> Text {
  var text = "  Overheated {when}, at {nanos.text(overheating.time)} s:\n"
  for index, region in regions.find(grid, overheating.is_over) {
    text.add("    region {index + 1}, {region.size.with_noun("cell", "cells")}\n")
    for line in region.chunks(cells_per_line) {
      text.add("      {line.map(cell => grid.name_of(cell)).join(" ")}\n")
    }
  }

  text
}

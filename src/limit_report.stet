// Words what happened to one limit.
import ./degrees
import ./grid { Cell, Grid }
import ./limits { Crossing, Overheating, Watch }
import ./nanos
import ./picos
import ./plate { Plate }
import ./regions

const cells_per_line = 10

pub fn of(plate: Plate, watch: Watch) -> Text {
  title = "Limit {watch.limit.name} ({watch.limit.temperature} C)"
  peak = watch.peak
  peak_line = "  Peak of {degrees.text(peak.temperature)} C at {nanos.text(peak.time)} s "
    + "in {plate.describe(peak.cell)}\n"
  crossing = watch.crossing else return "{title}: never crossed\n{peak_line}"

  seconds = crossing_time(crossing)
  var text = "{title}: first crossed at {seconds} s in {plate.describe(crossing.cell)}\n{peak_line}"
  for listing in listings(watch) { text.add(list_regions(plate.grid, listing)) }
  text
}

// The time is interpolated, so it's given only as far as the third digit of its step's length.
fn crossing_time(crossing: Crossing) -> Text {
  picos.text(picos.rounded_in_step(crossing.moment, crossing.step_start, crossing.overheating.time))
}

// One of a limit's lists of regions. `is_over` is by cell of the map.
type Listing { when: Text, is_over: List<Bool> }

fn Listing.of(when: Str, overheating: Overheating) -> Listing {
  Listing { when: "{when}, at {nanos.text(overheating.time)} s", is_over: overheating.is_over }
}

fn listings(watch: Watch) -> List<Listing> {
  // Every cell that was ever over the limit is in some list, and no list has any other cell.
  claim every cell: Cell {
    watch.limit.was_over_in(watch.seen, cell)
      == any listing in result { listing.is_over.get(cell) == true }
  }

  crossing = watch.crossing else return []
  var found: List<Listing> = [Listing.of("after the step that crossed it", crossing.overheating)]
  if watch.widest is some(widest) and widest.time != crossing.overheating.time {
    found.push(Listing.of("most widely", widest))
  }

  if has_unlisted(watch.was_ever_over, found) {
    found.push(Listing { when: "at any time", is_over: watch.was_ever_over })
  }

  found
}

fn has_unlisted(is_over: [Bool], listed: [Listing]) -> Bool {
  for cell in 0..is_over.size {
    if is_over[cell] and not listed.any(listing => listing.is_over[cell]) { return true }
  }

  false
}

fn list_regions(grid: Grid, listing: Listing) -> Text {
  var text = "  Overheated {listing.when}:\n"
  for index, region in regions.find(grid, listing.is_over) {
    text.add("    region {index + 1}, {region.size.with_noun("cell", "cells")}\n")
    for line in region.chunks(cells_per_line) {
      text.add("      {line.map(cell => grid.name_of(cell)).join(" ")}\n")
    }
  }

  text
}

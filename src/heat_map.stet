// Draws a frame as text, with a character for each cell, so that it lines up with the design's map.
import ./degrees
import ./frame { Frame }
import ./nanos
import ./plate { Plate }

const shades = ".:-=+*#%@"

// Shades are at least this many degrees apart, or an even plate would show its rounding errors.
const narrowest_band = 0.01

// Each shade covers `band` degrees, starting from `coolest`.
type Scale { coolest: F64, band: F64 }

fn Scale.shade(self, temperature: F64) -> Size {
  ((temperature - @coolest) / @band).to_int_clamped(0, shades.size - 1)
}

pub fn draw(plate: Plate, frame: Frame) -> Text {
  cells = plate.solid_cells()
  coolest = cells.min_by(cell => frame.temperature(cell)) else panic("a plate has a solid cell")
  hottest = cells.min_by(cell => -frame.temperature(cell)) else panic("a plate has a solid cell")
  (low, high) = (frame.temperature(coolest), frame.temperature(hottest))
  scale = Scale { coolest: low, band: max((high - low) / F64(shades.size), narrowest_band) }

  range = "{degrees.text(low)} to {degrees.text(high)} C, hottest at {plate.describe(hottest)}"
  "Heat map at {nanos.text(frame.time)} s: {range}\n"
    + picture(plate, frame, scale)
    + key(scale, high)
}

fn picture(plate: Plate, frame: Frame, scale: Scale) -> Text {
  grid = plate.grid
  margin = "  {grid.rows}".size
  var text = " ".repeat(margin + 2) + ruler(grid.columns) + "\n"
  for row in 0..grid.rows {
    text.add("{row + 1}".pad_start(margin) + " |")
    for column in 0..grid.columns {
      cell = grid.cell_at(row, column)
      text.push(
        if plate.is_solid(cell) { shades[scale.shade(frame.temperature(cell))] } else { ' ' }
      )
    }

    text.add("|\n")
  }

  text
}

// Numbers the first column and every tenth. A number's last digit is above its column.
fn ruler(columns: Size) -> Text {
  var text = "1"
  for column in 10..=columns by 10 { text.add("{column}".pad_start(column - text.size)) }
  text
}

fn key(scale: Scale, hottest: F64) -> Text {
  entries = List.filled_by(scale.shade(hottest) + 1, shade => {
    "[{Char(shades[shade])}] {degrees.text(scale.coolest + F64(shade) * scale.band)}"
  })

  "  from " + entries.chunks(5).map(line => line.join("  ")).join("\n       ") + "\n"
}

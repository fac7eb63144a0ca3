// Small designs for the tests, with numbers that are easy to check by hand.
import ./grid { Side }
import ./plate { Plate }
import ./plate_reader { read_plate }
import ./sheet { Sheet }

// A cell of A or H holds 1 J/K, and passes 1 W/K to another. One of B holds 10 J/K.
pub const unit_legend = """
  cell 1
  thickness 1
  start 20
  material A alloy conductivity 1 density 1 specific-heat 1
  material B brass conductivity 3 density 2 specific-heat 5
  heater H chip of A
  cutout .
  """

// Statements are separated by "; ", and the map's rows by spaces.
pub fn unit_text(statements: Str, rows: Str) -> Text {
  "{unit_legend}\n{statements.replace("; ", "\n")}\nmap\n{rows.replace(" ", "\n")}\n"
}

pub fn unit_plate(statements: Str, rows: Str) -> Plate {
  read_plate(Sheet.read(unit_text(statements, rows)))
}

// Cutouts are drawn with '.' or 'o'.
pub fn has_only_cutouts(side: Side, map: [Text]) -> Bool {
  letters = match side {
    :left => map.map(row => row[0])
    :right => map.map(row => row[row.size - 1])
    :top => copy map[0].bytes
    :bottom => copy map[map.size - 1].bytes
  }

  letters.all(letter => letter is '.' | 'o')
}

// Arithmetic on such a number is many times slower than on any other.
pub fn is_subnormal(number: F64) -> Bool { 0.0 < number.abs() < F64.smallest_normal() }

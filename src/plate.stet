// The part as its designer drew it. Units are SI, with temperatures in degrees Celsius.
import ./grid { Cell, Grid, Side }

// These ranges are far wider than any real part needs. They keep every product of a run finite,
// and every divisor above zero.
pub type Positive = F64 where 1e-12 <= it <= 1e12
pub type Celsius = F64 where -273.15 <= it <= 1e12

pub data Material {
  conductivity: Positive,   // W/(m K)
  density: Positive,        // kg/m^3
  specific_heat: Positive,  // J/(kg K)
}

// All of the cells that are drawn with one letter.
pub data Zone { letter: Char, name: Text, material: Material, is_heater: Bool }

// A position in a plate's `zones`.
pub type ZoneId = Size

// What a cell of the map is.
pub type Content = solid(zone: ZoneId) | cutout(letter: Char)

// An air edge's `film` is its heat transfer coefficient, in W/(m^2 K).
pub type Edge = insulated | held(temperature: Celsius) | air(temperature: Celsius, film: Positive)

pub data Plate {
  grid: Grid,
  cell_width: Positive,
  cell_height: Positive,
  thickness: Positive,
  zones: List<Zone>,
  cells: List<Content>,
  edges: [Edge; 4],  // in the order of `Side.all`
  start: Celsius,    // every cell's temperature at time 0
} where cells.size == grid.rows * grid.columns

pub fn Plate.is_solid(self, cell: Cell) -> Bool { cell < @cells.size and @cells[cell] is :solid(_) }

pub fn Plate.zone_at(self, cell: Cell) -> read Zone? {
  :solid(zone) = @cells[cell] else return none
  @zones[zone]
}

pub fn Plate.edge(self, side: Side) -> Edge { @edges[Int(side)] }

pub fn Plate.solid_cells(self) -> List<Cell> {
  var solids = List<Cell>()
  for cell in 0..@cells.size {
    if @is_solid(cell) { solids.push(cell) }
  }

  solids
}

// Names a cell and says what it is, as in "r3c12 (copper)".
pub fn Plate.describe(self, cell: Cell) -> Text {
  "{@grid.name_of(cell)} ({@zone_at(cell)?.name else "cutout"})"
}

// The part as its designer drew it. Units are SI, with temperatures in degrees Celsius.
import ./films { Films }
import ./grid { Cell, Grid, Side }
import ./nanos { Nanos }

// These ranges are far wider than any real part needs. They keep every product of a run finite,
// and every divisor above zero.
pub type Positive = F64 where 1e-12 <= it <= 1e12
pub type Celsius = F64 where -273.15 <= it <= 1e12

pub data Material {
  conductivity: Positive,   // W/(m K)
  density: Positive,        // kg/m^3
  specific_heat: Positive,  // J/(kg K)
}

// All of the cells that are drawn with one letter.
pub data Zone { letter: Char, name: Text, material: Material, is_heater: Bool }

// A position in a plate's `zones`.
pub type ZoneId = Size

// What a cell of the map is.
pub type Content = solid(zone: ZoneId) | cutout(letter: Char)

pub type Condition =
  | insulated
  | held(temperature: Celsius)
  | air(temperature: Celsius, films: Films)

pub fn Condition.film_at(self, time: Nanos) -> Positive? {
  :air(_, films) = self else return none
  films.at(time)
}

pub type Face = front | back

// A solid cell has six surfaces: four sides and two flat faces.
pub type Surface = side(Side) | face(Face)

pub const surfaces: [Surface; 6] = [
  :side(:left),
  :side(:right),
  :side(:top),
  :side(:bottom),
  :face(:front),
  :face(:back),
]

// A part of the plate's outside that a statement can name.
pub type Place = edge(Side) | face(Face) | face_in(face: Face, letter: Char) | rim(cutout: Char)

pub fn Place.describe(self) -> Text {
  match self {
    :edge(side) => "{side.name} edge"
    :face(face) => "{face.name} face"
    :face_in(face, letter) => "{face.name} face in {letter}"
    :rim(cutout) => "rim of {cutout}"
  }
}

// What one statement says of the plate's outside.
pub data Boundary {
  name: Text,  // for the ledger, as in "left edge"
  places: List<Place>,
  condition: Condition,
  line: Int? = none,  // An edge that's insulated by default has none.
}

pub fn Boundary.of(place: Place, condition: Condition, line: Int?) -> Boundary {
  Boundary { name: place.describe(), places: [place], condition, line }
}

// A position in a plate's `boundaries`. It's narrow to keep contacts small, as each step reads
// them.
pub type BoundaryId = u32

pub data Plate {
  grid: Grid,
  cell_width: Positive,
  cell_height: Positive,
  thickness: Positive,
  zones: List<Zone>,
  cells: List<Content>,
  boundaries: List<Boundary>,  // in the ledger's order
  start: Celsius,              // every cell's temperature at time 0
} where cells.size == grid.rows * grid.columns, have_own_places(boundaries)

pub fn Plate.is_solid(self, cell: Cell) -> Bool { cell < @cells.size and @cells[cell] is :solid(_) }

pub fn Plate.zone_at(self, cell: Cell) -> read Zone? {
  :solid(zone) = @cells[cell] else return none
  @zones[zone]
}

// No two statements name the same place.
pub fn have_own_places(boundaries: [Boundary]) -> Bool {
  every later in 0..boundaries.size {
    every earlier in 0..later {
      boundaries[later].places.all(place => not boundaries[earlier].places.has(place))
    }
  }
}

// What each kind of statement means.
pub spec fn Plate.covers(self, boundary: Boundary, cell: Cell, surface: Surface) -> Bool {
  some(:solid(id)) = @cells.get(cell) else return false
  match surface {
    :side(side) => {
      neighbor = @grid.beyond(side, cell) else return boundary.places.has(:edge(side))
      @cells.get(neighbor) is some(:cutout(letter)) and boundary.places.has(:rim(letter))
    }
    :face(face) => {
      zone = @zones.get(id) else return false
      lettered = Place.face_in(face, zone.letter)
      boundary.places.has(lettered)
        or (boundary.places.has(:face(face))
          and every other in @boundaries { not other.places.has(lettered) })
    }
  }
}

// The boundary that covers a surface of a solid cell, if any does.
pub fn Plate.boundary_at(self, cell: Cell, surface: Surface) -> BoundaryId? {
  claim if result is some(id) {
    id < @boundaries.size and @covers(@boundaries[id], cell, surface)
  }

  claim if result is none {
    every boundary in @boundaries { not @covers(boundary, cell, surface) }
  }

  // No surface is under two conditions, or under one while it conducts to a neighbor.
  claim every id, boundary in @boundaries {
    if @covers(boundary, cell, surface) { result is some(found) and found == id }
  }

  claim if surface is :side(side)
      and @is_solid(cell)
      and @grid.beyond(side, cell) is some(neighbor) {
    result is none or not @is_solid(neighbor)
  }

  if not @is_solid(cell) { return none }
  match surface {
    :side(side) => {
      neighbor = @grid.beyond(side, cell) else return @boundary_for(:edge(side))
      if @cells[neighbor] is :cutout(letter) { @boundary_for(:rim(letter)) } else { none }
    }
    :face(face) => {
      zone = try @zone_at(cell)
      @boundary_for(:face_in(face, zone.letter)) else @boundary_for(:face(face))
    }
  }
}

// The boundary whose statement names this place, if any does.
pub fn Plate.boundary_for(self, place: Place) -> BoundaryId? {
  u32(try @boundaries.find_where(boundary => boundary.places.has(place)))
}

pub spec fn Plate.covers_a_cell(self, boundary: Boundary) -> Bool {
  any cell in 0..@cells.size {
    any surface in surfaces { @covers(boundary, cell, surface) }
  }
}

// Each boundary's film at that time. Only air has one.
pub fn Plate.films_at(self, time: Nanos) -> List<Positive?> {
  claim result.size == @boundaries.size
  claim every id, boundary in @boundaries {
    if boundary.condition is :air(_, films) {
      result[id] == films.at(time)
    } else {
      result[id] is none
    }
  }

  @boundaries.map(boundary => boundary.condition.film_at(time))
}

pub spec fn Plate.changes_film_at(self, time: Int) -> Bool {
  any boundary in @boundaries {
    boundary.condition is :air(_, films) and films.changes_at(time)
  }
}

// No film changes after `start` and before `end`, even to the same value.
pub spec fn Plate.keeps_films(self, start: Nanos, end: Nanos) -> Bool {
  every time in start + 1..end {
    not @changes_film_at(time) and identical(@films_at(time), @films_at(start))
  }
}

// When a film next changes, or `until` if none does before then.
pub fn Plate.keeps_films_until(self, now: Nanos, until: Nanos) -> Nanos {
  require now < until

  claim now < result <= until
  claim result == until or @changes_film_at(result)
  claim @keeps_films(now, result)

  var end = until
  for boundary in @boundaries {
    :air(_, films) = boundary.condition else continue
    if films.next_change(now) is some(time) { end = min(end, time) }
  }

  end
}

pub fn Plate.solid_cells(self) -> List<Cell> {
  var solids = List<Cell>()
  for cell in 0..@cells.size {
    if @is_solid(cell) { solids.push(cell) }
  }

  solids
}

// The cells of each heater, by zone. A zone that isn't a heater has none.
pub fn Plate.heater_cells(self) -> List<List<Cell>> {
  claim every cells in result {
    every cell in cells { @is_solid(cell) }
  }

  var by_zone = List.filled(@zones.size, List<Cell>())
  for cell, content in @cells {
    if content is :solid(zone) and @zones[zone].is_heater { by_zone[zone].push(cell) }
  }

  by_zone
}

// Names a cell and says what it is, as in "r3c12 (copper)".
pub fn Plate.describe(self, cell: Cell) -> Text {
  "{@grid.name_of(cell)} ({@zone_at(cell)?.name else "cutout"})"
}

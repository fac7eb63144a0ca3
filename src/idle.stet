// Finds an edge, a face or a rim that would do nothing.
import ./grid { Cell, Side }
import ./plate { Boundary, Place, Plate, Surface, surfaces }

// It's held or cooled, and yet has no solid cell to act on.
pub spec fn is_idle(plate: Plate, boundary: Boundary) -> Bool {
  boundary.condition is not :insulated and not plate.covers_a_cell(boundary)
}

// The position of the first of these that's idle on the plate.
pub fn find(plate: Plate, boundaries: [Boundary]) -> Size? {
  claim if result is some(at) { at < boundaries.size and is_idle(plate, boundaries[at]) }
  claim every earlier in 0..(result else boundaries.size) {
    not is_idle(plate, boundaries[earlier])
  }

  // One pass over the map does for all of the faces, and without them none is needed.
  letters = if boundaries.any(boundary => has_a_face(boundary)) { solid_letters(plate) } else { [] }
  for at, boundary in boundaries {
    if boundary.condition is not :insulated and not acts_on_a_cell(plate, boundary, letters) {
      return at
    }
  }

  none
}

fn has_a_face(boundary: Boundary) -> Bool {
  boundary.places.any(place => place is :face(_) | :face_in(_, _))
}

fn acts_on_a_cell(plate: Plate, boundary: Boundary, letters: [Char]) -> Bool {
  proved require not has_a_face(boundary) or are_solid_letters(plate, letters)

  claim result == plate.covers_a_cell(boundary)

  for at, place in boundary.places {
    invariant every done in boundary.places[..at] { not is_on_map(plate, done) }

    if has_place(plate, place, letters) { return true }
  }

  false
}

// Some solid cell has a surface at this place.
spec fn is_on_map(plate: Plate, place: Place) -> Bool {
  any cell in 0..plate.cells.size { has_surface_at(plate, cell, place) }
}

spec fn has_surface_at(plate: Plate, cell: Cell, place: Place) -> Bool {
  some(:solid(id)) = plate.cells.get(cell) else return false
  match place {
    :edge(side) => plate.grid.is_on(side, cell)
    :rim(letter) => any side in Side.all {
      plate.grid.beyond(side, cell) is some(neighbor)
        and plate.cells.get(neighbor) == :cutout(letter)
    }
    :face_in(_, letter) => plate.zones.get(id)?.letter == letter
    :face(face) => plate.zones.get(id) is some(zone)
      and every other in plate.boundaries { not other.places.has(:face_in(face, zone.letter)) }
  }
}

fn has_place(plate: Plate, place: Place, letters: [Char]) -> Bool {
  proved require place is :edge(_) | :rim(_) or are_solid_letters(plate, letters)

  claim result == is_on_map(plate, place)

  match place {
    :edge(side) => has_solid_on(plate, side)
    :face(face) => letters.any(letter => plate.boundary_for(:face_in(face, letter)) is none)
    :face_in(_, letter) => letters.has(letter)
    :rim(letter) => has_solid_beside(plate, letter)
  }
}

spec fn are_solid_letters(plate: Plate, letters: [Char]) -> Bool {
  every letter: Char {
    letters.has(letter) == any content in plate.cells {
      content is :solid(id) and plate.zones.get(id)?.letter == letter
    }
  }
}

// The letters that solid cells are drawn with.
fn solid_letters(plate: Plate) -> List<Char> {
  claim are_solid_letters(plate, result)

  var is_drawn = List.filled(plate.zones.size, false)
  for cell, content in plate.cells {
    invariant every id in 0..plate.zones.size {
      is_drawn[id] == plate.cells[..cell].has(:solid(id))
    }

    if content is :solid(zone) { is_drawn[zone] = true }
  }

  var letters = List<Char>()
  for id, zone in plate.zones {
    if is_drawn[id] { letters.push(zone.letter) }
  }

  letters
}

fn has_solid_on(plate: Plate, side: Side) -> Bool {
  claim result == is_on_map(plate, :edge(side))

  for cell in plate.grid.first_on(side)..plate.cells.size {
    if plate.is_solid(cell) and plate.grid.is_on(side, cell) { return true }
  }

  false
}

// It looks out from the cutouts, since most maps have far fewer of those.
fn has_solid_beside(plate: Plate, cutout: Char) -> Bool {
  claim result == is_on_map(plate, :rim(cutout))

  for cell, content in plate.cells {
    if content != :cutout(cutout) { continue }
    for side in Side.all {
      if plate.grid.beyond(side, cell) is some(neighbor) and plate.is_solid(neighbor) {
        return true
      }
    }
  }

  false
}

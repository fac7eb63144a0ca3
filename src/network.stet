// The plate as finite volumes: a heat capacity for each solid cell, and a conductance for each face
// that heat can cross. Both methods step this network, and neither looks at the map.
//
// A run keeps each temperature as its rise above the starting one. That way a plate at rest stays
// exactly at rest, and a little heat isn't rounded away in a warm plate.
import ./grid { Cell, Side }
import ./plate { Plate, ZoneId }

// A solid cell. Its capacity is in J/K.
pub data Node { cell: Cell, zone: ZoneId, capacity: F64 }

// The face between two solid cells. Conductances are in W/K.
pub data Link { first: Cell, second: Cell, conductance: F64 }

// The face between a solid cell and an edge that's held or cooled.
pub data Contact { cell: Cell, side: Side, conductance: F64, outside_rise: F64 }

// Lists of temperatures and watts have `cell_count` items, one for each cell of the map.
pub data Network { cell_count: Size, nodes: List<Node>, links: List<Link>, contacts: List<Contact> }

// Cutouts never carry heat: nothing in the network stores it in one, or leads it to or from one.
pub spec fn Network.avoids_cutouts(self, plate: Plate) -> Bool {
  (every node in @nodes { plate.is_solid(node.cell) })
    and (every link in @links { plate.is_solid(link.first) and plate.is_solid(link.second) })
    and (every contact in @contacts { plate.is_solid(contact.cell) })
}

pub fn Network.of(plate: Plate) -> Network {
  claim result.avoids_cutouts(plate)
  claim every cell in 0..plate.cells.size {
    if plate.is_solid(cell) {
      any node in result.nodes { node.cell == cell }
    }
  }

  Network {
    cell_count: plate.cells.size,
    nodes: nodes_of(plate),
    links: links_of(plate),
    contacts: contacts_of(plate),
  }
}

fn nodes_of(plate: Plate) -> List<Node> {
  volume = plate.cell_width * plate.cell_height * plate.thickness
  var nodes = List<Node>()
  for cell, content in plate.cells {
    zone = content else continue
    material = plate.zones[zone].material
    nodes.push(Node { cell, zone, capacity: material.density * material.specific_heat * volume })
  }

  nodes
}

fn links_of(plate: Plate) -> List<Link> {
  var links = List<Link>()
  for cell in 0..plate.cells.size {
    if link_across(plate, cell, :right, plate.grid.right_of(cell)) is some(link) {
      links.push(link)
    }

    if link_across(plate, cell, :bottom, plate.grid.below(cell)) is some(link) { links.push(link) }
  }

  links
}

// Heat goes through half of each cell in turn, so their resistances add.
fn link_across(plate: Plate, first: Cell, side: Side, neighbor: Cell?) -> Link? {
  second = try neighbor
  if not plate.is_solid(first) or not plate.is_solid(second) { return none }
  resistance = half_resistance(plate, first, side) + half_resistance(plate, second, side)
  Link { first, second, conductance: 1.0 / resistance }
}

fn contacts_of(plate: Plate) -> List<Contact> {
  var contacts = List<Contact>()
  for cell in 0..plate.cells.size {
    for side in Side.all {
      if contact_at(plate, cell, side) is some(contact) { contacts.push(contact) }
    }
  }

  contacts
}

fn contact_at(plate: Plate, cell: Cell, side: Side) -> Contact? {
  if not plate.is_solid(cell) or not plate.grid.is_on(side, cell) { return none }
  (outside, film_resistance) = match plate.edge(side) {
    :insulated => return none
    :held(temperature) => (temperature, 0.0)
    :air(temperature, film) => (temperature, 1.0 / (film * face_area(plate, side)))
  }

  resistance = half_resistance(plate, cell, side) + film_resistance
  Contact { cell, side, conductance: 1.0 / resistance, outside_rise: outside - plate.start }
}

fn face_area(plate: Plate, side: Side) -> F64 {
  plate.thickness * if side is :left | :right { plate.cell_height } else { plate.cell_width }
}

// The resistance from the center of a solid cell to one of its faces, in K/W.
fn half_resistance(plate: Plate, cell: Cell, side: Side) -> F64 {
  zone = plate.zone_at(cell) else panic("a cutout has no faces")
  length = if side is :left | :right { plate.cell_width } else { plate.cell_height }
  length / 2.0 / (zone.material.conductivity * face_area(plate, side))
}

// The watts that come in through this face, which are negative if heat is leaving.
pub fn Contact.inflow(self, rises: [F64]) -> F64 { @conductance * (@outside_rise - rises[@cell]) }

// The watts that flow into each cell at these temperatures, from its heater, neighbors and edges.
pub fn Network.inflows(self, rises: [F64], heating: [F64]) -> List<F64> {
  var inflows = copy heating
  for link in @links {
    transfer(edit inflows, link, link.conductance * (rises[link.first] - rises[link.second]))
  }

  for contact in @contacts { inflows[contact.cell] += contact.inflow(rises) }
  inflows
}

fn transfer(edit inflows: [F64], link: Link, watts: F64) {
  spec before = old inflows
  spec first = link.first
  spec second = link.second

  // What one cell loses, its neighbor gains, and no other cell is touched.
  claim if first != second {
    identical(inflows[first], before[first] - watts)
      and identical(inflows[second], before[second] + watts)
  }

  claim every cell in 0..inflows.size {
    cell == first or cell == second or identical(inflows[cell], before[cell])
  }

  // So no heat is made or lost, beyond rounding.
  spec scale = before[first].abs() + before[second].abs() + watts.abs()
  claim if first != second
      and before[first].abs() <= 1e50
      and before[second].abs() <= 1e50
      and watts.abs() <= 1e50 {
    ((inflows[first] + inflows[second]) - (before[first] + before[second])).abs()
      <= 1e-15 * scale + 1e-30
  }

  inflows[link.first] -= watts
  inflows[link.second] += watts
}

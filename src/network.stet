// The plate as finite volumes: a heat capacity for each solid cell, and a conductance for each
// surface that heat can cross. Both methods step this network, and neither looks at the map.
//
// A run keeps each temperature as its rise above the starting one. That way a plate at rest stays
// exactly at rest, and a little heat isn't rounded away in a warm plate.
import ./grid { Cell, Side }
import ./nanos { Nanos }
import ./plate { BoundaryId, Plate, Positive, Surface, ZoneId, surfaces }

// A solid cell. Its capacity is in J/K.
pub data Node { cell: Cell, zone: ZoneId, capacity: F64 }

// The side between two solid cells. Conductances are in W/K.
pub data Link { first: Cell, second: Cell, conductance: F64 } where first != second

// A surface of a solid cell that's held or cooled.
pub data Contact {
  cell: Cell,
  surface: Surface,
  boundary: BoundaryId,
  conductance: F64,
  outside_rise: F64,
}

// Lists of temperatures and watts have `cell_count` items, one for each cell of the map.
pub data Network {
  cell_count: Size,
  nodes: List<Node>,
  links: List<Link>,
  contacts: List<Contact>,
  films: List<Positive?>,  // the ones that the contacts conduct through, by boundary
}

// Cutouts never carry heat: nothing in the network stores it in one, or leads it to or from one.
pub spec fn Network.avoids_cutouts(self, plate: Plate) -> Bool {
  (every node in @nodes { plate.is_solid(node.cell) })
    and (every link in @links { plate.is_solid(link.first) and plate.is_solid(link.second) })
    and (every contact in @contacts { plate.is_solid(contact.cell) })
}

// They're in reading order, so no cell has two.
pub spec fn are_in_order(nodes: [Node]) -> Bool {
  every later in 0..nodes.size {
    every earlier in 0..later { nodes[earlier].cell < nodes[later].cell }
  }
}

pub spec fn Network.has_node(self, cell: Cell) -> Bool {
  any node in @nodes { node.cell == cell }
}

// How many links join two cells, in either direction.
spec fn links_between(links: [Link], a: Cell, b: Cell) -> Int {
  links.count(
    link => (link.first == a and link.second == b) or (link.first == b and link.second == a)
  )
}

spec fn contacts_at(contacts: [Contact], cell: Cell, surface: Surface) -> Int {
  contacts.count(contact => contact.cell == cell and contact.surface == surface)
}

spec fn one_if(condition: Bool) -> Int {
  if condition { 1 } else { 0 }
}

spec fn share_a_side(plate: Plate, a: Cell, b: Cell) -> Bool {
  plate.is_solid(a) and plate.is_solid(b) and plate.grid.are_neighbors(a, b)
}

spec fn is_exposed(plate: Plate, cell: Cell, surface: Surface) -> Bool {
  any boundary in plate.boundaries {
    boundary.condition is not :insulated and plate.covers(boundary, cell, surface)
  }
}

spec fn follows_boundary(plate: Plate, contact: Contact) -> Bool {
  boundary = plate.boundaries.get(contact.boundary) else return false
  plate.covers(boundary, contact.cell, contact.surface) and match boundary.condition {
    :insulated => false
    :held(temperature) | :air(temperature, _) =>
      identical(contact.outside_rise, temperature - plate.start)
  }
}

// The network at time 0.
pub fn Network.of(plate: Plate) -> Network {
  claim result.avoids_cutouts(plate)
  claim result.cell_count == plate.cells.size
  claim every cell in 0..plate.cells.size {
    if plate.is_solid(cell) {
      any node in result.nodes { node.cell == cell }
    }
  }

  claim are_in_order(result.nodes)

  // Each pair of solid neighbors has exactly one link, and no other cells have any.
  claim every a: Cell {
    every b: Cell {
      links_between(result.links, a, b) == one_if(share_a_side(plate, a, b))
    }
  }

  // The same goes for contacts and the surfaces that are held or cooled.
  claim every cell: Cell {
    every surface: Surface {
      contacts_at(result.contacts, cell, surface) == one_if(is_exposed(plate, cell, surface))
    }
  }

  // Each contact belongs to the boundary that covers its surface, and has that one's temperature.
  claim every contact in result.contacts { follows_boundary(plate, contact) }

  // Its contacts already conduct through the first films.
  claim identical(result, result.at(plate, 0))

  // Every link conducts, from hot to cold.
  claim every link in result.links { link.conductance > 0.0 }

  Network {
    cell_count: plate.cells.size,
    nodes: nodes_of(plate),
    links: links_of(plate),
    contacts: contacts_of(plate),
    films: plate.films_at(0),
  }
}

// Each contact conducts through its own boundary's film at that time, and nothing else differs.
pub spec fn Network.at(self, plate: Plate, time: Nanos) -> Network {
  @with_films(plate, plate.films_at(time))
}

spec fn Network.with_films(self, plate: Plate, films: List<Positive?>) -> Network {
  Network { ..self, contacts: @contacts.map(contact => contact.with_film(plate, films)), films }
}

// The early returns are for contacts that aren't this plate's.
spec fn Contact.with_film(self, plate: Plate, films: [Positive?]) -> Contact {
  some(:solid(zone)) = plate.cells.get(@cell) else return self
  if zone >= plate.zones.size or @boundary >= films.size { return self }
  Contact { ..self, conductance: conductance(plate, @cell, @surface, films[@boundary]) }
}

pub proof fn earlier_films_leave_no_trace(
  network: Network,
  plate: Plate,
  earlier: Nanos,
  time: Nanos,
) {
  claim identical(network.at(plate, earlier).at(plate, time), network.at(plate, time))
}

pub fn Network.set_films(edit self, plate: Plate, time: Nanos) {
  claim identical(self, (old self).at(plate, time))

  @films = plate.films_at(time)
  for edit contact in @contacts {
    contact.conductance =
      conductance(plate, contact.cell, contact.surface, @films[contact.boundary])
  }
}

fn nodes_of(plate: Plate) -> List<Node> {
  claim every node in result { plate.is_solid(node.cell) }

  volume = plate.cell_width * plate.cell_height * plate.thickness
  var nodes = List<Node>()
  for cell, content in plate.cells {
    :solid(zone) = content else continue
    material = plate.zones[zone].material
    nodes.push(Node { cell, zone, capacity: material.density * material.specific_heat * volume })
  }

  nodes
}

fn links_of(plate: Plate) -> List<Link> {
  claim every link in result { plate.is_solid(link.first) and plate.is_solid(link.second) }
  claim every a: Cell {
    every b: Cell {
      links_between(result, a, b) == one_if(share_a_side(plate, a, b))
    }
  }

  var links = List<Link>()
  for cell in 0..plate.cells.size {
    invariant every a: Cell {
      every b: Cell {
        links_between(links, a, b) == one_if(min(a, b) < cell and share_a_side(plate, a, b))
      }
    }

    prove every other in 0..plate.cells.size {
      (cell < other and plate.grid.are_neighbors(cell, other))
        == (plate.grid.right_of(cell) == other or plate.grid.below(cell) == other)
    }

    if link_across(plate, cell, :right, plate.grid.right_of(cell)) is some(link) {
      links.push(link)
    }

    if link_across(plate, cell, :bottom, plate.grid.below(cell)) is some(link) { links.push(link) }
  }

  links
}

// Heat goes through half of each cell in turn, so their resistances add.
fn link_across(plate: Plate, first: Cell, side: Side, neighbor: Cell?) -> Link? {
  claim if result is some(link) { link.conductance > 0.0 }

  second = try neighbor
  if not plate.is_solid(first) or not plate.is_solid(second) { return none }
  resistance =
    half_resistance(plate, first, :side(side)) + half_resistance(plate, second, :side(side))
  Link { first, second, conductance: 1.0 / resistance }
}

fn contacts_of(plate: Plate) -> List<Contact> {
  claim every contact in result { plate.is_solid(contact.cell) }
  claim every cell: Cell {
    every surface: Surface {
      contacts_at(result, cell, surface) == one_if(is_exposed(plate, cell, surface))
    }
  }

  claim every contact in result {
    identical(contact, contact.with_film(plate, plate.films_at(0)))
  }

  has_only_edges = plate.boundaries.all(boundary => boundary.places.all(place => place is :edge(_)))
  var contacts = List<Contact>()
  for cell in 0..plate.cells.size {
    // This only saves time: such a cell has no contacts.
    if has_only_edges and not Side.all.any(side => plate.grid.is_on(side, cell)) { continue }
    for at, surface in surfaces {
      invariant every other: Cell {
        every its: Surface {
          is_done = other < cell or (other == cell and surfaces[..at].has(its))
          contacts_at(contacts, other, its) == one_if(is_done and is_exposed(plate, other, its))
        }
      }

      if contact_at(plate, cell, surface) is some(contact) { contacts.push(contact) }
    }
  }

  contacts
}

fn contact_at(plate: Plate, cell: Cell, surface: Surface) -> Contact? {
  claim (result is not none) == is_exposed(plate, cell, surface)
  claim if result is some(contact) {
    contact.cell == cell and contact.surface == surface and follows_boundary(plate, contact)
  }

  claim if result is some(contact) {
    identical(contact, contact.with_film(plate, plate.films_at(0)))
  }

  boundary = try plate.boundary_at(cell, surface)
  condition = plate.boundaries[boundary].condition
  outside = match condition {
    :insulated => return none
    :held(temperature) | :air(temperature, _) => temperature
  }

  Contact {
    cell,
    surface,
    boundary,
    conductance: conductance(plate, cell, surface, condition.film_at(0)),
    outside_rise: outside - plate.start,
  }
}

// From the center of a cell to the outside, through the film if there is one.
fn conductance(plate: Plate, cell: Cell, surface: Surface, film: Positive?) -> F64 {
  film_resistance = film.map(coefficient => 1.0 / (coefficient * area(plate, surface))) else 0.0
  1.0 / (half_resistance(plate, cell, surface) + film_resistance)
}

fn area(plate: Plate, surface: Surface) -> F64 {
  match surface {
    :side(:left | :right) => plate.thickness * plate.cell_height
    :side(:top | :bottom) => plate.thickness * plate.cell_width
    :face(_) => plate.cell_width * plate.cell_height
  }
}

// The resistance from the center of a solid cell to one of its surfaces, in K/W.
fn half_resistance(plate: Plate, cell: Cell, surface: Surface) -> F64 {
  claim 1e-50 <= result <= 1e50

  zone = plate.zone_at(cell) else panic("a cutout has no surfaces")
  length = match surface {
    :side(:left | :right) => plate.cell_width
    :side(:top | :bottom) => plate.cell_height
    :face(_) => plate.thickness
  }

  length / 2.0 / (zone.material.conductivity * area(plate, surface))
}

// The watts that come in through this surface, which are negative if heat is leaving.
pub fn Contact.inflow(self, rises: [F64]) -> F64 { @conductance * (@outside_rise - rises[@cell]) }

// The watts that flow into one cell: its heating, and one term for each of its links and contacts.
pub spec fn Network.inflow_at(self, rises: [F64], cell: Cell, heating: F64) -> F64 {
  plus_contacts(plus_links(heating, @links, rises, cell), @contacts, rises, cell)
}

// The very same watts leave one end of a link and enter the other.
spec fn plus_links(watts: F64, links: [Link], rises: [F64], cell: Cell) -> F64 {
  link = links.last() else return watts
  others = plus_links(watts, links[..links.size - 1], rises, cell)
  flow = link.conductance * (rise_at(rises, link.first) - rise_at(rises, link.second))
  if cell == link.first {
    others - flow
  } else if cell == link.second {
    others + flow
  } else {
    others
  }
}

spec fn plus_contacts(watts: F64, contacts: [Contact], rises: [F64], cell: Cell) -> F64 {
  contact = contacts.last() else return watts
  others = plus_contacts(watts, contacts[..contacts.size - 1], rises, cell)
  flow = contact.conductance * (contact.outside_rise - rise_at(rises, cell))
  if cell == contact.cell { others + flow } else { others }
}

spec fn rise_at(rises: [F64], cell: Cell) -> F64 { rises.get(cell) else F64.nan() }

// The watts that flow into each cell at these temperatures, from its heater, links and contacts.
pub fn Network.inflows(self, rises: [F64], heating: [F64]) -> List<F64> {
  claim result.size == heating.size
  claim every cell, watts in heating { identical(result[cell], @inflow_at(rises, cell, watts)) }

  var inflows = copy heating
  for at, link in @links {
    invariant every cell, watts in heating {
      identical(inflows[cell], plus_links(watts, @links[..at], rises, cell))
    }

    transfer(edit inflows, link, link.conductance * (rises[link.first] - rises[link.second]))
  }

  spec conducted = inflows
  for at, contact in @contacts {
    invariant every cell, watts in conducted {
      identical(inflows[cell], plus_contacts(watts, @contacts[..at], rises, cell))
    }

    inflows[contact.cell] += contact.inflow(rises)
  }

  inflows
}

fn transfer(edit inflows: [F64], link: Link, watts: F64) {
  spec before = old inflows
  spec first = link.first
  spec second = link.second

  // What one cell loses, its neighbor gains, and no other cell is touched.
  claim identical(inflows[first], before[first] - watts)
  claim identical(inflows[second], before[second] + watts)
  claim every cell in 0..inflows.size {
    cell == first or cell == second or identical(inflows[cell], before[cell])
  }

  // So no heat is made or lost, beyond rounding.
  spec scale = before[first].abs() + before[second].abs() + watts.abs()
  claim if before[first].abs() <= 1e50 and before[second].abs() <= 1e50 and watts.abs() <= 1e50 {
    ((inflows[first] + inflows[second]) - (before[first] + before[second])).abs()
      <= 1e-15 * scale + 1e-30
  }

  inflows[link.first] -= watts
  inflows[link.second] += watts
}

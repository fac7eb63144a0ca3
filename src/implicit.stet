// The implicit method (backward Euler): heat flows as the temperatures at the end of a step say.
// However long the step, it doesn't overshoot or ring.
import ./dissection
import ./grid { Cell }
import ./network { Contact, Network }
import ./plate { Plate, Positive }
import ./solver { Factors, Solver }

// Factoring costs much more than solving, and each length of step needs its own for each set of
// films. A heater or a fan that's switched in a cycle needs the same few again and again, so the
// latest are kept. A stretch has at most two lengths of step, so sixteen are enough for any cycle
// of eight switches or changes.
const most_kept = 16

// Each takes a lot of memory, so after the first few, only as many are kept as fit in these bytes.
const fewest_kept = 4
const spare_bytes = 750_000_000

type Factoring { seconds: F64, films: List<Positive?>, factors: Factors }

pub type Stepper {
  solver: Solver,
  factorings: List<Factoring>,  // in the order that they were last used
  room: Size,                   // how many of them are kept
}

pub spec fn Stepper.solves_for(self, cell: Cell) -> Bool { @solver.has(cell) }

pub fn Stepper.new(plate: Plate, network: Network) -> Stepper {
  claim every cell: Cell {
    if result.solves_for(cell) { plate.is_solid(cell) }
  }

  solver = Solver.new(dissection.order_of(plate), network.links)
  Stepper { room: room_for(solver.bytes_of_factors()), solver, factorings: [] }
}

fn room_for(bytes_each: Size) -> Size {
  require bytes_each > 0

  min(fewest_kept + spare_bytes / bytes_each, most_kept)
}

// `heating` is the watts that heaters put into each cell. Returns the watts that came in at each
// contact.
pub fn Stepper.advance(
  edit self,
  network: Network,
  edit rises: [F64],
  heating: [F64],
  seconds: F64,
) -> List<F64> {
  claim every cell: Cell { @solves_for(cell) == (old self).solves_for(cell) }
  claim every cell in 0..rises.size {
    @solves_for(cell)
      or network.has_node(cell)
      or network.contacts.any(contact => contact.cell == cell)
      or identical(rises[cell], (old rises)[cell])
  }

  @factor(network, seconds)
  before = copy rises
  @solve_above(0.0, network, edit rises, heating, seconds)
  var contact_flows = network.contacts.map(contact => contact.inflow(rises))

  // Measured from a boundary's own temperature, the cells beside it keep all of their digits.
  var bases = List<F64>()
  for contact in network.contacts {
    if has_lost_digits(contact, rises) { bases.push_unique(contact.outside_rise) }
  }

  for base in bases {
    var above = copy before
    @solve_above(base, network, edit above, heating, seconds)
    for at, contact in network.contacts {
      if contact.outside_rise == base {
        contact_flows[at] = -contact.conductance * above[contact.cell]
      }
    }
  }

  contact_flows
}

// Puts this step's factoring last.
fn Stepper.factor(edit self, network: Network, seconds: F64) {
  kept =
    @factorings.find_last_where(each => each.seconds == seconds and each.films == network.films)
  if kept is some(found) {
    for at in found + 1..@factorings.size { @factorings.swap(at - 1, at) }
    return
  }

  if @factorings.size == @room { _ = @factorings.remove(0) }
  factors = @solver.factor(grounds(network, seconds))
  @factorings.push(Factoring { seconds, films: network.films, factors })
}

// Replaces each rise with how far above `base` it is when the step ends.
fn Stepper.solve_above(
  self,
  base: F64,
  network: Network,
  edit rises: [F64],
  heating: [F64],
  seconds: F64,
) {
  claim every cell in 0..rises.size {
    @solves_for(cell)
      or network.has_node(cell)
      or network.contacts.any(contact => contact.cell == cell)
      or identical(rises[cell], (old rises)[cell])
  }

  // Each rise becomes its cell's source, which the solver turns into the answer.
  for node in network.nodes {
    rises[node.cell] = node.capacity / seconds * (rises[node.cell] - base) + heating[node.cell]
  }

  for contact in network.contacts {
    rises[contact.cell] += contact.conductance * (contact.outside_rise - base)
  }

  factoring = @factorings.last() else panic("this step has been factored")
  @solver.solve(factoring.factors, edit rises)
}

// When a cell is almost at its contact's temperature, their difference is largely rounding, which a
// long step would multiply into a visible amount of energy.
fn has_lost_digits(contact: Contact, rises: [F64]) -> Bool {
  (contact.outside_rise - rises[contact.cell]).abs() < 1e-5 * contact.outside_rise.abs()
}

// What ties each cell to a temperature that's already known: its own last one, and its contacts'.
fn grounds(network: Network, seconds: F64) -> List<F64> {
  var by_cell = List.filled(network.cell_count, 0.0)
  for node in network.nodes { by_cell[node.cell] = node.capacity / seconds }
  for contact in network.contacts { by_cell[contact.cell] += contact.conductance }
  by_cell
}

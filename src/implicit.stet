// The implicit method (backward Euler): heat flows as the temperatures at the end of a step say.
// However long the step, it doesn't overshoot or ring.
import ./dissection
import ./factorings { Factorings }
import ./grid { Cell }
import ./network { Contact, Network }
import ./plate { Plate }
import ./solver { Factors, Solver }

pub type Stepper { solver: Solver, factorings: Factorings }

pub spec fn Stepper.solves_for(self, cell: Cell) -> Bool { @solver.has(cell) }

pub fn Stepper.new(plate: Plate, network: Network) -> Stepper {
  claim every cell: Cell {
    if result.solves_for(cell) { plate.is_solid(cell) }
  }

  solver = Solver.new(dissection.order_of(plate), network.links)
  Stepper { factorings: Factorings.new(solver.bytes_of_factors()), solver }
}

// `heating` is the watts that heaters put into each cell. Returns the watts that came in at each
// contact.
pub fn Stepper.advance(
  edit self,
  network: Network,
  edit rises: [F64],
  heating: [F64],
  seconds: F64,
) -> List<F64> {
  claim every cell: Cell { @solves_for(cell) == (old self).solves_for(cell) }
  claim every cell in 0..rises.size {
    @solves_for(cell)
      or network.has_node(cell)
      or network.contacts.any(contact => contact.cell == cell)
      or identical(rises[cell], (old rises)[cell])
  }

  factors =
    @factorings.get_or_make(seconds, network.films, () => @solver.factor(grounds(network, seconds)))
  before = copy rises
  solve_above(@solver, factors, 0.0, network, edit rises, heating, seconds)
  var contact_flows = network.contacts.map(contact => contact.inflow(rises))

  // Measured from a boundary's own temperature, the cells beside it keep all of their digits.
  var bases = List<F64>()
  for contact in network.contacts {
    if has_lost_digits(contact, rises) { bases.push_unique(contact.outside_rise) }
  }

  for base in bases {
    var above = copy before
    solve_above(@solver, factors, base, network, edit above, heating, seconds)
    for at, contact in network.contacts {
      if contact.outside_rise == base {
        contact_flows[at] = -contact.conductance * above[contact.cell]
      }
    }
  }

  contact_flows
}

// Replaces each rise with how far above `base` it is when the step ends.
fn solve_above(
  solver: Solver,
  factors: Factors,
  base: F64,
  network: Network,
  edit rises: [F64],
  heating: [F64],
  seconds: F64,
) {
  claim every cell in 0..rises.size {
    solver.has(cell)
      or network.has_node(cell)
      or network.contacts.any(contact => contact.cell == cell)
      or identical(rises[cell], (old rises)[cell])
  }

  // Each rise becomes its cell's source, which the solver turns into the answer.
  for node in network.nodes {
    rises[node.cell] = node.capacity / seconds * (rises[node.cell] - base) + heating[node.cell]
  }

  for contact in network.contacts {
    rises[contact.cell] += contact.conductance * (contact.outside_rise - base)
  }

  solver.solve(factors, edit rises)
}

// When a cell is almost at its contact's temperature, their difference is largely rounding, which a
// long step would multiply into a visible amount of energy.
fn has_lost_digits(contact: Contact, rises: [F64]) -> Bool {
  (contact.outside_rise - rises[contact.cell]).abs() < 1e-5 * contact.outside_rise.abs()
}

// What ties each cell to a temperature that's already known: its own last one, and its contacts'.
fn grounds(network: Network, seconds: F64) -> List<F64> {
  var by_cell = List.filled(network.cell_count, 0.0)
  for node in network.nodes { by_cell[node.cell] = node.capacity / seconds }
  for contact in network.contacts { by_cell[contact.cell] += contact.conductance }
  by_cell
}

// The implicit method (backward Euler): heat flows as the temperatures at the end of a step say.
// However long the step, it doesn't overshoot or ring.
import ./dissection
import ./factorings { Factorings }
import ./grid { Cell }
import ./network { Contact, Network }
import ./plate { Plate }
import ./solver { Factors, Solver }

pub type Stepper { solver: Solver, factorings: Factorings }

pub spec fn Stepper.solves_for(self, cell: Cell) -> Bool { @solver.has(cell) }

pub fn Stepper.new(plate: Plate, network: Network) -> Stepper {
  claim every cell: Cell {
    if result.solves_for(cell) { plate.is_solid(cell) }
  }

  solver = Solver.new(dissection.order_of(plate), network.links)
  Stepper { factorings: Factorings.new(solver.bytes_of_factors()), solver }
}

// `heating` is the watts that heaters put into each cell. Returns the watts that came in at each
// contact.
pub fn Stepper.advance(
  edit self,
  network: Network,
  edit rises: [F64],
  heating: [F64],
  seconds: F64,
) -> List<F64> {
  claim every cell: Cell { @solves_for(cell) == (old self).solves_for(cell) }
  claim every cell in 0..rises.size {
    @solves_for(cell)
      or network.has_node(cell)
      or network.contacts.any(contact => contact.cell == cell)
      or identical(rises[cell], (old rises)[cell])
  }

  factors =
    @factorings.get_or_make(seconds, network.films, () => @solver.factor(grounds(network, seconds)))
  equations = Equations { solver: @solver, factors, network, heating, seconds }
  before = copy rises
  equations.solve_above(0.0, edit rises)
  equations.contact_flows(before, rises)
}

// One step's equations, factored and ready to solve. Its methods are inline, since the calls alone
// would make a small plate's steps 5% slower.
type Equations {
  solver: read Solver,
  factors: read Factors,
  network: read Network,
  heating: [F64],
  seconds: F64,
}

// Replaces each rise with how far above `base` it is when the step ends.
inline fn Equations.solve_above(self, base: F64, edit rises: [F64]) {
  claim every cell in 0..rises.size {
    @solver.has(cell)
      or @network.has_node(cell)
      or @network.contacts.any(contact => contact.cell == cell)
      or identical(rises[cell], (old rises)[cell])
  }

  // Each rise becomes its cell's source, which the solver turns into the answer.
  for node in @network.nodes {
    rises[node.cell] = node.capacity / @seconds * (rises[node.cell] - base) + @heating[node.cell]
  }

  for contact in @network.contacts {
    rises[contact.cell] += contact.conductance * (contact.outside_rise - base)
  }

  @solver.solve(@factors, edit rises)
}

// The watts that came in at each contact, given the rises before and after the step.
//
// When a cell is almost at its contact's temperature, their difference is largely rounding, which a
// long step would multiply into a visible amount of energy. So the step is solved again, measured
// from that temperature, and then the difference keeps all of its digits.
inline fn Equations.contact_flows(self, before: [F64], after: [F64]) -> List<F64> {
  var flows = @network.contacts.map(contact => contact.inflow(after))
  for base in bases_to_measure_from(@network.contacts, after) {
    var above = copy before
    @solve_above(base, edit above)
    for at, contact in @network.contacts {
      if contact.outside_rise == base { flows[at] = -contact.conductance * above[contact.cell] }
    }
  }

  flows
}

// A rise has about sixteen digits, so a difference that's this small a part of it has eleven. That
// leaves two to spare, since the ledger has to balance to a billionth.
const least_trusted_part = 1e-5

// The outside rises of the contacts that have lost too many digits, once each.
fn bases_to_measure_from(contacts: [Contact], rises: [F64]) -> List<F64> {
  var bases = List<F64>()
  for contact in contacts {
    outside = contact.outside_rise
    if (outside - rises[contact.cell]).abs() < least_trusted_part * outside.abs() {
      bases.push_unique(outside)
    }
  }

  bases
}

// What ties each cell to a temperature that's already known: its own last one, and its contacts'.
fn grounds(network: Network, seconds: F64) -> List<F64> {
  var by_cell = List.filled(network.cell_count, 0.0)
  for node in network.nodes { by_cell[node.cell] = node.capacity / seconds }
  for contact in network.contacts { by_cell[contact.cell] += contact.conductance }
  by_cell
}

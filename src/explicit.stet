// The explicit method (forward Euler): heat flows as the temperatures at the start of a step say.
import ./faint
import ./grid { Cell }
import ./nanos { Interval, Nanos }
import ./network { Network, Node, are_in_order, earlier_films_leave_no_trace }
import ./plate { Plate }

// The longest explicit step that a cell can take. In a longer one it would give away more heat than
// it has over its neighbors, and end up colder than all of them.
pub data StepBound { cell: Cell, longest: Nanos }

// Without this, rounding could refuse a step that's exactly as long as a cell allows.
const rounding_allowance = 1.0 + 1e-14

fn step_bounds(network: Network) -> List<StepBound> {
  claim result.size == network.nodes.size
  claim every at, node in network.nodes { result[at].cell == node.cell }

  var conductances = List.filled(network.cell_count, 0.0)
  for link in network.links {
    conductances[link.first] += link.conductance
    conductances[link.second] += link.conductance
  }

  for contact in network.contacts { conductances[contact.cell] += contact.conductance }

  network.nodes.map(node => {
    // This is infinite for a cell that touches nothing, which can take the longest step there is.
    seconds = node.capacity / conductances[node.cell]
    longest = (seconds * 1e9 * rounding_allowance).to_int_clamped(0, nanos.longest)
    StepBound { cell: node.cell, longest }
  })
}

// If the step is too long for any cell, returns the cell that needs the shortest one.
pub fn refusal(network: Network, step: Interval) -> StepBound? {
  claim (result is none) == every bound in step_bounds(network) { step <= bound.longest }
  claim if result is some(named) {
    step_bounds(network).has(named)
      and named.longest < step
      and every bound in step_bounds(network) { named.longest <= bound.longest }
  }

  tightest = try step_bounds(network).min_by(bound => bound.longest)
  if step > tightest.longest { tightest } else { none }
}

// The same for a whole run, given its network at time 0. Films that never act together aren't
// added up, since that could refuse a step that's safe.
pub fn refusal_until(
  network: Network,
  plate: Plate,
  step: Interval,
  until: Interval,
) -> StepBound? {
  proved require identical(network, network.at(plate, 0))

  // The step is refused exactly when it would be at some time, and for the least bound of any.
  claim every time in 0..until {
    if refusal(network.at(plate, time), step) is some(bound) {
      result is some(named) and named.longest <= bound.longest
    }
  }

  claim if result is some(named) {
    any time in 0..until { refusal(network.at(plate, time), step) == named }
  }

  var tightest = refusal(network, step), time = plate.keeps_films_until(0, until)
  if time == until { return tightest }  // This saves copying the network.

  var later = copy network
  spec var since: Nanos = 0
  while time < until {
    invariant time <= until and identical(later, network.at(plate, since))
    invariant every earlier in 0..time {
      if refusal(network.at(plate, earlier), step) is some(bound) {
        tightest is some(named) and named.longest <= bound.longest
      }
    }

    proof earlier_films_leave_no_trace(network, plate, since, time)
    spec since = time
    later.set_films(plate, time)
    tightest = tighter(tightest, refusal(later, step))
    time = plate.keeps_films_until(time, until)
  }

  tightest
}

fn tighter(one: StepBound?, other: StepBound?) -> StepBound? {
  first = one else return other
  second = other else return one
  if (second.longest, second.cell) < (first.longest, first.cell) { second } else { first }
}

// Each solid cell stores the heat that crosses its surfaces, and each of them is crossed once.
pub spec fn is_step(
  network: Network,
  before: [F64],
  after: [F64],
  heating: [F64],
  seconds: F64,
) -> Bool {
  every node in network.nodes {
    node.cell < before.size
      and before.size == after.size == heating.size
      and identical(after[node.cell], next_rise(network, node, before, heating, seconds))
  }
}

spec fn next_rise(network: Network, node: Node, rises: [F64], heating: [F64], seconds: F64) -> F64 {
  require node.cell < rises.size, node.cell < heating.size

  watts = network.inflow_at(rises, node.cell, heating[node.cell])
  rise = rises[node.cell] + watts * seconds / node.capacity
  if rise.abs() < 1e-150 { 0.0 } else { rise }
}

// `heating` is the watts that heaters put into each cell. Returns the watts that came in at each
// contact.
pub fn advance(network: Network, edit rises: [F64], heating: [F64], seconds: F64) -> List<F64> {
  proved require are_in_order(network.nodes), heating.size == rises.size

  claim is_step(network, old rises, rises, heating, seconds)
  claim every cell in 0..rises.size {
    network.has_node(cell) or identical(rises[cell], (old rises)[cell])
  }

  // The ledger is told of the same watts that the cells got from their contacts.
  claim result.size == network.contacts.size
  claim every at, contact in network.contacts { identical(result[at], contact.inflow(old rises)) }

  contact_flows = network.contacts.map(contact => contact.inflow(rises))
  inflows = network.inflows(rises, heating)
  for at, node in network.nodes {
    invariant every cell in 0..rises.size {
      identical(rises[cell], (old rises)[cell])
        or any done in 0..at { network.nodes[done].cell == cell }
    }

    warming = inflows[node.cell] * seconds / node.capacity
    rises[node.cell] = faint.to_zero(rises[node.cell] + warming)
  }

  contact_flows
}

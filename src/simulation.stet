// Advances a design through time, one step at a call.
import ./design { Design }
import ./explicit { StepBound }
import ./frame { Frame, Step }
import ./grid { Cell }
import ./implicit
import ./ledger { Ledger }
import ./nanos { Nanos }
import ./network { Contact, Network, are_in_order }
import ./plate { ZoneId }
import ./stretch { StretchEnd }
import ./timetable { Switch }

pub data StepTooLong { bound: StepBound }

// What a method keeps from one step to the next.
type MethodState = explicit | implicit(implicit.Stepper)

pub type Simulation {
  pub readonly design: read Design,
  network: Network,
  stretch_end: StretchEnd,  // for the latest step, or at first for the one to come
  method_state: MethodState,
  pub readonly latest: Step,       // At first, this begins and ends at time 0.
  heater_cells: List<List<Cell>>,  // by zone
  powers: List<F64>,               // watts, by zone
  heating: List<F64>,              // watts, by cell
  from_heaters: List<F64>,
  from_outside: List<F64>,  // joules, by boundary
  to_outside: List<F64>,
}
  claim (@method_state is :explicit) == (@design.method is :explicit)
  claim @powers.size == @from_heaters.size
  claim are_in_order(@network.nodes)
  claim @heating.size == @latest.after.rises.size == @design.plate.cells.size
  // By either method, no cutout ever gets a temperature, or any of a heater's power.
  claim @latest.after.has_empty_cutouts(@design.plate)
  claim every cell, watts in @heating { @design.plate.is_solid(cell) or watts == 0.0 }
  claim every cells in @heater_cells {
    every cell in cells { @design.plate.is_solid(cell) }
  }
  claim @network.avoids_cutouts(@design.plate)
  claim if @method_state is :implicit(stepper) {
    every cell: Cell {
      if stepper.solves_for(cell) { @design.plate.is_solid(cell) }
    }
  }
  // A run keeps the design that it began with, and only the films of its network change.
  claim every method {
    identical(@design, old @design)
      and identical(@network.at(@design.plate, 0), (old @network).at(@design.plate, 0))
  }
  // The network has the films of the present stretch.
  claim @stretch_end.is_right_at(@design, @latest.after.time)
  claim identical(@network, @network.at(@design.plate, @stretch_end.films_end - 1))
  claim if @design.method is :explicit {
    every time in 0..@design.until {
      if explicit.refusal(@network.at(@design.plate, time), @design.step) returns bound {
        bound is none
      }
    }
  }

// The heaters are as the timetable had them during the latest step.
pub spec fn Simulation.follows_timetable(self) -> Bool {
  every zone, watts in @powers {
    @design.timetable.is_power_before(@latest.after.time, zone, watts)
  }
}

pub fn Simulation.new(design: Design) -> Simulation {
  // A run is refused exactly when its step is explicit and too long for a cell.
  spec refusal =
    explicit.refusal_until(Network.of(design.plate), design.plate, design.step, design.until)
  claim fails == (design.method is :explicit and refusal is not none)
  claim if fails too_long { refusal == too_long.bound }

  claim if succeeds { result.follows_timetable() }
  claim if succeeds { identical(result.network, Network.of(design.plate)) }

  claim if succeeds {
    identical(result.design, design)
      and identical(result.latest.before, Frame.first(design.plate))
      and identical(result.latest.after, Frame.first(design.plate))
  }

  network = Network.of(design.plate)
  method_state: MethodState = match design.method {
    :explicit => {
      if explicit.refusal_until(network, design.plate, design.step, design.until) is some(bound) {
        fail StepTooLong { bound }
      }

      :explicit
    }
    :implicit => :implicit(implicit.Stepper.new(design.plate, network))
  }

  Simulation {
    design,
    latest: Step { before: Frame.first(design.plate), after: Frame.first(design.plate) },
    heater_cells: design.plate.heater_cells(),
    powers: List.filled(design.plate.zones.size, 0.0),
    heating: List.filled(network.cell_count, 0.0),
    from_heaters: List.filled(design.plate.zones.size, 0.0),
    from_outside: List.filled(design.plate.boundaries.size, 0.0),
    to_outside: List.filled(design.plate.boundaries.size, 0.0),
    network,
    stretch_end: stretch.end_after(design, none),
    method_state,
  }
}

pub fn Simulation.now(self) -> Nanos { @latest.after.time }
pub fn Simulation.is_finished(self) -> Bool { @now() >= @design.until }

pub fn Simulation.step(edit self) {
  require not @is_finished()
  proved require @follows_timetable()

  claim identical(@latest.before, old @latest.after)

  // A step is as long as the design says, unless its stretch ends first. It passes no switch.
  claim @latest.before.time < @now() == min(@latest.before.time + @design.step, @stretch_end.time)
  claim stretch.runs_to(@design, @latest.before.time, @stretch_end.time)
  claim every switch in @design.timetable.switches {
    not (@latest.before.time < switch.time < @now())
  }

  claim if @design.method is :explicit {
    seconds = nanos.seconds(@latest.length())
    explicit.is_step(@network, @latest.before.rises, @latest.after.rises, @heating, seconds)
  }

  // No step goes past a change, and it uses the films that are given for each moment in it.
  claim @design.plate.keeps_films(@latest.before.time, @now())
  claim every time in @latest.before.time..@now() {
    identical(@network, @network.at(@design.plate, time))
  }

  // Whatever the films have become, an explicit step is never too long for a cell.
  claim if @design.method is :explicit { explicit.refusal(@network, @design.step) is none }

  // The ledger gets each heater's power for the whole step.
  claim @follows_timetable()
  claim every zone, watts in @powers {
    joules = watts * nanos.seconds(@latest.length())
    identical(@from_heaters[zone], (old @from_heaters)[zone] + joules)
  }

  @latest.before = @latest.after
  @switch_heaters()
  if @now() == @stretch_end.time { @start_stretch() }
  end = min(@now() + @design.step, @stretch_end.time)
  seconds = nanos.seconds(end - @now())
  contact_flows = match edit @method_state {
    :explicit => explicit.advance(@network, edit @latest.after.rises, @heating, seconds)
    :implicit(stepper) => stepper.advance(@network, edit @latest.after.rises, @heating, seconds)
  }

  @count_energy(contact_flows, seconds)
  @latest.after.time = end
}

fn Simulation.start_stretch(edit self) {
  proved require @now() == @stretch_end.time

  now = @now()
  if now == @stretch_end.films_end { @network.set_films(@design.plate, now) }
  @stretch_end = stretch.end_after(@design, @stretch_end)
}

fn Simulation.switch_heaters(edit self) {
  claim @powers.size == old @powers.size
  claim every zone, watts in @powers {
    is_switched(@design.timetable.switches_at(@now()), zone, (old @powers)[zone], watts)
  }

  for switch in @design.timetable.switches_at(@now()) {
    @powers[switch.heater] = switch.watts
    cells = @heater_cells[switch.heater]
    for cell in cells { @heating[cell] = switch.watts / F64(cells.size) }
  }
}

spec fn is_switched(switches: [Switch], heater: ZoneId, before: F64, after: F64) -> Bool {
  (identical(after, before) and every switch in switches { switch.heater != heater })
    or any switch in switches { switch.heater == heater and switch.watts == after }
}

// Adds the heat at one boundary's contacts to the joules that it has added, or that it has lost.
spec fn plus_heat(
  totals: (F64, F64),
  id: Int,
  contacts: [Contact],
  flows: [F64],
  seconds: F64,
) -> (F64, F64) {
  contact = contacts.last() else return totals
  (added, lost) = plus_heat(totals, id, contacts[..contacts.size - 1], flows, seconds)
  if contact.boundary != id { return (added, lost) }
  joules = (flows.get(contacts.size - 1) else F64.nan()) * seconds
  if joules > 0.0 { (added + joules, lost) } else { (added, lost - joules) }
}

spec fn Simulation.totals(self, id: Int) -> (F64, F64) {
  (@from_outside.get(id) else F64.nan(), @to_outside.get(id) else F64.nan())
}

fn Simulation.count_energy(edit self, contact_flows: [F64], seconds: F64) {
  // The heat at each contact is counted once, for its own boundary and no other.
  claim every id in 0..@from_outside.size {
    identical(
      @totals(id),
      plus_heat((old self).totals(id), id, @network.contacts, contact_flows, seconds),
    )
  }

  for zone, watts in @powers { @from_heaters[zone] += watts * seconds }
  for at, contact in @network.contacts {
    // The totals have the heat of the contacts so far.
    invariant every id in 0..@from_outside.size {
      done = @network.contacts[..at]
      identical(@totals(id), plus_heat((old self).totals(id), id, done, contact_flows, seconds))
    }

    joules = contact_flows[at] * seconds
    id = contact.boundary
    if joules > 0.0 { @from_outside[id] += joules } else { @to_outside[id] -= joules }
  }
}

pub fn Simulation.ledger(self) -> Ledger {
  var in_zones = List.filled(@design.plate.zones.size, 0.0)
  for node in @network.nodes {
    in_zones[node.zone] += node.capacity * @latest.after.rises[node.cell]
  }

  Ledger {
    from_heaters: @from_heaters,
    from_outside: @from_outside,
    in_zones,
    to_outside: @to_outside,
  }
}

// Watches a run for a temperature limit being crossed.
import ./frame { Frame, Step }
import ./grid { Cell }
import ./nanos { Nanos }
import ./picos { Picos }
import ./plate { Celsius }

// `cells` are those that the limit applies to, in reading order.
pub data Limit { name: Text, temperature: Celsius, cells: List<Cell> } where not cells.is_empty()

// A cell that only settles at a limit, beside an edge held there, mustn't cross it by rounding.
const margin = 1e-6

fn Limit.threshold(self) -> F64 {
  // The claims of `crossing_part` call this, and their proof needs its value stated.
  claim result == @temperature + 0.000001

  @temperature + margin
}

fn Limit.is_over(self, frame: Frame, cell: Cell) -> Bool {
  // The other claims call this, so its rule is stated here without any helper.
  claim result == (frame.start + frame.rises[cell] > @temperature + 0.000001)

  frame.temperature(cell) > @threshold()
}

// How far through the step a cell went over the limit, given that it's over by the end.
fn Limit.crossing_part(self, step: Step, cell: Cell) -> F64 {
  spec from = step.before.temperature(cell)
  spec to = step.after.temperature(cell)

  // Changing steadily, the cell is at the limit at that moment, within rounding.
  claim if from > @threshold() { result == 0.0 }
  claim if -1e50 <= from <= @threshold() < to <= 1e50 and to - from >= 1e-9 {
    (result * (to - from) - (@threshold() - from)).abs() <= 1e-15 * (to - from)
  }

  if @is_over(step.before, cell) { return 0.0 }

  (before, after) = (step.before.temperature(cell), step.after.temperature(cell))
  (@threshold() - before) / (after - before)
}

// Which cells of the map were over a limit at one time.
pub data Overheating { time: Nanos, is_over: List<Bool>, count: Size }

spec fn Limit.is_overheating_in(self, frame: Frame, overheating: Overheating) -> Bool {
  overheating.time == frame.time
    and overheating.is_over.size == frame.rises.size
    and every cell, is_over in overheating.is_over {
      is_over == (@cells.has(cell) and @is_over(frame, cell))
    }
}

fn Limit.overheating(self, frame: Frame) -> Overheating {
  claim @is_overheating_in(frame, result)

  var is_over = List.filled(frame.rises.size, false)
  for cell in @cells { is_over[cell] = @is_over(frame, cell) }
  Overheating { time: frame.time, count: is_over.count(over => over), is_over }
}

// `moment` falls inside a step, and `overheating` is how things stood when that step ended.
pub data Crossing { moment: Picos, cell: Cell, step_start: Nanos, overheating: Overheating }

// The crossing's cell ends the step over the limit, and none of the others got there sooner.
spec fn Limit.names_first_cell(self, step: Step, crossing: Crossing) -> Bool {
  @cells.has(crossing.cell)
    and step.has(crossing.cell)
    and @is_over(step.after, crossing.cell)
    and every cell in @cells {
      if step.has(cell) and @is_over(step.after, cell) {
        not (@crossing_part(step, cell) < @crossing_part(step, crossing.cell))
      }
    }
}

// Its moment is that cell's own, and lies inside the step.
spec fn Limit.is_first_in(self, step: Step, crossing: Crossing) -> Bool {
  @names_first_cell(step, crossing)
    and crossing.step_start == step.before.time
    and picos.of(step.before.time) <= crossing.moment <= picos.of(step.after.time)
    and crossing.moment
      == picos.part_way(step.before.time, step.length(), @crossing_part(step, crossing.cell))
    and @is_overheating_in(step.after, crossing.overheating)
}

fn Limit.first_crossing(self, step: Step) -> Crossing? {
  claim (result is none) == every cell in @cells { not @is_over(step.after, cell) }
  claim if result is some(crossing) { @is_first_in(step, crossing) }

  over = @cells.filter(cell => @is_over(step.after, cell))
  first = try over.min_by(cell => @crossing_part(step, cell))
  Crossing {
    moment: picos.part_way(step.before.time, step.length(), @crossing_part(step, first)),
    cell: first,
    step_start: step.before.time,
    overheating: @overheating(step.after),
  }
}

spec fn Limit.holds_in(self, frame: Frame) -> Bool {
  every cell in @cells { cell < frame.rises.size and not @is_over(frame, cell) }
}

// Either the limit holds after every step, or the crossing is from the first one that broke it.
pub spec fn Limit.is_first_of(self, steps: [Step], crossing: Crossing?) -> Bool {
  if crossing is some(first) {
    any at in 0..steps.size {
      @is_first_in(steps[at], first) and every earlier in 0..at { @holds_in(steps[earlier].after) }
    }
  } else {
    every step in steps { @holds_in(step.after) }
  }
}

spec fn Limit.never_exceeds(self, steps: [Step], temperature: F64) -> Bool {
  every step in steps {
    every cell in @cells {
      cell < step.after.rises.size and not (step.after.temperature(cell) > temperature)
    }
  }
}

// The cell is one of the limit's own, and ended one of these steps over it.
pub spec fn Limit.was_over_in(self, steps: [Step], cell: Cell) -> Bool {
  @cells.has(cell)
    and any step in steps { cell < step.after.rises.size and @is_over(step.after, cell) }
}

pub data Peak { time: Nanos, cell: Cell, temperature: F64 }

pub type Watch {
  pub readonly limit: Limit,
  pub readonly peak: Peak,
  pub readonly crossing: Crossing? = none,
  pub readonly widest: Overheating? = none,  // the first time that the most cells were over
  pub readonly was_ever_over: List<Bool>,    // by cell of the map
  pub readonly seen: ProofOnly<List<Step>> = proof_only([]),
}
  claim @limit.is_first_of(@seen, @crossing)
  claim @limit.never_exceeds(@seen, @peak.temperature)
  claim if @widest is some(widest) {
    any step in @seen { @limit.is_overheating_in(step.after, widest) }
  }
  claim every cell: Cell {
    (@was_ever_over.get(cell) == true) == @limit.was_over_in(@seen, cell)
  }

pub fn Watch.new(take limit: Limit, start: Celsius, cell_count: Size) -> Watch {
  Watch {
    peak: Peak { time: 0, cell: limit.cells[0], temperature: start },
    was_ever_over: List.filled(cell_count, false),
    limit,
  }
}

pub fn Watch.observe(edit self, step: Step) {
  // No crossing is missed, and a later one never replaces the first.
  claim if @crossing is none {
    every cell in @limit.cells { not @limit.is_over(step.after, cell) }
  }

  claim if (old @crossing) is not none { identical(@crossing, old @crossing) }

  claim identical(@seen, old @seen + [step]) and identical(@limit, old @limit)

  var count = 0
  for at, cell in @limit.cells {
    invariant every other: Cell {
      (@was_ever_over.get(other) == true)
        == ((old @was_ever_over).get(other) == true
          or (@limit.cells[..at].has(other) and @limit.is_over(step.after, other)))
    }

    temperature = step.after.temperature(cell)
    if temperature > @peak.temperature { @peak = Peak { time: step.after.time, cell, temperature } }
    if @limit.is_over(step.after, cell) {
      count += 1
      @was_ever_over[cell] = true
    }
  }

  if count > 0 and @crossing is none { @crossing = @limit.first_crossing(step) }
  if count > (@widest?.count else 0) { @widest = @limit.overheating(step.after) }
  @seen = proof_only(@seen + [step])
}

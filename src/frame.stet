// The plate's temperatures at one time.
import ./grid { Cell }
import ./nanos { Nanos }
import ./plate { Plate }

// `rises` are above `start`. A cutout has no temperature, so its rise is NaN, which would spoil any
// result that it leaked into.
pub data Frame { time: Nanos, start: F64, rises: List<F64> }

pub spec fn Frame.has_empty_cutouts(self, plate: Plate) -> Bool {
  @rises.size == plate.cells.size
    and every cell, rise in @rises { plate.is_solid(cell) or rise.is_nan() }
}

pub fn Frame.first(plate: Plate) -> Frame {
  claim result.has_empty_cutouts(plate)

  rises = plate.cells.map(content => if content is :cutout(_) { F64.nan() } else { 0.0 })
  Frame { time: 0, start: plate.start, rises }
}

pub fn Frame.temperature(self, cell: Cell) -> F64 { @start + @rises[cell] }

// The plate at both ends of a step. In between, each temperature is taken to change steadily, so
// asking for a time inside a step doesn't alter the run.
pub data Step { before: Frame, after: Frame }

pub spec fn Step.has(self, cell: Cell) -> Bool { cell < min(@before.rises.size, @after.rises.size) }

// The first step stands still at `first`, and each of the others goes on from the one before it.
pub spec fn follow_on(first: Frame, steps: [Step]) -> Bool {
  steps.size > 0
    and identical(steps[0].before, first)
    and identical(steps[0].after, first)
    and every at in 1..steps.size { identical(steps[at].before, steps[at - 1].after) }
}

pub fn Step.length(self) -> Nanos { @after.time - @before.time }
pub fn Step.temperature(self, cell: Cell, time: Nanos) -> F64 { @after.start + @rise(cell, time) }

pub fn Step.frame_at(self, time: Nanos) -> Frame {
  Frame {
    time,
    start: @after.start,
    rises: List.filled_by(@after.rises.size, cell => @rise(cell, time)),
  }
}

fn Step.rise(self, cell: Cell, time: Nanos) -> F64 {
  require @before.time <= time <= @after.time

  if time == @after.time { return @after.rises[cell] }
  part = F64(time - @before.time) / F64(@length())
  @before.rises[cell] + part * (@after.rises[cell] - @before.rises[cell])
}

// Heaters' switches and films' changes divide a run into stretches, and no step leaves its own. So
// once a stretch fits in one step, halving the step may change nothing, however wrong the answer.
import ./design { Design }
import ./nanos { Nanos }

pub data Stretch { start: Nanos, end: Nanos } where start < end

pub fn Stretch.length(self) -> Nanos { @end - @start }

// The longest stretch that an implicit run takes in a single step, and of equals the earliest.
pub fn to_warn_of(design: Design) -> Stretch? {
  if design.method is :explicit { return none }

  var longest: Stretch? = none, start: Nanos = 0
  while start < design.until {
    steady_until = design.plate.steady_until(start, design.until)
    stretch = Stretch { start, end: design.timetable.step_end(start, nanos.longest, steady_until) }
    if (longest?.length() else 0) < stretch.length() <= design.step { longest = stretch }
    start = stretch.end
  }

  longest
}

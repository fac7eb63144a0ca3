// Heaters' switches and films' changes divide a run into stretches, and no step leaves its own. So
// once a stretch fits in one step, halving the step may change nothing, however wrong the answer.
import ./design { Design }
import ./nanos { Nanos }

pub data Stretch { start: Nanos, end: Nanos } where start < end

pub fn Stretch.length(self) -> Nanos { @end - @start }

spec fn is_divided_at(design: Design, time: Int) -> Bool {
  time == 0
    or time == design.until
    or design.plate.changes_film_at(time)
    or any switch in design.timetable.switches { switch.time == time }
}

pub spec fn is_stretch(design: Design, start: Int, end: Int) -> Bool {
  0 <= start < end <= design.until
    and is_divided_at(design, start)
    and is_divided_at(design, end)
    and every time in start + 1..end { not is_divided_at(design, time) }
}

// The warning names this stretch, a longer one, or an earlier one of the same length.
pub spec fn is_warned_of(start: Int, end: Int, warning: Stretch?) -> Bool {
  named = warning else return false
  end - start < named.length() or (end - start == named.length() and named.start <= start)
}

// The longest stretch that an implicit run takes in a single step, and of equals the earliest.
pub fn to_warn_of(design: Design) -> Stretch? {
  claim if result is some(named) {
    design.method is :implicit
      and is_stretch(design, named.start, named.end)
      and named.length() <= design.step
  }

  claim if design.method is :implicit {
    every start in 0..design.until {
      every end in start..=start + design.step {
        if is_stretch(design, start, end) { is_warned_of(start, end, result) }
      }
    }
  }

  if design.method is :explicit { return none }

  var longest: Stretch? = none, now: Nanos = 0
  while now < design.until {
    invariant is_divided_at(design, now) and (longest?.end else 0) <= now

    // Of the stretches so far that fit in a step, none should be named in place of `longest`.
    invariant every start in 0..now {
      every end in start..=start + design.step {
        if is_stretch(design, start, end) { is_warned_of(start, end, longest) }
      }
    }

    steady_until = design.plate.steady_until(now, design.until)
    next = design.timetable.step_end(now, nanos.longest, steady_until)
    stretch = Stretch { start: now, end: next }

    // A step of any length would stop at the next switch or change, and pass none.
    prove is_stretch(design, now, next)

    if (longest?.length() else 0) < stretch.length() <= design.step { longest = stretch }
    now = next
  }

  longest
}

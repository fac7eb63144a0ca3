// Heaters' switches and films' changes divide a run into stretches, and no step leaves its own. So
// once a stretch fits in one step, halving the step may change nothing, however wrong the answer.
import ./design { Design }
import ./nanos { Interval, Nanos }

pub data Stretch { start: Nanos, end: Nanos } where start < end

pub fn Stretch.length(self) -> Nanos { @end - @start }

spec fn is_divided_at(design: Design, time: Int) -> Bool {
  time == 0
    or time == design.until
    or design.plate.changes_film_at(time)
    or any switch in design.timetable.switches { switch.time == time }
}

// The stretch that goes on from `time` ends at `end`.
pub spec fn runs_to(design: Design, time: Int, end: Int) -> Bool {
  time <= end <= design.until
    and is_divided_at(design, end)
    and (every switch in design.timetable.switches { not (time < switch.time < end) })
    and every between in time + 1..end { not design.plate.changes_film_at(between) }
}

pub spec fn is_stretch(design: Design, start: Int, end: Int) -> Bool {
  0 <= start < end and is_divided_at(design, start) and runs_to(design, start, end)
}

// Where a stretch ends, and where its films do: at their next change, or else with the run. Finding
// that takes a pass over the boundaries, so it's carried along from one switch to the next.
pub data StretchEnd { time: Interval, films_end: Interval } where time <= films_end

pub spec fn StretchEnd.is_right_at(self, design: Design, now: Nanos) -> Bool {
  runs_to(design, now, @time)
    and @films_end <= design.until
    and design.plate.keeps_films(now, @films_end)
    and (@films_end == design.until or design.plate.changes_film_at(@films_end))
}

// A stretch ends at the next switch, the next change of film or the end of the run. `previous` is
// the end of the stretch before it, if there was one.
pub fn end_after(design: Design, previous: StretchEnd?) -> StretchEnd {
  spec start = previous?.time else 0
  require (previous?.time else 0) < design.until
  proved require if previous is some(end) { end.is_right_at(design, end.time) }

  claim start < result.time and result.is_right_at(design, start)
  claim if previous is some(end) and start < end.films_end { result.films_end == end.films_end }

  now = previous?.time else 0
  films_end = if previous is some(end) and now < end.films_end {
    end.films_end
  } else {
    design.plate.keeps_films_until(now, design.until)
  }

  StretchEnd { time: min(design.timetable.next_switch(now) else films_end, films_end), films_end }
}

// The warning names this stretch, a longer one, or an earlier one of the same length.
pub spec fn is_warned_of(start: Int, end: Int, warning: Stretch?) -> Bool {
  named = warning else return false
  end - start < named.length() or (end - start == named.length() and named.start <= start)
}

// The longest stretch that an implicit run takes in a single step, and of equals the earliest.
pub fn to_warn_of(design: Design) -> Stretch? {
  claim if result is some(named) {
    design.method is :implicit
      and is_stretch(design, named.start, named.end)
      and named.length() <= design.step
  }

  claim if design.method is :implicit {
    every start in 0..design.until {
      every end in start..=start + design.step {
        if is_stretch(design, start, end) { is_warned_of(start, end, result) }
      }
    }
  }

  if design.method is :explicit { return none }

  var longest: Stretch? = none, previous: StretchEnd? = none, now: Nanos = 0
  while now < design.until {
    invariant is_divided_at(design, now) and (longest?.end else 0) <= now
    invariant now == (previous?.time else 0)
      and if previous is some(end) { end.is_right_at(design, now) }

    // Of the stretches so far that fit in a step, none should be named in place of `longest`.
    invariant every start in 0..now {
      every end in start..=start + design.step {
        if is_stretch(design, start, end) { is_warned_of(start, end, longest) }
      }
    }

    end = end_after(design, previous)
    stretch = Stretch { start: now, end: end.time }
    if (longest?.length() else 0) < stretch.length() <= design.step { longest = stretch }
    (previous, now) = (end, end.time)
  }

  longest
}

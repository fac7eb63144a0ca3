// Runs a design to its end, and collects what the report needs.
import ./design { Design }
import ./explicit
import ./frame { Frame, Step }
import ./ledger { Ledger }
import ./limits { Limit, Watch }
import ./nanos { Nanos }
import ./network { Network }
import ./simulation { Simulation }
import ./stretch { Stretch, is_stretch, is_warned_of }

// What each of the design's probes read at one time.
pub data Sample { time: Nanos, temperatures: List<F64> }

pub data Study {
  steps: Int,
  stretch_to_warn_of: Stretch?,
  samples: List<Sample>,
  frames: List<Frame>,
  watches: List<Watch>,
  ledger: Ledger,
  history: ProofOnly<List<Step>>,  // time 0, and then every step
}

pub fn Study.run(design: Design) -> Study {
  // An explicit step that's too long is refused for its cell, and no longer step is ever taken.
  spec refusal =
    explicit.refusal_until(Network.of(design.plate), design.plate, design.step, design.until)
  claim fails == (design.method is :explicit and refusal is not none)
  claim if fails too_long { refusal == too_long.bound }
  claim if succeeds {
    every step in result.history { step.after.time - step.before.time <= design.step }
  }

  // The history is the whole run: it has one entry for each step taken, and no gap.
  claim if succeeds {
    frame.follow_on(Frame.first(design.plate), result.history)
      and result.history.last()?.after.time == design.until
      and result.history.size == result.steps + 1
  }

  claim if succeeds { Simulation.step.calls.size == result.steps }

  // Each limit is checked against all of it, so no crossing is missed, and the first is reported.
  claim if succeeds { have_seen(result.watches, design.limits, result.history) }
  claim if succeeds {
    every at, limit in design.limits {
      limit.is_first_of(result.history, result.watches[at].crossing)
    }
  }

  // An implicit run warns exactly when it took a whole stretch in one step, and names the longest.
  claim if succeeds and result.stretch_to_warn_of is some(named) {
    design.method is :implicit
      and is_stretch(design, named.start, named.end)
      and has_step(result.history, named)
  }

  claim if succeeds and design.method is :implicit {
    every step in result.history {
      if is_stretch(design, step.before.time, step.after.time) {
        is_warned_of(step.before.time, step.after.time, result.stretch_to_warn_of)
      }
    }
  }

  var simulation = Simulation.new(design), steps = 0
  stretch_to_warn_of = stretch.to_warn_of(design)
  var samples = List<Sample>(), frames = List<Frame>()
  var watches =
    design.limits.map(limit => Watch.new(limit, design.plate.start, design.plate.cells.size))
  spec var history = List<Step>()
  loop {
    // The limits have been checked against every step but the latest, which goes on from those.
    invariant have_seen(watches, design.limits, history)
      and frame.follow_on(Frame.first(design.plate), history + [simulation.latest])

    // The run either hasn't entered the stretch that's named, or has crossed it in one step.
    invariant if stretch_to_warn_of is some(named) {
      simulation.now() <= named.start or has_step(history + [simulation.latest], named)
    }

    add_samples(edit samples, design, simulation.latest)
    add_frames(edit frames, design, simulation.latest)
    check_limits(edit watches, simulation.latest)
    spec history = history + [simulation.latest]
    if simulation.is_finished() { break }

    simulation.step()
    steps += 1
  }

  Study {
    steps,
    stretch_to_warn_of,
    samples,
    frames,
    watches,
    ledger: simulation.ledger(),
    history: proof_only(history),
  }
}

spec fn has_step(steps: [Step], stretch: Stretch) -> Bool {
  any step in steps {
    step.before.time == stretch.start and step.after.time == stretch.end
  }
}

spec fn have_seen(watches: [Watch], limits: [Limit], steps: [Step]) -> Bool {
  watches.size == limits.size and every at, watch in watches {
    identical(watch.limit, limits[at]) and identical(watch.seen, steps)
  }
}

fn check_limits(edit watches: [Watch], step: Step) {
  claim every at, watch in watches { has_also_seen(watch, (old watches)[at], step) }

  for at in 0..watches.size { watches[at].observe(step) }
}

spec fn has_also_seen(watch: Watch, before: Watch, step: Step) -> Bool {
  identical(watch.limit, before.limit) and identical(watch.seen, before.seen + [step])
}

fn add_samples(edit samples: List<Sample>, design: Design, step: Step) {
  while next_sample_time(design, samples) is some(time) and time <= step.after.time {
    temperatures = design.probes.map(probe => step.temperature(probe.cell, time))
    samples.push(Sample { time, temperatures })
  }
}

// A history runs from time 0 to the very end, even if its last interval is a short one.
fn next_sample_time(design: Design, samples: [Sample]) -> Nanos? {
  if design.probes.is_empty() { return none }
  last = samples.last() else return 0
  if last.time == design.until { none } else { min(last.time + design.sample_every, design.until) }
}

fn add_frames(edit frames: List<Frame>, design: Design, step: Step) {
  while design.heat_map_times.get(frames.size) is some(time) and time <= step.after.time {
    frames.push(step.frame_at(time))
  }
}

// Runs a design to its end, and collects what the report needs.
import ./design { Design }
import ./frame { Frame, Step }
import ./ledger { Ledger }
import ./limits { Watch }
import ./nanos { Nanos }
import ./simulation { Simulation }

// What each of the design's probes read at one time.
pub data Sample { time: Nanos, temperatures: List<F64> }

pub data Study {
  steps: Int,
  samples: List<Sample>,
  frames: List<Frame>,
  watches: List<Watch>,
  ledger: Ledger,
}

pub fn Study.run(design: Design) -> Study {
  var simulation = Simulation.new(design), steps = 0
  var samples = List<Sample>(), frames = List<Frame>()
  var watches = design.limits.map(limit => Watch.new(limit, design.plate.start))
  loop {
    add_samples(edit samples, design, simulation.latest)
    add_frames(edit frames, design, simulation.latest)
    for edit watch in watches { watch.observe(simulation.latest) }
    if simulation.is_finished() { break }

    simulation.step()
    steps += 1
  }

  Study { steps, samples, frames, watches, ledger: simulation.ledger() }
}

fn add_samples(edit samples: List<Sample>, design: Design, step: Step) {
  while next_sample_time(design, samples) is some(time) and time <= step.after.time {
    temperatures = design.probes.map(probe => step.temperature(probe.cell, time))
    samples.push(Sample { time, temperatures })
  }
}

// A history runs from time 0 to the very end, even if its last interval is a short one.
fn next_sample_time(design: Design, samples: [Sample]) -> Nanos? {
  if design.probes.is_empty() { return none }
  last = samples.last() else return 0
  if last.time == design.until { none } else { min(last.time + design.sample_every, design.until) }
}

fn add_frames(edit frames: List<Frame>, design: Design, step: Step) {
  while design.heat_map_times.get(frames.size) is some(time) and time <= step.after.time {
    frames.push(step.frame_at(time))
  }
}

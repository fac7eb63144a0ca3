// Runs a design to its end, and collects what the report needs.
import ./design { Design }
import ./ledger { Ledger }
import ./simulation { Simulation }

pub data Study { steps: Int, ledger: Ledger }

pub fn Study.run(design: Design) -> Study {
  var simulation = Simulation.new(design), steps = 0
  while not simulation.is_finished() {
    simulation.step()
    steps += 1
  }

  Study { steps, ledger: simulation.ledger() }
}

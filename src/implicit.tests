import random
import ./samples { unit_plate }

// There are twice as many lengths as are kept.
test "a step's answer doesn't depend on the lengths of the steps before it" (lengths: List<u8>) {
  plate = unit_plate("edge left held 90; edge top air 0 film 2", "AHB BAA")
  network = Network.of(plate)
  heating = [0.0, 5.0, 0.0, 0.0, 0.0, 0.0]
  var stepper = Stepper.new(plate, network), rises = List.filled(6, 0.0)
  stepper.factorings = factorings.each_room()
  for length in lengths {
    seconds = F64(1 + length % (2 * stepper.factorings.room)) / 10.0
    var fresh = Stepper.new(plate, network), expected = copy rises
    expected_flows = fresh.advance(network, edit expected, heating, seconds)
    flows = stepper.advance(network, edit rises, heating, seconds)
    expect rises == expected and flows == expected_flows
  }
}

// The two edges take turns with the same films.
test "a step's answer doesn't depend on the films of the steps before it" (
  steps: List<(u8, Bool)>,
) {
  plate = unit_plate(
    "edge left air 90 film 2 then 6 at 1 then 2 at 3; edge top air 0 film 2 then 6 at 2",
    "AHB BAA",
  )
  heating = [0.0, 5.0, 0.0, 0.0, 0.0, 0.0]
  var network = Network.of(plate)
  var stepper = Stepper.new(plate, network), rises = List.filled(6, 0.0)
  stepper.factorings = factorings.each_room()
  for (second, is_short) in steps {
    network.set_films(plate, Int(second % 4) * 1_000_000_000)
    seconds = if is_short { 0.1 } else { 0.3 }
    var fresh = Stepper.new(plate, network), expected = copy rises
    expected_flows = fresh.advance(network, edit expected, heating, seconds)
    flows = stepper.advance(network, edit rises, heating, seconds)
    expect rises == expected and flows == expected_flows
    expect stepper.factorings.kept.size <= stepper.factorings.room
  }
}

// Each stretch has whole steps, a shorter last one or both, and may have films of its own.
test "a cycle of up to eight stretches needs no factoring after its first round" (seed: u32) {
  var rng = random.new(seed)
  thens = List.filled_by(7, at => "then {at + 2} at {at + 1}e-9").join(" ")
  plate = unit_plate("edge left air 90 film 1 {thens}", "AHB BAA")
  stretches = List.filled_by(each(1..=8), at => {
    (1 + rng.below(30), if rng.chance(0.8) { at } else { 0 })
  })

  var network = Network.of(plate)
  var stepper = Stepper.new(plate, network), rises = List.filled(6, 0.0)
  for round in 0..3 {
    for (length, film_time) in stretches {
      network.set_films(plate, film_time)
      for done in 0..length by 10 {
        seconds = F64(min(10, length - done))
        expect round == 0 or stepper.factorings.kept.any(kept => {
          kept.seconds == seconds and kept.films == network.films
        })

        _ = stepper.advance(network, edit rises, [0.0; 6], seconds)
      }
    }
  }
}

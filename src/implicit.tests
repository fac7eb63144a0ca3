import ./samples { unit_plate }

// There are twice as many lengths as are kept.
test "a step's answer doesn't depend on the lengths of the steps before it" (lengths: List<u8>) {
  plate = unit_plate("edge left held 90; edge top air 0 film 2", "AHB BAA")
  network = Network.of(plate)
  heating = [0.0, 5.0, 0.0, 0.0, 0.0, 0.0]
  var stepper = Stepper.new(plate, network), rises = List.filled(6, 0.0)
  for length in lengths {
    seconds = F64(1 + length % (2 * factorings_kept)) / 10.0
    var fresh = Stepper.new(plate, network), expected = copy rises
    expected_flows = fresh.advance(network, edit expected, heating, seconds)
    flows = stepper.advance(network, edit rises, heating, seconds)
    expect rises == expected and flows == expected_flows
  }
}

// The two edges take turns with the same films.
test "a step's answer doesn't depend on the films of the steps before it" (
  steps: List<(u8, Bool)>,
) {
  plate = unit_plate(
    "edge left air 90 film 2 then 6 at 1 then 2 at 3; edge top air 0 film 2 then 6 at 2",
    "AHB BAA",
  )
  heating = [0.0, 5.0, 0.0, 0.0, 0.0, 0.0]
  var network = Network.of(plate)
  var stepper = Stepper.new(plate, network), rises = List.filled(6, 0.0)
  for (second, is_short) in steps {
    network.set_films(plate, Int(second % 4) * 1_000_000_000)
    seconds = if is_short { 0.1 } else { 0.3 }
    var fresh = Stepper.new(plate, network), expected = copy rises
    expected_flows = fresh.advance(network, edit expected, heating, seconds)
    flows = stepper.advance(network, edit rises, heating, seconds)
    expect rises == expected and flows == expected_flows
    expect stepper.factorings.size <= factorings_kept
  }
}

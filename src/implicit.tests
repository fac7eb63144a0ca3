import ./samples { unit_plate }

// There are twice as many lengths as are kept.
test "a step's answer doesn't depend on the lengths of the steps before it" (lengths: List<u8>) {
  plate = unit_plate("edge left held 90; edge top air 0 film 2", "AHB BAA")
  network = Network.of(plate)
  heating = [0.0, 5.0, 0.0, 0.0, 0.0, 0.0]
  var stepper = Stepper.new(plate, network), rises = List.filled(6, 0.0)
  for length in lengths {
    seconds = F64(1 + length % (2 * lengths_kept)) / 10.0
    var fresh = Stepper.new(plate, network), expected = copy rises
    expected_flows = fresh.advance(network, edit expected, heating, seconds)
    flows = stepper.advance(network, edit rises, heating, seconds)
    expect rises == expected and flows == expected_flows
  }
}

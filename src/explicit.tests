import ./samples { unit_plate }

test "the cell with the most faces is named, and a step at its bound is allowed" {
  network = Network.of(unit_plate("", "AAA AAA AAA"))
  expect refusal(network, 250_000_000) is none
  expect refusal(network, each(250_000_001, nanos.longest))
    == StepBound { cell: 4, longest: 250_000_000 }
}

test "a held edge counts toward the bound, and a cutout doesn't" {
  expect step_bounds(Network.of(unit_plate("edge right held 0", "A.AA"))) == [
    StepBound { cell: 0, longest: nanos.longest },
    StepBound { cell: 2, longest: 1_000_000_000 },
    StepBound { cell: 3, longest: 333_333_333 },
  ]
}

test "one light cell among heavy ones sets the bound" {
  expect refusal(Network.of(unit_plate("", "BBB BBB BBA")), 400_000_000)?.cell == 8
}

test "of two cells with the same bound, the first is named" {
  expect refusal(Network.of(unit_plate("", "AAAA")), 600_000_000)?.cell == 1
}

test "the textbook bound, a quarter of the width squared, isn't refused by rounding" {
  millimeters = each(1..200)
  size = F64(millimeters) / 1000.0
  var plate = unit_plate("", "AAA AAA AAA")
  (plate.cell_width, plate.cell_height) = (size, size)
  bound = 250 * millimeters * millimeters
  expect refusal(Network.of(plate), bound + 1)?.longest == bound
}

test "a step moves heat down the slope, in from a heater and out by an edge" {
  var rises = [8.0, 0.0, 4.0]
  edge_flows =
    advance(Network.of(unit_plate("edge right held 20", "AAA")), edit rises, [2.0, 0.0, 0.0], 0.25)
  expect rises == [6.5, 3.0, 1.0] and edge_flows == [-8.0]
}

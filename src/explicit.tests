import ./samples { unit_plate }

test "the cell with the most shared sides is named, and a step at its bound is allowed" {
  network = Network.of(unit_plate("", "AAA AAA AAA"))
  expect refusal(network, 250_000_000) is none
  expect refusal(network, each(250_000_001, nanos.longest))
    == StepBound { cell: 4, longest: 250_000_000 }
}

test "a held edge counts toward the bound, and a cutout doesn't" {
  expect step_bounds(Network.of(unit_plate("edge right held 0", "A.AA"))) == [
    StepBound { cell: 0, longest: nanos.longest },
    StepBound { cell: 2, longest: 1_000_000_000 },
    StepBound { cell: 3, longest: 333_333_333 },
  ]
}

test "one light cell among heavy ones sets the bound" {
  expect refusal(Network.of(unit_plate("", "BBB BBB BBA")), 400_000_000)?.cell == 8
}

test "of two cells with the same bound, the first is named" {
  expect refusal(Network.of(unit_plate("", "AAAA")), 600_000_000)?.cell == 1
}

test "the textbook bound, a quarter of the width squared, isn't refused by rounding" {
  millimeters = each(1..200)
  size = F64(millimeters) / 1000.0
  var plate = unit_plate("", "AAA AAA AAA")
  (plate.cell_width, plate.cell_height) = (size, size)
  bound = 250 * millimeters * millimeters
  expect refusal(Network.of(plate), bound + 1)?.longest == bound
}

test "a step moves heat down the slope, in from a heater and out by an edge" {
  var rises = [8.0, 0.0, 4.0]
  edge_flows =
    advance(Network.of(unit_plate("edge right held 20", "AAA")), edit rises, [2.0, 0.0, 0.0], 0.25)
  expect rises == [6.5, 3.0, 1.0] and edge_flows == [-8.0]
}

// The run lasts 10 s. Films of 2 and 6 give a cell of A conductances of 1 and 1.5 W/K.
fn run_refusal(statements: Str, rows: Str, step: Interval) -> StepBound? {
  plate = unit_plate(statements, rows)
  refusal_until(Network.of(plate), plate, step, 10 * nanos.per_second)
}

test "the strongest film sets the bound, whenever and however briefly it acts" {
  films = each("6 then 2 at 1", "2 then 6 at 9.999999999", "2 then 6 at 1 then 2 at 1.000000001")
  statement = "{each("edge left", "face back", "rim .")} air 20 film {films}"
  expect run_refusal(statement, "A.", 666_666_666) is none
  expect run_refusal(statement, "A.", each(666_666_667, nanos.longest))
    == StepBound { cell: 0, longest: 666_666_666 }
}

test "a film that starts at or after the end doesn't count toward the bound" {
  statement = "face back air 20 film 2 then 6 at {each(10, 11)}"
  expect run_refusal(statement, "A", nanos.per_second) is none
}

test "two films are added up only while they act together" {
  (start, longest) = each(("5", 400_000_000), ("4.999999999", 333_333_333))
  faces = "face front air 20 film 6 then 2 at 5; face back air 20 film 2 then 6 at {start}"
  expect run_refusal(faces, "A", longest + 1)?.longest == longest
}

test "of two cells with the same bound at different times, the first is named" {
  (early, late) = each(("A", "H"), ("H", "A"))
  faces =
    "face back air 20 film 6 then 2 at 5 in {early}; face back air 20 film 2 then 6 at 5 in {late}"
  expect run_refusal(faces, "A.H", nanos.per_second)?.cell == 0
}

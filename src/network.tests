import ./samples { unit_plate }

test "two materials meet as resistances in series" {
  network = Network.of(unit_plate("", "AB"))
  expect network.nodes.map(node => node.capacity) == [1.0, 10.0]
  expect network.links == [Link { first: 0, second: 1, conductance: 1.5 }]
  expect network.contacts.is_empty()
}

test "a wide cell conducts better downward than across" {
  network = Network.of(Plate { ..unit_plate("", "AA A."), cell_width: 2.0, thickness: 0.5 })
  expect network.links == [
    Link { first: 0, second: 1, conductance: 0.25 },
    Link { first: 0, second: 2, conductance: 1.0 },
  ]
}

test "an edge touches only the solid cells on its side, and corners don't conduct" {
  network = Network.of(unit_plate("edge left held 30; edge bottom air 0 film 2", "A. .A"))
  expect network.links.is_empty()
  expect network.contacts == [
    Contact { cell: 0, side: :left, boundary: 0, conductance: 2.0, outside_rise: 10.0 },
    Contact { cell: 3, side: :bottom, boundary: 3, conductance: 1.0, outside_rise: -20.0 },
  ]
}

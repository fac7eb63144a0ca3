import ./samples { unit_plate }

test "two materials meet as resistances in series" {
  network = Network.of(unit_plate("", "AB"))
  expect network.nodes.map(node => node.capacity) == [1.0, 10.0]
  expect network.links == [Link { first: 0, second: 1, conductance: 1.5 }]
  expect network.contacts.is_empty()
}

test "a wide cell conducts better downward than across" {
  network = Network.of(Plate { ..unit_plate("", "AA A."), cell_width: 2.0, thickness: 0.5 })
  expect network.links == [
    Link { first: 0, second: 1, conductance: 0.25 },
    Link { first: 0, second: 2, conductance: 1.0 },
  ]
}

test "an edge touches only the solid cells on its side, and corners don't conduct" {
  network = Network.of(unit_plate("edge left held 30; edge bottom air 0 film 2", "A. .A"))
  expect network.links.is_empty()
  expect network.contacts == [
    Contact { cell: 0, surface: :side(:left), boundary: 0, conductance: 2.0, outside_rise: 10.0 },
    Contact {
      cell: 3,
      surface: :side(:bottom),
      boundary: 3,
      conductance: 1.0,
      outside_rise: -20.0,
    },
  ]
}

test "a face conducts through half the thickness and then the film, and a cutout has none" {
  plate = unit_plate("face back air 0 film 12; face front held 30", ".B")
  expect Network.of(Plate { ..plate, cell_width: 2.0, cell_height: 4.0, thickness: 0.5 }).contacts
    == [
      Contact {
        cell: 1,
        surface: :face(:front),
        boundary: 5,
        conductance: 96.0,
        outside_rise: 10.0,
      },
      Contact {
        cell: 1,
        surface: :face(:back),
        boundary: 4,
        conductance: 48.0,
        outside_rise: -20.0,
      },
    ]
}

test "a rim around the plate conducts just as its four edges would" {
  condition = each("held 30", "air 0 film 2")
  edges = Side.all.map(side => "edge {side.name} {condition}").join("; ")
  found = [unit_plate(edges, "AB"), unit_plate("rim . {condition}", ".... .AB. ....")].map(
    plate => {
      contacts = Network.of(Plate { ..plate, cell_width: 2.0, thickness: 0.5 }).contacts
      contacts.map(contact => (contact.surface, contact.conductance, contact.outside_rise))
    }
  )

  expect found[0].size == 6 and found[1] == found[0]
}

test "a network with later films is the one that a plate would have if it began with them" {
  others = "edge left held 30; face back air 0 film 2"
  plate = unit_plate(
    "{others}; face back air 5 film 1 then 6 at 1 in B; rim . air 9 film 3 then 4 at 2",
    "AB.",
  )
  later = unit_plate("{others}; face back air 5 film 6 in B; rim . air 9 film 3", "AB.")
  var network = Network.of(plate)
  network.set_films(plate, 1_000_000_000)
  expect network == Network.of(later)
}

import ./samples { unit_plate }

test "each half comes before the line between them, and cutouts are left out" {
  expect order_of(unit_plate("", "AAA A.A AA.")) == [0, 6, 3, 2, 5, 1, 7]
}

import ./samples { unit_plate }

test "shades run from the coolest cell to the hottest, and a cutout is blank" {
  plate = unit_plate("", "AAAAAAAAAH .A.......A")
  var frame = Frame.first(plate)
  for cell in 0..10 { frame.rises[cell] = F64(cell) }
  expect draw(plate, frame) == """
    Heat map at 0 s: 20.00 to 29.00 C, hottest at r1c10 (chip)
         1       10
      1 |.:-=+*#%@@|
      2 | .       .|
      from [.] 20.00  [:] 21.00  [-] 22.00  [=] 23.00  [+] 24.00
           [*] 25.00  [#] 26.00  [%] 27.00  [@] 28.00

    """
}

test "a plate that's even, within rounding, has one shade" {
  frame = Frame { time: 0, start: 20.0, rises: [0.0, each(0.0, 1e-12)] }
  expect draw(unit_plate("", "AA"), frame).ends_with("|..|\n  from [.] 20.00\n")
}

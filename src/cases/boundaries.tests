// Edges, faces and rims.
import server/scenarios
import ../main { design, expect_refusal, expect_report }

test "air cools both faces" with scenarios {
  statements = """
    face front air 20 film 2; face back air 20 film 2
    heater H chip of a; power H 128 at 0; limit glue 50
    """
  expected = """
    A plate of 1 row and 3 columns, run for 1 s in 8 explicit steps

    Limit glue (50 C): first crossed at 0.327 s in r1c1 (chip)
      Peak of 64.30 C at 1 s in r1c1 (chip)
      Overheated after the step that crossed it, at 0.375 s:
        region 1, 1 cell
          r1c1

    Heat map at 1 s: 22.63 to 64.30 C, hottest at r1c1 (chip)
         1
      1 |@:.|
      from [.] 22.63  [:] 27.26  [-] 31.89  [=] 36.52  [+] 41.15
           [*] 45.78  [#] 50.41  [%] 55.04  [@] 59.67

    Energy (J)
      added                       128
        by chip                   128
      stored                 57.59277
        in alloy             13.29356
        in chip              44.29922
      lost                   70.40723
        at the front face    35.20361
        at the back face     35.20361
      added - stored - lost         0

    """
  expect_report(design(statements, "Haa"), expected)
}

test "lettered faces take their cells from the unlettered one, and have their own lines"
    with scenarios {
  statements = """
    face back held 10 in H; face back air 16 film 4; face back insulated in b
    face front air 40 film 4 in bH
    cell 2 1; thickness 0.5; until 0.5
    material a alloy conductivity 1 density 2 specific-heat 1
    material b brass conductivity 1 density 4 specific-heat 1
    heater H chip of a; power H 400 at 0; limit junction 60 in H
    probe chip r1c2; probe open r2c1; probe covered r2c3; sample every 0.5
    """
  expected = """
    A plate of 2 rows and 3 columns, run for 0.5 s in 4 explicit steps

    Limit junction (60 C): never crossed
      Peak of 49.75 C at 0.5 s in r1c2 (chip)

    Probes (C)
      time (s)   chip   open  covered
                 r1c2   r2c1     r2c3
             0  20.00  20.00    20.00
           0.5  49.75  17.40    28.20

    Heat map at 0.5 s: 17.40 to 49.75 C, hottest at r1c2 (chip)
         1
      1 |.@=|
      2 |.:=|
      from [.] 17.40  [:] 20.99  [-] 24.59  [=] 28.18  [+] 31.78
           [*] 35.37  [#] 38.97  [%] 42.56  [@] 46.16

    Energy (J)
      added                      275.9965
        by chip                       200
        at the front face in bH  75.99649
      stored                     121.4453
        in alloy                 -5.78099
        in brass                 67.72007
        in chip                  59.50626
      lost                       154.5511
        at the back face in H    123.4283
        at the back face         19.40872
        at the front face in bH  11.71414
      added - stored - lost             0

    """
  expect_report(design(statements, "aHb\naab"), expected)
}

test "a held rim heats each side that it shares with a solid cell, and no corner" with scenarios {
  statements = """
    cutout o; edge left held 20; rim o held 100; rim . insulated
    cell 2 1; thickness 0.5; until 0.5; limit seal 60
    probe corner r1c1; probe above r1c2; probe beside r2c1; probe both r2c3; sample every 0.5
    """
  expected = """
    A plate of 3 rows and 4 columns, run for 0.5 s in 4 explicit steps

    Limit seal (60 C): first crossed at 0.239 s in r3c2 (alloy)
      Peak of 79.37 C at 0.5 s in r3c2 (alloy)
      Overheated after the step that crossed it, at 0.25 s:
        region 1, 1 cell
          r3c2
      Overheated most widely, at 0.375 s:
        region 1, 1 cell
          r1c2
        region 2, 1 cell
          r2c3
        region 3, 1 cell
          r3c2

    Probes (C)
      time (s)  corner  above  beside   both
                  r1c1   r1c2    r2c1   r2c3
             0   20.00  20.00   20.00  20.00
           0.5   25.04  70.19   32.31  72.81

    Heat map at 0.5 s: 20.39 to 79.37 C, hottest at r3c2 (alloy)
         1
      1 |.%-.|
      2 |: % |
      3 |.@ -|
      from [.] 20.39  [:] 26.95  [-] 33.50  [=] 40.05  [+] 46.61
           [*] 53.16  [#] 59.71  [%] 66.27  [@] 72.82

    Energy (J)
      added                  220.5389
        at the rim of o      220.5389
      stored                 218.4985
        in alloy             218.4985
      lost                   2.040405
        at the left edge     2.040405
      added - stored - lost         0

    """
  expect_report(design(statements, "aaaa\naoa.\naaoa"), expected)
}

test "a cooled rim passes nothing across its cutout" with scenarios {
  statements = """
    cutout o; rim o air 20 film 2
    heater H chip of a; power H 64 at 0; method implicit; step 1; until 3
    limit far 21 in a; probe near r1c1; probe far r1c3; sample every 1
    """
  expected = """
    A plate of 1 row and 3 columns, run for 3 s in 3 implicit steps

    Limit far (21 C): never crossed
      Peak of 20.00 C at 0 s in r1c3 (alloy)

    Probes (C)
      time (s)   near    far
                 r1c1   r1c3
             0  20.00  20.00
             1  52.00  20.00
             2  68.00  20.00
             3  76.00  20.00

    Heat map at 3 s: 20.00 to 76.00 C, hottest at r1c1 (chip)
         1
      1 |@ .|
      from [.] 20.00  [:] 26.22  [-] 32.44  [=] 38.67  [+] 44.89
           [*] 51.11  [#] 57.33  [%] 63.56  [@] 69.78

    Energy (J)
      added                  192
        by chip              192
      stored                  56
        in alloy               0
        in chip               56
      lost                   136
        at the rim of o      136
      added - stored - lost    0

    """
  expect_report(design(statements, "Hoa"), expected)
}

test "faces and rims follow the edges in the ledger, in the file's order" with scenarios {
  statements = """
    edge left air 20 film 2; rim . air 10 film 2
    face back air 40 film 2; face front air 20 film 2 in H
    heater H chip of a; power H 256 at 0
    """
  expected = """
    A plate of 1 row and 4 columns, run for 1 s in 8 explicit steps

    Heat map at 1 s: 31.26 to 95.35 C, hottest at r1c1 (chip)
         1
      1 |@-. |
      from [.] 31.26  [:] 38.38  [-] 45.50  [=] 52.62  [+] 59.75
           [*] 66.87  [#] 73.99  [%] 81.11  [@] 88.23

    Energy (J)
      added                     280.4733
        by chip                      256
        at the back face        24.47331
      stored                    118.2023
        in alloy                42.85308
        in chip                 75.34921
      lost                       162.271
        at the left edge        54.10937
        at the rim of .         14.84145
        at the back face        39.21083
        at the front face in H  54.10937
      added - stored - lost            0

    """
  expect_report(design(statements, "Haa."), expected)
}

test "an edge that touches only cutouts is refused" with scenarios {
  input = design("edge left held 500; limit glue 100", ".aa\n.aa")
  expect_refusal(input, "line 6: the left side has only cutouts, so this edge would do nothing")
}

test "a rim that touches the plate only at a corner is refused" with scenarios {
  input = design("cutout o; rim o held 500", "aa.\n..o")
  expect_refusal(input, "line 7: the rim of o covers no cell, so this line would do nothing")
}

test "a letter in two statements for one face is refused" with scenarios {
  faces = "face back air 20 film 2 in aH; face back held 20 in H"
  input = design("cutout o; heater H chip of a; {faces}", "Ha")
  expect_refusal(input, "line 9: the back face in H is given twice")
}

test "an edge that's given twice is refused, even if both are insulated" with scenarios {
  input = design("edge left insulated; edge left insulated", "a.")
  expect_refusal(input, "line 7: the left edge is given twice")
}

test "an edge that would do nothing is reported before an earlier rim that would" with scenarios {
  input = design("cutout o; rim o held 50; edge right held 50", "a.")
  expect_refusal(input, "line 8: the right side has only cutouts, so this edge would do nothing")
}

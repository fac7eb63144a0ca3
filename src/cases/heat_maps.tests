// Heat maps, and the times that they and probes are read at.
import server/scenarios
import ../main { design, expect_refusal, expect_report }

test "heat maps come in order, once each, and probes are read each tenth of the run"
    with scenarios {
  statements = """
    heatmap at 0.625; heatmap at 0.1875; heatmap at 0; heatmap at 0.625; probe core r1c1
    heater H chip of a; power H 128 at 0; until 0.625
    """
  expected = """
    A plate of 1 row and 2 columns, run for 0.625 s in 5 explicit steps

    Probes (C)
      time (s)   core
                 r1c1
             0  20.00
        0.0625  28.00
         0.125  36.00
        0.1875  43.00
          0.25  50.00
        0.3125  56.25
         0.375  62.50
        0.4375  68.19
           0.5  73.88
        0.5625  79.14
         0.625  84.41

    Heat map at 0 s: 20.00 to 20.00 C, hottest at r1c1 (chip)
         1
      1 |..|
      from [.] 20.00

    Heat map at 0.1875 s: 21.00 to 43.00 C, hottest at r1c1 (chip)
         1
      1 |@.|
      from [.] 21.00  [:] 23.44  [-] 25.89  [=] 28.33  [+] 30.78
           [*] 33.22  [#] 35.67  [%] 38.11  [@] 40.56

    Heat map at 0.625 s: 35.59 to 84.41 C, hottest at r1c1 (chip)
         1
      1 |@.|
      from [.] 35.59  [:] 41.02  [-] 46.44  [=] 51.86  [+] 57.29
           [*] 62.71  [#] 68.14  [%] 73.56  [@] 78.98

    Energy (J)
      added                        80
        by chip                    80
      stored                       80
        in alloy             15.59375
        in chip              64.40625
      lost                          0
      added - stored - lost         0

    """
  expect_report(design(statements, "Ha"), expected)
}

test "a map of ten rows and more columns is numbered, and a long region wraps" with scenarios {
  map = "aaaaaaaaaaaa\n" + "............\n".repeat(8) + "...........a"
  input = design("start 84; edge left held 20; until 0.25; limit glue 60", map)
  expected = """
    A plate of 10 rows and 12 columns, run for 0.25 s in 2 explicit steps

    Limit glue (60 C): first crossed at 0 s in r1c1 (alloy)
      Peak of 84.00 C at 0 s in r1c1 (alloy)
      Overheated after the step that crossed it, at 0 s:
        region 1, 12 cells
          r1c1 r1c2 r1c3 r1c4 r1c5 r1c6 r1c7 r1c8 r1c9 r1c10
          r1c11 r1c12
        region 2, 1 cell
          r10c12

    Heat map at 0.25 s: 58.00 to 84.00 C, hottest at r1c3 (alloy)
          1       10
       1 |.@@@@@@@@@@@|
       2 |            |
       3 |            |
       4 |            |
       5 |            |
       6 |            |
       7 |            |
       8 |            |
       9 |            |
      10 |           @|
      from [.] 58.00  [:] 60.89  [-] 63.78  [=] 66.67  [+] 69.56
           [*] 72.44  [#] 75.33  [%] 78.22  [@] 81.11

    Energy (J)
      added                    0
      stored                 -28
        in alloy             -28
      lost                    28
        at the left edge      28
      added - stored - lost    0

    """
  expect_report(input, expected)
}

test "a heat map after the end is refused" with scenarios {
  expect_refusal(design("heatmap at 1.125", "a."), "line 6: the run ends at 1 s")
}

// Crossings of limits, and the lists of overheated cells.
import server/scenarios
import ../main { design, expect_in_report, expect_report }

test "a late, short pulse is timed finely, and each of its regions is listed" with scenarios {
  pulse = "heater H chip of a; power H 3e4 at 500000; power H 0 at 500000.01"
  input = design("{pulse}; method implicit; step 1e5; until 1e6; limit glue 45", "H.H\n..H")
  expected = """
    Limit glue (45 C): first crossed at 500000.0025 s in r1c1 (chip)
      Peak of 120.00 C at 500000.01 s in r1c1 (chip)
      Overheated after the step that crossed it, at 500000.01 s:
        region 1, 1 cell
          r1c1
        region 2, 2 cells
          r1c3 r2c3

    Heat map
    """
  expect_in_report(input, expected)
}

test "a crossing isn't printed as before its heater came on, or after the run ended"
    with scenarios {
  (statements, seconds) = each(
    ("power H 1000 at 0.4; step 100; until 200; limit glue 30", "0.4"),
    ("power H 1 at 0; step 200; until 100.7; limit glue 120.6", "100.7"),
    ("power H 1e8 at 9e8; step 1e9; until 900000000.0000001; limit glue 29", "900000000.00000009"),
  )
  input = design("heater H chip of a; method implicit; {statements}", "H")
  expect_in_report(input, "first crossed at {seconds} s in r1c1")
}

test "a later, smaller hot spot is listed" with scenarios {
  statements = """
    heater H big of a; heater J small of a; edge top held 20; limit glue 50
    power H 400 at 0; power H 0 at 0.25; power J 200 at 0.75
    """
  expected = """
    A plate of 1 row and 4 columns, run for 1 s in 8 explicit steps

    Limit glue (50 C): first crossed at 0.158 s in r1c1 (big)
      Peak of 63.75 C at 0.25 s in r1c1 (big)
      Overheated after the step that crossed it, at 0.25 s:
        region 1, 2 cells
          r1c1 r1c2
      Overheated at any time:
        region 1, 2 cells
          r1c1 r1c2
        region 2, 1 cell
          r1c4

    Heat map at 1 s: 27.79 to 63.75 C, hottest at r1c4 (small)
         1
      1 |.. @|
      from [.] 27.79  [:] 31.78  [-] 35.78  [=] 39.77  [+] 43.77
           [*] 47.77  [#] 51.76  [%] 55.76  [@] 59.75

    Energy (J)
      added                       150
        by big                    100
        by small                   50
      stored                 59.32312
        in alloy                    0
        in big               15.57312
        in small                43.75
      lost                   90.67688
        at the top edge      90.67688
      added - stored - lost         0

    """
  expect_report(design(statements, "HH.J"), expected)
}

test "neighbors that were over at different times are in one region" with scenarios {
  statements = """
    heater H big of a; heater J small of a; edge top held 20; limit glue 50
    power H 200 at 0; power H 0 at 0.25; power J 200 at 0.75
    """
  expected = """
    A plate of 1 row and 3 columns, run for 1 s in 8 explicit steps

    Limit glue (50 C): first crossed at 0.165 s in r1c1 (big)
      Peak of 60.63 C at 0.25 s in r1c1 (big)
      Overheated after the step that crossed it, at 0.25 s:
        region 1, 1 cell
          r1c1
      Overheated at any time:
        region 1, 2 cells
          r1c1 r1c2

    Heat map at 1 s: 24.53 to 60.06 C, hottest at r1c2 (small)
         1
      1 |.@.|
      from [.] 24.53  [:] 28.47  [-] 32.42  [=] 36.37  [+] 40.32
           [*] 44.27  [#] 48.22  [%] 52.17  [@] 56.11

    Energy (J)
      added                       100
        by big                     50
        by small                   50
      stored                 51.53656
        in alloy             4.525733
        in big               6.947172
        in small             40.06366
      lost                   48.46344
        at the top edge      48.46344
      added - stored - lost         0

    """
  expect_report(design(statements, "HJa"), expected)
}

test "there's no third list if the other two have every cell between them" with scenarios {
  statements = """
    heater H big of a; heater J small of a; edge top held 20; limit glue 50
    power J 200 at 0; power J 0 at 0.25; power H 400 at 0.75
    """
  expected = """
    A plate of 1 row and 4 columns, run for 1 s in 8 explicit steps

    Limit glue (50 C): first crossed at 0.158 s in r1c4 (small)
      Peak of 63.75 C at 0.25 s in r1c4 (small)
      Overheated after the step that crossed it, at 0.25 s:
        region 1, 1 cell
          r1c4
      Overheated most widely, at 1 s:
        region 1, 2 cells
          r1c1 r1c2

    Heat map at 1 s: 27.79 to 63.75 C, hottest at r1c1 (big)
         1
      1 |@@ .|
      from [.] 27.79  [:] 31.78  [-] 35.78  [=] 39.77  [+] 43.77
           [*] 47.77  [#] 51.76  [%] 55.76  [@] 59.75

    Energy (J)
      added                       150
        by big                    100
        by small                   50
      stored                 95.28656
        in alloy                    0
        in big                   87.5
        in small              7.78656
      lost                   54.71344
        at the top edge      54.71344
      added - stored - lost         0

    """
  expect_report(design(statements, "HH.J"), expected)
}

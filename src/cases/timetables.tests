// Heaters that switch, and films that change.
import server/scenarios
import ../main { design, expect_refusal, expect_report }

test "two heaters in the last row take turns at every step" with scenarios {
  statements = """
    heater H chip of a; heater J lamp of a
    power H 128 at 0; power J 0 at 0; power H 0 at 0.125; power J 128 at 0.125
    power H 128 at 0.25; power J 0 at 0.25; power H 0 at 0.375; power J 128 at 0.375
    until 0.5; probe one r2c1; probe two r2c3; sample every 0.25
    """
  expected = """
    A plate of 2 rows and 3 columns, run for 0.5 s in 4 explicit steps

    Probes (C)
      time (s)    one    two
                 r2c1   r2c3
             0  20.00  20.00
          0.25  32.00  28.00
           0.5  41.34  34.66

    Heat map at 0.5 s: 21.84 to 41.34 C, hottest at r2c1 (chip)
         1
      1 |:..|
      2 |@%*|
      from [.] 21.84  [:] 24.01  [-] 26.18  [=] 28.34  [+] 30.51
           [*] 32.68  [#] 34.84  [%] 37.01  [@] 39.18

    Energy (J)
      added                        64
        by chip                    32
        by lamp                    32
      stored                       64
        in alloy               10.125
        in chip              21.34375
        in lamp              32.53125
      lost                          0
      added - stored - lost         0

    """
  expect_report(design(statements, "aaa\nHJJ"), expected)
}

test "a fan fails at a face" with scenarios {
  statements = """
    face front air 20 film 6 then 2 at 0.5
    heater H chip of a; power H 64 at 0; limit glue 36; probe tip r1c2; sample every 0.25
    """
  expected = """
    A plate of 1 row and 2 columns, run for 1 s in 8 explicit steps

    Limit glue (36 C): first crossed at 0.33 s in r1c1 (chip)
      Peak of 50.59 C at 1 s in r1c1 (chip)
      Overheated after the step that crossed it, at 0.375 s:
        region 1, 1 cell
          r1c1

    Probes (C)
      time (s)    tip
                 r1c2
             0  20.00
          0.25  21.00
           0.5  23.81
          0.75  27.00
             1  30.00

    Heat map at 1 s: 30.00 to 50.59 C, hottest at r1c1 (chip)
         1
      1 |@.|
      from [.] 30.00  [:] 32.29  [-] 34.58  [=] 36.87  [+] 39.15
           [*] 41.44  [#] 43.73  [%] 46.02  [@] 48.30

    Energy (J)
      added                        64
        by chip                    64
      stored                  40.5951
        in alloy             10.00306
        in chip              30.59203
      lost                    23.4049
        at the front face     23.4049
      added - stored - lost         0

    """
  expect_report(design(statements, "Ha"), expected)
}

test "a step is cut short at each change of an edge's film" with scenarios {
  statements = """
    edge right air 20 film 2 then 6 at 0.1875 then 2 at 0.5
    start 84; until 0.75; probe tip r1c2; sample every 0.25
    """
  expected = """
    A plate of 1 row and 2 columns, run for 0.75 s in 7 explicit steps

    Probes (C)
      time (s)    tip
                 r1c2
             0  84.00
          0.25  68.69
           0.5  56.05
          0.75  52.74

    Heat map at 0.75 s: 52.74 to 73.11 C, hottest at r1c1 (alloy)
         1
      1 |@.|
      from [.] 52.74  [:] 55.01  [-] 57.27  [=] 59.53  [+] 61.79
           [*] 64.06  [#] 66.32  [%] 68.58  [@] 70.85

    Energy (J)
      added                          0
      stored                 -42.14776
        in alloy             -42.14776
      lost                    42.14776
        at the right edge     42.14776
      added - stored - lost          0

    """
  expect_report(design(statements, "aa"), expected)
}

test "changes at a lettered face and a rim fall at the same time as a switch" with scenarios {
  statements = """
    face back air 20 film 2; face back air 20 film 6 then 2 at 0.3125 in H
    cutout o; rim o air 4 film 6 then 2 at 0.3125
    heater H chip of a; power H 128 at 0; power H 32 at 0.3125; until 0.5625
    """
  expected = """
    A plate of 1 row and 3 columns, run for 0.5625 s in 5 explicit steps

    Heat map at 0.5625 s: 21.67 to 43.93 C, hottest at r1c1 (chip)
         1
      1 |@. |
      from [.] 21.67  [:] 24.14  [-] 26.62  [=] 29.09  [+] 31.57
           [*] 34.04  [#] 36.51  [%] 38.99  [@] 41.46

    Energy (J)
      added                      48.78491
        by chip                        48
        at the back face        0.7849121
      stored                     25.60367
        in alloy                 1.670959
        in chip                  23.93271
      lost                       23.18124
        at the back face       0.07217407
        at the back face in H    12.59329
        at the rim of o          10.51578
      added - stored - lost             0

    """
  expect_report(design(statements, "Hao"), expected)
}

test "implicit steps of one length follow a change of film" with scenarios {
  statements = """
    face front air 20 film 6 then 1.2 at 1; face back air 20 film 6 then 1.2 at 1
    method implicit; step 0.5; until 2
    material a alloy conductivity 3 density 1 specific-heat 1
    heater H chip of a; power H 256 at 0; limit glue 90; probe core r1c1; sample every 0.5
    """
  expected = """
    A plate of 1 row and 1 column, run for 2 s in 4 implicit steps

    Limit glue (90 C): first crossed at 1.341 s in r1c1 (chip)
      Peak of 126.00 C at 2 s in r1c1 (chip)
      Overheated after the step that crossed it, at 1.5 s:
        region 1, 1 cell
          r1c1

    Probes (C)
      time (s)    core
                  r1c1
             0   20.00
           0.5   52.00
             1   60.00
           1.5  104.00
             2  126.00

    Heat map at 2 s: 126.00 to 126.00 C, hottest at r1c1 (chip)
         1
      1 |.|
      from [.] 126.00

    Energy (J)
      added                  512
        by chip              512
      stored                 106
        in alloy               0
        in chip              106
      lost                   406
        at the front face    203
        at the back face     203
      added - stored - lost    0

    """
  expect_report(design(statements, "H"), expected)
}

test "a change to the same film cuts a step, and one at or after the end does nothing"
    with scenarios {
  statements = """
    edge top air 20 film 2 then 2 at 0.0625 then 6 at 0.3125 then 2 at 9
    start 84; until 0.3125
    """
  expected = """
    A plate of 1 row and 1 column, run for 0.3125 s in 3 explicit steps

    Heat map at 0.3125 s: 65.94 to 65.94 C, hottest at r1c1 (alloy)
         1
      1 |.|
      from [.] 65.94

    Energy (J)
      added                         0
      stored                 -18.0625
        in alloy             -18.0625
      lost                    18.0625
        at the top edge       18.0625
      added - stored - lost         0

    """
  expect_report(design(statements, "a"), expected)
}

test "a 'then' that's out of order, at time 0 or after 'held' is refused" with scenarios {
  (statement, message) = each(
    (
      "edge left air 20 film 6 then 2 at 0.5 then 6 at 0.5",
      "the 'then' at 0.5 s has to be later than the one before it",
    ),
    ("face front air 20 film 6 then 2 at 0", "the time of a 'then' has to be more than 0"),
    (
      "rim o held 20 then 2 at 0.5",
      "expected 'rim CUTOUT-LETTER (insulated | held TEMPERATURE | air TEMPERATURE film H [then H at SECONDS]...)'",
    ),
  )
  expect_refusal(design("cutout o; {statement}", "ao"), "line 7: {message}")
}

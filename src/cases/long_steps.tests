// Steps that are too long: an explicit one is refused, and an implicit one is warned of.
import server/scenarios
import ../main { design, expect_in_report, expect_refusal, expect_report }

const advice = "Shorten the step, or use the implicit method."

test "a step that's too long is refused, with the cell's name" with scenarios {
  expect_refusal(
    design("heater H chip of a; step 0.4", "...\naHa\n.a."),
    "an explicit step of 0.4 s is too long for cell r2c2 (chip), which allows 0.3333 s. {advice}",
  )
}

test "faces and rims count toward a cell's longest explicit step" with scenarios {
  expect_refusal(
    design("face back held 20; face front held 20; cutout o; rim o held 20", "aaa\naao\naaa"),
    "an explicit step of 0.125 s is too long for cell r2c2 (alloy), which allows 0.1111 s. {advice}",
  )
}

test "a strong film counts toward the longest step, even for a microsecond" with scenarios {
  fan = "face back air 20 film 2 then 6 at 7 then 2 at 7.000001"
  expect_refusal(
    design("{fan}; step 0.3125; until 10", "aaa"),
    "an explicit step of 0.3125 s is too long for cell r1c2 (alloy), which allows 0.2857 s. {advice}",
  )
}

// This is examples/fan.plate with one pulse. The chip really passes 85 C at 6.3 s.
test "a pulse that halving the step doesn't divide is warned of" with scenarios {
  statements = """
    power H 75 at 0; power H 0 at 10; method implicit; step 0.1; until 1200
    cell 0.02; thickness 0.002; start 25
    material a aluminum conductivity 205 density 2700 specific-heat 900; heater H chip of a
    face front air 25 film 60 then 10 at 600; face back air 25 film 10; limit junction 85 in H
    """
  input = design(statements, "aaaaa\naaaaa\naaHaa\naaaaa\naaaaa")
  coarse = """
     implicit steps
    Warning: 0 s to 10 s was a single step, so a peak may be missed. Try a step well under 10 s.

    Limit junction (85 C): never crossed
      Peak of 83.91 C at 10 s
    """
  expect_in_report(input, coarse, "--step {each(60, 30, 15)}")
  expect_in_report(input, " implicit steps\n\nLimit junction (85 C): first crossed at 6.333 s")
}

test "a pulse shorter than the step is warned of, though its limit is never crossed"
    with scenarios {
  statements = """
    heater H chip of a; power H 384 at 0; power H 0 at 0.25
    method implicit; step 0.5; until 1.25; face back held 20; limit glue 90
    """
  expected = """
    A plate of 1 row and 1 column, run for 1.25 s in 3 implicit steps
    Warning: 0 s to 0.25 s was a single step, so a peak may be missed. Try a step well under 0.25 s.

    Limit glue (90 C): never crossed
      Peak of 84.00 C at 0.25 s in r1c1 (chip)

    Heat map at 1.25 s: 36.00 to 36.00 C, hottest at r1c1 (chip)
         1
      1 |.|
      from [.] 36.00

    Energy (J)
      added                  96
        by chip              96
      stored                 16
        in alloy              0
        in chip              16
      lost                   80
        at the back face     80
      added - stored - lost   0

    """
  expect_report(design(statements, "H"), expected)
}

test "there's no warning for the short last step of a stretch, or for a step that an option replaced"
    with scenarios {
  statements = """
    heater H chip of a; power H 64 at 0; power H 8 at 0.75
    method implicit; step 4; until 2; limit glue 90
    """
  expected = """
    A plate of 1 row and 1 column, run for 2 s in 5 implicit steps

    Limit glue (90 C): never crossed
      Peak of 78.00 C at 2 s in r1c1 (chip)

    Heat map at 2 s: 78.00 to 78.00 C, hottest at r1c1 (chip)
         1
      1 |.|
      from [.] 78.00

    Energy (J)
      added                  58
        by chip              58
      stored                 58
        in alloy              0
        in chip              58
      lost                    0
      added - stored - lost   0

    """
  expect_report(design(statements, "H"), expected, "--step 0.5")
}

test "a switch to the same power makes a stretch, and of equals the earliest is named"
    with scenarios {
  statements = """
    heater H chip of a; power H 32 at 0.25; power H 32 at 0.75; power H 8 at 1.25
    method implicit; step 0.5; until 2.25; limit glue 44
    """
  expected = """
    A plate of 1 row and 1 column, run for 2.25 s in 5 implicit steps
    Warning: 0.25 s to 0.75 s was a single step, so a peak may be missed. Try a step well under 0.5 s.

    Limit glue (44 C): first crossed at 1 s in r1c1 (chip)
      Peak of 60.00 C at 2.25 s in r1c1 (chip)
      Overheated after the step that crossed it, at 1.25 s:
        region 1, 1 cell
          r1c1

    Heat map at 2.25 s: 60.00 to 60.00 C, hottest at r1c1 (chip)
         1
      1 |.|
      from [.] 60.00

    Energy (J)
      added                  40
        by chip              40
      stored                 40
        in alloy              0
        in chip              40
      lost                    0
      added - stored - lost   0

    """
  expect_report(design(statements, "H"), expected)
}

test "a film's change makes a stretch, and one exactly as long as the step counts" with scenarios {
  statements = """
    face front air 20 film 6 then 1.2 at 2 then 6 at 9; step 1; until 3
    material a alloy conductivity 3 density 1 specific-heat 1
    heater H chip of a; power H 192 at 0
    """
  expected = """
    A plate of 1 row and 1 column, run for 3 s in 3 implicit steps
    Warning: 2 s to 3 s was a single step, so a peak may be missed. Try a step well under 1 s.

    Heat map at 3 s: 146.00 to 146.00 C, hottest at r1c1 (chip)
         1
      1 |.|
      from [.] 146.00

    Energy (J)
      added                  576
        by chip              576
      stored                 126
        in alloy               0
        in chip              126
      lost                   450
        at the front face    450
      added - stored - lost    0

    """
  expect_report(design(statements, "H"), expected, "--method implicit")
}

test "a run that an option makes explicit doesn't warn" with scenarios {
  statements = """
    heater H chip of a; power H 128 at 0; power H 0 at 0.125
    method implicit; until 0.375
    """
  expected = """
    A plate of 1 row and 2 columns, run for 0.375 s in 3 explicit steps

    Heat map at 0.375 s: 23.50 to 32.50 C, hottest at r1c1 (chip)
         1
      1 |@.|
      from [.] 23.50  [:] 24.50  [-] 25.50  [=] 26.50  [+] 27.50
           [*] 28.50  [#] 29.50  [%] 30.50  [@] 31.50

    Energy (J)
      added                    16
        by chip                16
      stored                   16
        in alloy              3.5
        in chip              12.5
      lost                      0
      added - stored - lost     0

    """
  expect_report(design(statements, "Ha"), expected, "--method explicit")
}

test "a whole run can be one stretch, whatever switches at its end or later" with scenarios {
  statements = """
    heater H chip of a; power H 16 at 0; power H 0 at 2; power H 99 at 7
    method implicit; step 8; until 2
    """
  expected = """
    A plate of 1 row and 1 column, run for 2 s in 1 implicit step
    Warning: 0 s to 2 s was a single step, so a peak may be missed. Try a step well under 2 s.

    Heat map at 2 s: 52.00 to 52.00 C, hottest at r1c1 (chip)
         1
      1 |.|
      from [.] 52.00

    Energy (J)
      added                  32
        by chip              32
      stored                 32
        in alloy              0
        in chip              32
      lost                    0
      added - stored - lost   0

    """
  expect_report(design(statements, "H"), expected)
}

test "the longest stretch that was one step is named, wherever it comes" with scenarios {
  statements = """
    heater H chip of a; heater J lamp of a
    power H 256 at 0; power H 0 at 0.0625; power J 16 at 2.1875; power J 0 at 3.4375
    power H 256 at 4; power H 0 at 4.0625; power J 16 at 6.1875; power J 0 at 7.4375
    method implicit; step 1; until 7.9375; probe one r1c1; probe two r1c3; sample every 2
    """
  expected = """
    A plate of 1 row and 3 columns, run for 7.9375 s in 14 implicit steps
    Warning: 3.4375 s to 4 s was a single step, so a peak may be missed. Try a step well under 0.5625 s.

    Probes (C)
      time (s)    one    two
                 r1c1   r1c3
             0  20.00  20.00
             2  36.00  20.00
             4  36.00  40.00
             6  52.00  40.00
        7.9375  52.00  60.00

    Heat map at 7.9375 s: 52.00 to 60.00 C, hottest at r1c3 (lamp)
         1
      1 |. @|
      from [.] 52.00  [:] 52.89  [-] 53.78  [=] 54.67  [+] 55.56
           [*] 56.44  [#] 57.33  [%] 58.22  [@] 59.11

    Energy (J)
      added                  72
        by chip              32
        by lamp              40
      stored                 72
        in alloy              0
        in chip              32
        in lamp              40
      lost                    0
      added - stored - lost   0

    """
  expect_report(design(statements, "H.J"), expected)
}

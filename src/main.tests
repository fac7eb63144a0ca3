// These tests run the real main on a simulated machine.
import server/scenarios { CommandResult, run_command }
import ./samples { unit_text }

fn with_tool(scene: fn()) { scenarios.run(main, autostart: false, scene) }

fn refused(message: Str) -> CommandResult {
  CommandResult { exit_code: 1, stderr: "heatplate: {message}\n" }
}

// The chip rises by 4 and then to 7. In the second step, the alloy rises by 1, and in the third it
// loses 0.5 J at its edge.
test "a whole report, worked out by hand" with scenarios {
  input = unit_text(
    """
      edge right held 20; power H 16 at 0; power H 0 at 0.5
      method explicit; step 0.25; until 0.75
      probe core r1c2; probe rim r1c3; sample every 0.25
      limit glue 21.5; limit paint 25 in A
      """,
    ".HA",
  )
  expected = """
    A plate of 1 row and 3 columns, run for 0.75 s in 3 explicit steps

    Limit glue (21.5 C): first crossed at 0.094 s in r1c2 (chip)
      Peak of 27.00 C at 0.5 s in r1c2 (chip)
      Overheated after the step that crossed it, at 0.25 s:
        region 1, 1 cell
          r1c2
      Overheated most widely, at 0.75 s:
        region 1, 2 cells
          r1c2 r1c3

    Limit paint (25 C): never crossed
      Peak of 22.00 C at 0.75 s in r1c3 (alloy)

    Probes (C)
      time (s)   core    rim
                 r1c2   r1c3
             0  20.00  20.00
          0.25  24.00  20.00
           0.5  27.00  21.00
          0.75  25.50  22.00

    Heat map at 0.75 s: 22.00 to 25.50 C, hottest at r1c2 (chip)
         1
      1 | @.|
      from [.] 22.00  [:] 22.39  [-] 22.78  [=] 23.17  [+] 23.56
           [*] 23.94  [#] 24.33  [%] 24.72  [@] 25.11

    Energy (J)
      added                    8
        by chip                8
      stored                 7.5
        in alloy               2
        in brass               0
        in chip              5.5
      lost                   0.5
        at the right edge    0.5
      added - stored - lost    0

    """
  with_tool(() => {
    expect run_command("-", input: input) == CommandResult { stdout: expected }
  })
}

test "a step that's too long is refused, with the cell's name" with scenarios {
  input = unit_text("method explicit; step 0.4; until 1", "... AHA .A.")
  with_tool(() => {
    expect run_command("-", input: input) == refused(
      "an explicit step of 0.4 s is too long for cell r2c2 (chip), which allows 0.3333 s. "
        + "Shorten the step, or use the implicit method."
    )
  })
}

test "a design that's wrong or can't be read is reported" with scenarios {
  with_tool(() => {
    expect run_command("-", input: unit_text("step 0; until 1; method explicit", "A"))
      == refused("line 8: 'step' has to be more than 0")
    expect run_command("x")
      == CommandResult { exit_code: 2, stderr: "heatplate: \"x\": no such file or folder\n" }
  })
}

test "options take the place of the design's method and step" with scenarios {
  input = unit_text("method explicit; step 0.4; until 1", "... AHA .A.")
  with_tool(() => {
    expect run_command("- --method implicit", input: input).stdout.contains("in 3 implicit steps")
    expect run_command("- --step 0.3333", input: input).stdout.contains("in 4 explicit steps")
    expect run_command("- --step 0.3334", input: input).exit_code == 1
    expect run_command("- --step 0", input: input).exit_code == 2
  })
}

test "a late, short pulse is timed finely, and each of its regions is listed" with scenarios {
  pulse = "power H 3e4 at 500000; power H 0 at 500000.01"
  input = unit_text("{pulse}; method implicit; step 1e5; until 1e6; limit glue 45", "H.H ..H")
  expected = """
    Limit glue (45 C): first crossed at 500000.0025 s in r1c1 (chip)
      Peak of 120.00 C at 500000.01 s in r1c1 (chip)
      Overheated after the step that crossed it, at 500000.01 s:
        region 1, 1 cell
          r1c1
        region 2, 2 cells
          r1c3 r2c3

    Heat map
    """
  with_tool(() => {
    expect run_command("-", input: input).stdout.contains(expected)
  })
}

test "a crossing isn't printed as before its heater came on, or after the run ended"
    with scenarios {
  (statements, seconds) = each(
    ("power H 1000 at 0.4; step 100; until 200; limit glue 30", "0.4"),
    ("power H 1 at 0; step 200; until 100.7; limit glue 120.6", "100.7"),
    ("power H 1e8 at 9e8; step 1e9; until 900000000.0000001; limit glue 29", "900000000.00000009"),
  )
  input = unit_text("{statements}; method implicit", "H")
  with_tool(() => {
    expect run_command("-", input: input).stdout.contains("first crossed at {seconds} s in r1c1")
  })
}

// Eight explicit steps of an alloy plate. The statements start on line 6.
fn alloy_text(statements: Str, rest: Str) -> Text {
  """
    cell 1 1
    thickness 1
    start 20
    cutout .
    material a alloy conductivity 1 density 1 specific-heat 1
    {statements.replace("; ", "\n")}
    method explicit
    step 0.125
    until 1
    {rest}

    """
}

fn two_heaters_text(powers: Str, row: Str) -> Text {
  heaters = "heater H big of a; heater J small of a"
  alloy_text("{heaters}; edge top held 20; {powers}", "limit glue 50\nmap\n{row}")
}

test "a later, smaller hot spot is listed" with scenarios {
  input = two_heaters_text("power H 400 at 0; power H 0 at 0.25; power J 200 at 0.75", "HH.J")
  expected = """
    A plate of 1 row and 4 columns, run for 1 s in 8 explicit steps

    Limit glue (50 C): first crossed at 0.158 s in r1c1 (big)
      Peak of 63.75 C at 0.25 s in r1c1 (big)
      Overheated after the step that crossed it, at 0.25 s:
        region 1, 2 cells
          r1c1 r1c2
      Overheated at any time:
        region 1, 2 cells
          r1c1 r1c2
        region 2, 1 cell
          r1c4

    Heat map at 1 s: 27.79 to 63.75 C, hottest at r1c4 (small)
         1
      1 |.. @|
      from [.] 27.79  [:] 31.78  [-] 35.78  [=] 39.77  [+] 43.77
           [*] 47.77  [#] 51.76  [%] 55.76  [@] 59.75

    Energy (J)
      added                       150
        by big                    100
        by small                   50
      stored                 59.32312
        in alloy                    0
        in big               15.57312
        in small                43.75
      lost                   90.67688
        at the top edge      90.67688
      added - stored - lost         0

    """
  with_tool(() => {
    expect run_command("-", input: input) == CommandResult { stdout: expected }
  })
}

test "neighbors that were over at different times are in one region" with scenarios {
  input = two_heaters_text("power H 200 at 0; power H 0 at 0.25; power J 200 at 0.75", "HJa")
  expected = """
    A plate of 1 row and 3 columns, run for 1 s in 8 explicit steps

    Limit glue (50 C): first crossed at 0.165 s in r1c1 (big)
      Peak of 60.63 C at 0.25 s in r1c1 (big)
      Overheated after the step that crossed it, at 0.25 s:
        region 1, 1 cell
          r1c1
      Overheated at any time:
        region 1, 2 cells
          r1c1 r1c2

    Heat map at 1 s: 24.53 to 60.06 C, hottest at r1c2 (small)
         1
      1 |.@.|
      from [.] 24.53  [:] 28.47  [-] 32.42  [=] 36.37  [+] 40.32
           [*] 44.27  [#] 48.22  [%] 52.17  [@] 56.11

    Energy (J)
      added                       100
        by big                     50
        by small                   50
      stored                 51.53656
        in alloy             4.525733
        in big               6.947172
        in small             40.06366
      lost                   48.46344
        at the top edge      48.46344
      added - stored - lost         0

    """
  with_tool(() => {
    expect run_command("-", input: input) == CommandResult { stdout: expected }
  })
}

test "there's no third list if the other two have every cell between them" with scenarios {
  input = two_heaters_text("power J 200 at 0; power J 0 at 0.25; power H 400 at 0.75", "HH.J")
  expected = """
    A plate of 1 row and 4 columns, run for 1 s in 8 explicit steps

    Limit glue (50 C): first crossed at 0.158 s in r1c4 (small)
      Peak of 63.75 C at 0.25 s in r1c4 (small)
      Overheated after the step that crossed it, at 0.25 s:
        region 1, 1 cell
          r1c4
      Overheated most widely, at 1 s:
        region 1, 2 cells
          r1c1 r1c2

    Heat map at 1 s: 27.79 to 63.75 C, hottest at r1c1 (big)
         1
      1 |@@ .|
      from [.] 27.79  [:] 31.78  [-] 35.78  [=] 39.77  [+] 43.77
           [*] 47.77  [#] 51.76  [%] 55.76  [@] 59.75

    Energy (J)
      added                       150
        by big                    100
        by small                   50
      stored                 95.28656
        in alloy                    0
        in big                   87.5
        in small              7.78656
      lost                   54.71344
        at the top edge      54.71344
      added - stored - lost         0

    """
  with_tool(() => {
    expect run_command("-", input: input) == CommandResult { stdout: expected }
  })
}

test "an edge that touches only cutouts is refused" with scenarios {
  input = alloy_text("edge left held 500", "limit glue 100\nmap\n.aa\n.aa")
  with_tool(() => {
    expect run_command("-", input: input)
      == refused("line 6: the left side has only cutouts, so this edge would do nothing")
  })
}

test "a wall that's drawn with # is refused" with scenarios {
  (rows, line) = each(("aa#aa\naa#aa", 12), ("aa\n##\naa", 13))
  input = alloy_text("edge right held 500", "limit glue 100\nmap\n{rows}")
  with_tool(() => {
    expect run_command("-", input: input) == refused(
      "line {line}: '#' is for comments and can't be a letter. "
        + "In the map, write a comment as '# note', with a space between it and a row."
    )
  })
}

test "the map can have comments, and one solid cell is enough for an edge" with scenarios {
  input = alloy_text(
    "edge left insulated; edge right held 500",
    "limit glue 100\nmap #the plate\n# the top row\n.aa  # bolt #1\n.a.",
  )
  expected = """
    A plate of 2 rows and 3 columns, run for 1 s in 8 explicit steps

    Limit glue (100 C): first crossed at 0.083 s in r1c3 (alloy)
      Peak of 361.10 C at 1 s in r1c3 (alloy)
      Overheated after the step that crossed it, at 0.125 s:
        region 1, 1 cell
          r1c3
      Overheated most widely, at 0.75 s:
        region 1, 2 cells
          r1c2 r1c3

    Heat map at 1 s: 61.06 to 361.10 C, hottest at r1c3 (alloy)
         1
      1 | -@|
      2 | . |
      from [.] 61.06  [:] 94.40  [-] 127.73  [=] 161.07  [+] 194.41
           [*] 227.75  [#] 261.09  [%] 294.42  [@] 327.76

    Energy (J)
      added                  514.0606
        at the right edge    514.0606
      stored                 514.0606
        in alloy             514.0606
      lost                          0
      added - stored - lost         0

    """
  with_tool(() => {
    expect run_command("-", input: input) == CommandResult { stdout: expected }
  })
}

test "a lone carriage return ends a comment" with scenarios {
  input = alloy_text("edge left held 500", "# the glue softens\rlimit glue 100\nmap\naa")
  expected = """
    A plate of 1 row and 2 columns, run for 1 s in 8 explicit steps

    Limit glue (100 C): first crossed at 0.083 s in r1c1 (alloy)
      Peak of 366.58 C at 1 s in r1c1 (alloy)
      Overheated after the step that crossed it, at 0.125 s:
        region 1, 1 cell
          r1c1
      Overheated most widely, at 0.625 s:
        region 1, 2 cells
          r1c1 r1c2

    Heat map at 1 s: 185.81 to 366.58 C, hottest at r1c1 (alloy)
         1
      1 |@.|
      from [.] 185.81  [:] 205.90  [-] 225.98  [=] 246.07  [+] 266.15
           [*] 286.24  [#] 306.33  [%] 326.41  [@] 346.50

    Energy (J)
      added                  512.3941
        at the left edge     512.3941
      stored                 512.3941
        in alloy             512.3941
      lost                          0
      added - stored - lost         0

    """
  with_tool(() => {
    expect run_command("-", input: input) == CommandResult { stdout: expected }
  })
}

// A float can't tell the second of these from 0.
test "a heater that's too weak for the ledger to balance is refused" with scenarios {
  watts = each("1e-200", "1e-400")
  input = alloy_text("heater H big of a; power H {watts} at 0", "map\nHa")
  with_tool(() => {
    expect run_command("-", input: input)
      == refused("line 7: {watts} isn't 0 or a power from 1e-12 to 1e12")
  })
}

fn expect_report(input: Str, report: Str, options: Str = "") {
  with_tool(() => {
    expect run_command("- {options}", input: input) == CommandResult { stdout: report }
  })
}

test "air cools both faces" with scenarios {
  input = """
    cell 1 1
    thickness 1
    start 20
    cutout .
    cutout o
    material a alloy conductivity 1 density 1 specific-heat 1
    heater H chip of a
    face front air 20 film 2
    face back air 20 film 2
    power H 128 at 0
    method explicit
    step 0.125
    until 1
    limit glue 50
    map
    Haa
    """
  expected = """
    A plate of 1 row and 3 columns, run for 1 s in 8 explicit steps

    Limit glue (50 C): first crossed at 0.327 s in r1c1 (chip)
      Peak of 64.30 C at 1 s in r1c1 (chip)
      Overheated after the step that crossed it, at 0.375 s:
        region 1, 1 cell
          r1c1

    Heat map at 1 s: 22.63 to 64.30 C, hottest at r1c1 (chip)
         1
      1 |@:.|
      from [.] 22.63  [:] 27.26  [-] 31.89  [=] 36.52  [+] 41.15
           [*] 45.78  [#] 50.41  [%] 55.04  [@] 59.67

    Energy (J)
      added                       128
        by chip                   128
      stored                 57.59277
        in alloy             13.29356
        in chip              44.29922
      lost                   70.40723
        at the front face    35.20361
        at the back face     35.20361
      added - stored - lost         0

    """
  expect_report(input, expected)
}

test "lettered faces take their cells from the unlettered one, and have their own lines"
    with scenarios {
  input = """
    cell 2 1
    thickness 0.5
    start 20
    cutout .
    cutout o
    material a alloy conductivity 1 density 2 specific-heat 1
    material b brass conductivity 1 density 4 specific-heat 1
    heater H chip of a
    face back held 10 in H
    face back air 16 film 4
    face back insulated in b
    face front air 40 film 4 in bH
    power H 400 at 0
    method explicit
    step 0.125
    until 0.5
    limit junction 60 in H
    probe chip r1c2
    probe open r2c1
    probe covered r2c3
    sample every 0.5
    map
    aHb
    aab
    """
  expected = """
    A plate of 2 rows and 3 columns, run for 0.5 s in 4 explicit steps

    Limit junction (60 C): never crossed
      Peak of 49.75 C at 0.5 s in r1c2 (chip)

    Probes (C)
      time (s)   chip   open  covered
                 r1c2   r2c1     r2c3
             0  20.00  20.00    20.00
           0.5  49.75  17.40    28.20

    Heat map at 0.5 s: 17.40 to 49.75 C, hottest at r1c2 (chip)
         1
      1 |.@=|
      2 |.:=|
      from [.] 17.40  [:] 20.99  [-] 24.59  [=] 28.18  [+] 31.78
           [*] 35.37  [#] 38.97  [%] 42.56  [@] 46.16

    Energy (J)
      added                      275.9965
        by chip                       200
        at the front face in bH  75.99649
      stored                     121.4453
        in alloy                 -5.78099
        in brass                 67.72007
        in chip                  59.50626
      lost                       154.5511
        at the back face in H    123.4283
        at the back face         19.40872
        at the front face in bH  11.71414
      added - stored - lost             0

    """
  expect_report(input, expected)
}

test "a letter in two statements for one face is refused" with scenarios {
  faces = "face back air 20 film 2 in aH; face back held 20 in H"
  input = alloy_text("cutout o; heater H chip of a; {faces}", "map\nHa")
  with_tool(() => {
    expect run_command("-", input: input) == refused("line 9: the back face in H is given twice")
  })
}

test "a held rim heats each side that it shares with a solid cell, and no corner" with scenarios {
  input = """
    cell 2 1
    thickness 0.5
    start 20
    cutout .
    cutout o
    material a alloy conductivity 1 density 1 specific-heat 1
    edge left held 20
    rim o held 100
    rim . insulated
    method explicit
    step 0.125
    until 0.5
    limit seal 60
    probe corner r1c1
    probe above r1c2
    probe beside r2c1
    probe both r2c3
    sample every 0.5
    map
    aaaa
    aoa.
    aaoa
    """
  expected = """
    A plate of 3 rows and 4 columns, run for 0.5 s in 4 explicit steps

    Limit seal (60 C): first crossed at 0.239 s in r3c2 (alloy)
      Peak of 79.37 C at 0.5 s in r3c2 (alloy)
      Overheated after the step that crossed it, at 0.25 s:
        region 1, 1 cell
          r3c2
      Overheated most widely, at 0.375 s:
        region 1, 1 cell
          r1c2
        region 2, 1 cell
          r2c3
        region 3, 1 cell
          r3c2

    Probes (C)
      time (s)  corner  above  beside   both
                  r1c1   r1c2    r2c1   r2c3
             0   20.00  20.00   20.00  20.00
           0.5   25.04  70.19   32.31  72.81

    Heat map at 0.5 s: 20.39 to 79.37 C, hottest at r3c2 (alloy)
         1
      1 |.%-.|
      2 |: % |
      3 |.@ -|
      from [.] 20.39  [:] 26.95  [-] 33.50  [=] 40.05  [+] 46.61
           [*] 53.16  [#] 59.71  [%] 66.27  [@] 72.82

    Energy (J)
      added                  220.5389
        at the rim of o      220.5389
      stored                 218.4985
        in alloy             218.4985
      lost                   2.040405
        at the left edge     2.040405
      added - stored - lost         0

    """
  expect_report(input, expected)
}

test "a cooled rim passes nothing across its cutout" with scenarios {
  input = """
    cell 1 1
    thickness 1
    start 20
    cutout .
    cutout o
    material a alloy conductivity 1 density 1 specific-heat 1
    heater H chip of a
    rim o air 20 film 2
    power H 64 at 0
    method implicit
    step 1
    until 3
    limit far 21 in a
    probe near r1c1
    probe far r1c3
    sample every 1
    map
    Hoa
    """
  expected = """
    A plate of 1 row and 3 columns, run for 3 s in 3 implicit steps

    Limit far (21 C): never crossed
      Peak of 20.00 C at 0 s in r1c3 (alloy)

    Probes (C)
      time (s)   near    far
                 r1c1   r1c3
             0  20.00  20.00
             1  52.00  20.00
             2  68.00  20.00
             3  76.00  20.00

    Heat map at 3 s: 20.00 to 76.00 C, hottest at r1c1 (chip)
         1
      1 |@ .|
      from [.] 20.00  [:] 26.22  [-] 32.44  [=] 38.67  [+] 44.89
           [*] 51.11  [#] 57.33  [%] 63.56  [@] 69.78

    Energy (J)
      added                  192
        by chip              192
      stored                  56
        in alloy               0
        in chip               56
      lost                   136
        at the rim of o      136
      added - stored - lost    0

    """
  expect_report(input, expected)
}

test "faces and rims follow the edges in the ledger, in the file's order" with scenarios {
  input = """
    cell 1 1
    thickness 1
    start 20
    cutout .
    cutout o
    material a alloy conductivity 1 density 1 specific-heat 1
    heater H chip of a
    edge left air 20 film 2
    rim . air 10 film 2
    face back air 40 film 2
    face front air 20 film 2 in H
    power H 256 at 0
    method explicit
    step 0.125
    until 1
    map
    Haa.
    """
  expected = """
    A plate of 1 row and 4 columns, run for 1 s in 8 explicit steps

    Heat map at 1 s: 31.26 to 95.35 C, hottest at r1c1 (chip)
         1
      1 |@-. |
      from [.] 31.26  [:] 38.38  [-] 45.50  [=] 52.62  [+] 59.75
           [*] 66.87  [#] 73.99  [%] 81.11  [@] 88.23

    Energy (J)
      added                     280.4733
        by chip                      256
        at the back face        24.47331
      stored                    118.2023
        in alloy                42.85308
        in chip                 75.34921
      lost                       162.271
        at the left edge        54.10937
        at the rim of .         14.84145
        at the back face        39.21083
        at the front face in H  54.10937
      added - stored - lost            0

    """
  expect_report(input, expected)
}

test "faces and rims count toward a cell's longest explicit step" with scenarios {
  cooling = "face back held 20; face front held 20; rim o held 20"
  input = alloy_text("cutout o; {cooling}", "map\naaa\naao\naaa")
  with_tool(() => {
    expect run_command("-", input: input) == refused(
      "an explicit step of 0.125 s is too long for cell r2c2 (alloy), which allows 0.1111 s. "
        + "Shorten the step, or use the implicit method."
    )
  })
}

test "a rim that touches the plate only at a corner is refused" with scenarios {
  input = alloy_text("cutout o; rim o held 500", "map\naa.\n..o")
  with_tool(() => {
    expect run_command("-", input: input)
      == refused("line 7: the rim of o covers no cell, so this line would do nothing")
  })
}

test "a fan fails at a face" with scenarios {
  input = """
    cell 1 1
    thickness 1
    start 20
    cutout .
    cutout o
    material a alloy conductivity 1 density 1 specific-heat 1
    heater H chip of a
    face front air 20 film 6 then 2 at 0.5
    power H 64 at 0
    method explicit
    step 0.125
    until 1
    limit glue 36
    probe tip r1c2
    sample every 0.25
    map
    Ha
    """
  expected = """
    A plate of 1 row and 2 columns, run for 1 s in 8 explicit steps

    Limit glue (36 C): first crossed at 0.33 s in r1c1 (chip)
      Peak of 50.59 C at 1 s in r1c1 (chip)
      Overheated after the step that crossed it, at 0.375 s:
        region 1, 1 cell
          r1c1

    Probes (C)
      time (s)    tip
                 r1c2
             0  20.00
          0.25  21.00
           0.5  23.81
          0.75  27.00
             1  30.00

    Heat map at 1 s: 30.00 to 50.59 C, hottest at r1c1 (chip)
         1
      1 |@.|
      from [.] 30.00  [:] 32.29  [-] 34.58  [=] 36.87  [+] 39.15
           [*] 41.44  [#] 43.73  [%] 46.02  [@] 48.30

    Energy (J)
      added                        64
        by chip                    64
      stored                  40.5951
        in alloy             10.00306
        in chip              30.59203
      lost                    23.4049
        at the front face     23.4049
      added - stored - lost         0

    """
  expect_report(input, expected)
}

test "a step is cut short at each change of an edge's film" with scenarios {
  input = """
    cell 1 1
    thickness 1
    start 84
    cutout .
    cutout o
    material a alloy conductivity 1 density 1 specific-heat 1
    edge right air 20 film 2 then 6 at 0.1875 then 2 at 0.5
    method explicit
    step 0.125
    until 0.75
    probe tip r1c2
    sample every 0.25
    map
    aa
    """
  expected = """
    A plate of 1 row and 2 columns, run for 0.75 s in 7 explicit steps

    Probes (C)
      time (s)    tip
                 r1c2
             0  84.00
          0.25  68.69
           0.5  56.05
          0.75  52.74

    Heat map at 0.75 s: 52.74 to 73.11 C, hottest at r1c1 (alloy)
         1
      1 |@.|
      from [.] 52.74  [:] 55.01  [-] 57.27  [=] 59.53  [+] 61.79
           [*] 64.06  [#] 66.32  [%] 68.58  [@] 70.85

    Energy (J)
      added                          0
      stored                 -42.14776
        in alloy             -42.14776
      lost                    42.14776
        at the right edge     42.14776
      added - stored - lost          0

    """
  expect_report(input, expected)
}

test "changes at a lettered face and a rim fall at the same time as a switch" with scenarios {
  input = """
    cell 1 1
    thickness 1
    start 20
    cutout .
    cutout o
    material a alloy conductivity 1 density 1 specific-heat 1
    heater H chip of a
    face back air 20 film 2
    face back air 20 film 6 then 2 at 0.3125 in H
    rim o air 4 film 6 then 2 at 0.3125
    power H 128 at 0
    power H 32 at 0.3125
    method explicit
    step 0.125
    until 0.5625
    map
    Hao
    """
  expected = """
    A plate of 1 row and 3 columns, run for 0.5625 s in 5 explicit steps

    Heat map at 0.5625 s: 21.67 to 43.93 C, hottest at r1c1 (chip)
         1
      1 |@. |
      from [.] 21.67  [:] 24.14  [-] 26.62  [=] 29.09  [+] 31.57
           [*] 34.04  [#] 36.51  [%] 38.99  [@] 41.46

    Energy (J)
      added                      48.78491
        by chip                        48
        at the back face        0.7849121
      stored                     25.60367
        in alloy                 1.670959
        in chip                  23.93271
      lost                       23.18124
        at the back face       0.07217407
        at the back face in H    12.59329
        at the rim of o          10.51578
      added - stored - lost             0

    """
  expect_report(input, expected)
}

test "implicit steps of one length follow a change of film" with scenarios {
  input = """
    cell 1 1
    thickness 1
    start 20
    cutout .
    cutout o
    material a alloy conductivity 3 density 1 specific-heat 1
    heater H chip of a
    face front air 20 film 6 then 1.2 at 1
    face back air 20 film 6 then 1.2 at 1
    power H 256 at 0
    method implicit
    step 0.5
    until 2
    limit glue 90
    probe core r1c1
    sample every 0.5
    map
    H
    """
  expected = """
    A plate of 1 row and 1 column, run for 2 s in 4 implicit steps

    Limit glue (90 C): first crossed at 1.341 s in r1c1 (chip)
      Peak of 126.00 C at 2 s in r1c1 (chip)
      Overheated after the step that crossed it, at 1.5 s:
        region 1, 1 cell
          r1c1

    Probes (C)
      time (s)    core
                  r1c1
             0   20.00
           0.5   52.00
             1   60.00
           1.5  104.00
             2  126.00

    Heat map at 2 s: 126.00 to 126.00 C, hottest at r1c1 (chip)
         1
      1 |.|
      from [.] 126.00

    Energy (J)
      added                  512
        by chip              512
      stored                 106
        in alloy               0
        in chip              106
      lost                   406
        at the front face    203
        at the back face     203
      added - stored - lost    0

    """
  expect_report(input, expected)
}

test "a change to the same film cuts a step, and one at or after the end does nothing"
    with scenarios {
  input = """
    cell 1 1
    thickness 1
    start 84
    cutout .
    cutout o
    material a alloy conductivity 1 density 1 specific-heat 1
    edge top air 20 film 2 then 2 at 0.0625 then 6 at 0.3125 then 2 at 9
    method explicit
    step 0.125
    until 0.3125
    map
    a
    """
  expected = """
    A plate of 1 row and 1 column, run for 0.3125 s in 3 explicit steps

    Heat map at 0.3125 s: 65.94 to 65.94 C, hottest at r1c1 (alloy)
         1
      1 |.|
      from [.] 65.94

    Energy (J)
      added                         0
      stored                 -18.0625
        in alloy             -18.0625
      lost                    18.0625
        at the top edge       18.0625
      added - stored - lost         0

    """
  expect_report(input, expected)
}

test "a 'then' that's out of order, at time 0 or after 'held' is refused" with scenarios {
  (statement, message) = each(
    (
      "edge left air 20 film 6 then 2 at 0.5 then 6 at 0.5",
      "the 'then' at 0.5 s has to be later than the one before it",
    ),
    ("face front air 20 film 6 then 2 at 0", "the time of a 'then' has to be more than 0"),
    (
      "rim o held 20 then 2 at 0.5",
      "expected 'rim CUTOUT-LETTER (insulated | held TEMPERATURE | air TEMPERATURE film H [then H at SECONDS]...)'",
    ),
  )
  input = alloy_text("cutout o; {statement}", "map\nao")
  with_tool(() => {
    expect run_command("-", input: input) == refused("line 7: {message}")
  })
}

// This is examples/fan.plate with one pulse. The chip really passes 85 C at 6.3 s.
test "a pulse that halving the step doesn't divide is warned of" with scenarios {
  input = """
    cell 0.02
    thickness 0.002
    start 25
    material a aluminum conductivity 205 density 2700 specific-heat 900
    heater H chip of a
    face front air 25 film 60 then 10 at 600
    face back air 25 film 10
    power H 75 at 0
    power H 0 at 10
    method implicit
    step 0.1
    until 1200
    limit junction 85 in H
    map
    aaaaa
    aaaaa
    aaHaa
    aaaaa
    aaaaa
    """
  coarse = """
     implicit steps
    Warning: 0 s to 10 s was a single step, so a peak may be missed. Try a step well under 10 s.

    Limit junction (85 C): never crossed
      Peak of 83.91 C at 10 s
    """
  with_tool(() => {
    expect run_command("- --step {each(60, 30, 15)}", input: input).stdout.contains(coarse)
    expect run_command("-", input: input).stdout
      .contains(" implicit steps\n\nLimit junction (85 C): first crossed at 6.333 s")
  })
}

test "a pulse shorter than the step is warned of, though its limit is never crossed"
    with scenarios {
  input = """
    cell 1 1
    thickness 1
    start 20
    cutout .
    cutout o
    material a alloy conductivity 1 density 1 specific-heat 1
    heater H chip of a
    face back held 20
    power H 384 at 0
    power H 0 at 0.25
    method implicit
    step 0.5
    until 1.25
    limit glue 90
    map
    H
    """
  expected = """
    A plate of 1 row and 1 column, run for 1.25 s in 3 implicit steps
    Warning: 0 s to 0.25 s was a single step, so a peak may be missed. Try a step well under 0.25 s.

    Limit glue (90 C): never crossed
      Peak of 84.00 C at 0.25 s in r1c1 (chip)

    Heat map at 1.25 s: 36.00 to 36.00 C, hottest at r1c1 (chip)
         1
      1 |.|
      from [.] 36.00

    Energy (J)
      added                  96
        by chip              96
      stored                 16
        in alloy              0
        in chip              16
      lost                   80
        at the back face     80
      added - stored - lost   0

    """
  expect_report(input, expected)
}

test "there's no warning for the short last step of a stretch, or for a step that an option replaced"
    with scenarios {
  input = """
    cell 1 1
    thickness 1
    start 20
    cutout .
    cutout o
    material a alloy conductivity 1 density 1 specific-heat 1
    heater H chip of a
    power H 64 at 0
    power H 8 at 0.75
    method implicit
    step 4
    until 2
    limit glue 90
    map
    H
    """
  expected = """
    A plate of 1 row and 1 column, run for 2 s in 5 implicit steps

    Limit glue (90 C): never crossed
      Peak of 78.00 C at 2 s in r1c1 (chip)

    Heat map at 2 s: 78.00 to 78.00 C, hottest at r1c1 (chip)
         1
      1 |.|
      from [.] 78.00

    Energy (J)
      added                  58
        by chip              58
      stored                 58
        in alloy              0
        in chip              58
      lost                    0
      added - stored - lost   0

    """
  expect_report(input, expected, "--step 0.5")
}

test "a switch to the same power makes a stretch, and of equals the earliest is named"
    with scenarios {
  input = """
    cell 1 1
    thickness 1
    start 20
    cutout .
    cutout o
    material a alloy conductivity 1 density 1 specific-heat 1
    heater H chip of a
    power H 32 at 0.25
    power H 32 at 0.75
    power H 8 at 1.25
    method implicit
    step 0.5
    until 2.25
    limit glue 44
    map
    H
    """
  expected = """
    A plate of 1 row and 1 column, run for 2.25 s in 5 implicit steps
    Warning: 0.25 s to 0.75 s was a single step, so a peak may be missed. Try a step well under 0.5 s.

    Limit glue (44 C): first crossed at 1 s in r1c1 (chip)
      Peak of 60.00 C at 2.25 s in r1c1 (chip)
      Overheated after the step that crossed it, at 1.25 s:
        region 1, 1 cell
          r1c1

    Heat map at 2.25 s: 60.00 to 60.00 C, hottest at r1c1 (chip)
         1
      1 |.|
      from [.] 60.00

    Energy (J)
      added                  40
        by chip              40
      stored                 40
        in alloy              0
        in chip              40
      lost                    0
      added - stored - lost   0

    """
  expect_report(input, expected)
}

test "a film's change makes a stretch, and one exactly as long as the step counts" with scenarios {
  input = """
    cell 1 1
    thickness 1
    start 20
    cutout .
    cutout o
    material a alloy conductivity 3 density 1 specific-heat 1
    heater H chip of a
    face front air 20 film 6 then 1.2 at 2 then 6 at 9
    power H 192 at 0
    method explicit
    step 1
    until 3
    map
    H
    """
  expected = """
    A plate of 1 row and 1 column, run for 3 s in 3 implicit steps
    Warning: 2 s to 3 s was a single step, so a peak may be missed. Try a step well under 1 s.

    Heat map at 3 s: 146.00 to 146.00 C, hottest at r1c1 (chip)
         1
      1 |.|
      from [.] 146.00

    Energy (J)
      added                  576
        by chip              576
      stored                 126
        in alloy               0
        in chip              126
      lost                   450
        at the front face    450
      added - stored - lost    0

    """
  expect_report(input, expected, "--method implicit")
}

test "a run that an option makes explicit doesn't warn" with scenarios {
  input = """
    cell 1 1
    thickness 1
    start 20
    cutout .
    cutout o
    material a alloy conductivity 1 density 1 specific-heat 1
    heater H chip of a
    power H 128 at 0
    power H 0 at 0.125
    method implicit
    step 0.125
    until 0.375
    map
    Ha
    """
  expected = """
    A plate of 1 row and 2 columns, run for 0.375 s in 3 explicit steps

    Heat map at 0.375 s: 23.50 to 32.50 C, hottest at r1c1 (chip)
         1
      1 |@.|
      from [.] 23.50  [:] 24.50  [-] 25.50  [=] 26.50  [+] 27.50
           [*] 28.50  [#] 29.50  [%] 30.50  [@] 31.50

    Energy (J)
      added                    16
        by chip                16
      stored                   16
        in alloy              3.5
        in chip              12.5
      lost                      0
      added - stored - lost     0

    """
  expect_report(input, expected, "--method explicit")
}

test "a whole run can be one stretch, whatever switches at its end or later" with scenarios {
  input = """
    cell 1 1
    thickness 1
    start 20
    cutout .
    cutout o
    material a alloy conductivity 1 density 1 specific-heat 1
    heater H chip of a
    power H 16 at 0
    power H 0 at 2
    power H 99 at 7
    method implicit
    step 8
    until 2
    map
    H
    """
  expected = """
    A plate of 1 row and 1 column, run for 2 s in 1 implicit step
    Warning: 0 s to 2 s was a single step, so a peak may be missed. Try a step well under 2 s.

    Heat map at 2 s: 52.00 to 52.00 C, hottest at r1c1 (chip)
         1
      1 |.|
      from [.] 52.00

    Energy (J)
      added                  32
        by chip              32
      stored                 32
        in alloy              0
        in chip              32
      lost                    0
      added - stored - lost   0

    """
  expect_report(input, expected)
}

test "the longest stretch that was one step is named, wherever it comes" with scenarios {
  input = """
    cell 1 1
    thickness 1
    start 20
    cutout .
    cutout o
    material a alloy conductivity 1 density 1 specific-heat 1
    heater H chip of a
    heater J lamp of a
    power H 256 at 0
    power H 0 at 0.0625
    power J 16 at 2.1875
    power J 0 at 3.4375
    power H 256 at 4
    power H 0 at 4.0625
    power J 16 at 6.1875
    power J 0 at 7.4375
    method implicit
    step 1
    until 7.9375
    probe one r1c1
    probe two r1c3
    sample every 2
    map
    H.J
    """
  expected = """
    A plate of 1 row and 3 columns, run for 7.9375 s in 14 implicit steps
    Warning: 3.4375 s to 4 s was a single step, so a peak may be missed. Try a step well under 0.5625 s.

    Probes (C)
      time (s)    one    two
                 r1c1   r1c3
             0  20.00  20.00
             2  36.00  20.00
             4  36.00  40.00
             6  52.00  40.00
        7.9375  52.00  60.00

    Heat map at 7.9375 s: 52.00 to 60.00 C, hottest at r1c3 (lamp)
         1
      1 |. @|
      from [.] 52.00  [:] 52.89  [-] 53.78  [=] 54.67  [+] 55.56
           [*] 56.44  [#] 57.33  [%] 58.22  [@] 59.11

    Energy (J)
      added                  72
        by chip              32
        by lamp              40
      stored                 72
        in alloy              0
        in chip              32
        in lamp              40
      lost                    0
      added - stored - lost   0

    """
  expect_report(input, expected)
}

test "two heaters in the last row take turns at every step" with scenarios {
  input = """
    cell 1 1
    thickness 1
    start 20
    cutout .
    cutout o
    material a alloy conductivity 1 density 1 specific-heat 1
    heater H chip of a
    heater J lamp of a
    power H 128 at 0
    power J 0 at 0
    power H 0 at 0.125
    power J 128 at 0.125
    power H 128 at 0.25
    power J 0 at 0.25
    power H 0 at 0.375
    power J 128 at 0.375
    method explicit
    step 0.125
    until 0.5
    probe one r2c1
    probe two r2c3
    sample every 0.25
    map
    aaa
    HJJ
    """
  expected = """
    A plate of 2 rows and 3 columns, run for 0.5 s in 4 explicit steps

    Probes (C)
      time (s)    one    two
                 r2c1   r2c3
             0  20.00  20.00
          0.25  32.00  28.00
           0.5  41.34  34.66

    Heat map at 0.5 s: 21.84 to 41.34 C, hottest at r2c1 (chip)
         1
      1 |:..|
      2 |@%*|
      from [.] 21.84  [:] 24.01  [-] 26.18  [=] 28.34  [+] 30.51
           [*] 32.68  [#] 34.84  [%] 37.01  [@] 39.18

    Energy (J)
      added                        64
        by chip                    32
        by lamp                    32
      stored                       64
        in alloy               10.125
        in chip              21.34375
        in lamp              32.53125
      lost                          0
      added - stored - lost         0

    """
  expect_report(input, expected)
}

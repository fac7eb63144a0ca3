// These tests run the real main on a simulated machine.
import server/scenarios { CommandResult, run_command }
import ./samples { unit_text }

fn with_tool(scene: fn()) { scenarios.run(main, autostart: false, scene) }

fn refused(message: Str) -> CommandResult {
  CommandResult { exit_code: 1, stderr: "heatplate: {message}\n" }
}

// The chip rises by 4 and then to 7. In the second step, the alloy rises by 1, and in the third it
// loses 0.5 J at its edge.
test "a whole report, worked out by hand" with scenarios {
  input = unit_text(
    """
      edge right held 20; power H 16 at 0; power H 0 at 0.5
      method explicit; step 0.25; until 0.75
      probe core r1c2; probe rim r1c3; sample every 0.25
      limit glue 21.5; limit paint 25 in A
      """,
    ".HA",
  )
  expected = """
    A plate of 1 row and 3 columns, run for 0.75 s in 3 explicit steps

    Limit glue (21.5 C): first crossed at 0.094 s in r1c2 (chip)
      Peak of 27.00 C at 0.5 s in r1c2 (chip)
      Overheated after the step that crossed it, at 0.25 s:
        region 1, 1 cell
          r1c2
      Overheated most widely, at 0.75 s:
        region 1, 2 cells
          r1c2 r1c3

    Limit paint (25 C): never crossed
      Peak of 22.00 C at 0.75 s in r1c3 (alloy)

    Probes (C)
      time (s)   core    rim
                 r1c2   r1c3
             0  20.00  20.00
          0.25  24.00  20.00
           0.5  27.00  21.00
          0.75  25.50  22.00

    Heat map at 0.75 s: 22.00 to 25.50 C, hottest at r1c2 (chip)
         1
      1 | @.|
      from [.] 22.00  [:] 22.39  [-] 22.78  [=] 23.17  [+] 23.56
           [*] 23.94  [#] 24.33  [%] 24.72  [@] 25.11

    Energy (J)
      added                    8
        by chip                8
      stored                 7.5
        in alloy               2
        in brass               0
        in chip              5.5
      lost                   0.5
        at the right edge    0.5
      added - stored - lost    0

    """
  with_tool(() => {
    expect run_command("-", input: input) == CommandResult { stdout: expected }
  })
}

test "a step that's too long is refused, with the cell's name" with scenarios {
  input = unit_text("method explicit; step 0.4; until 1", "... AHA .A.")
  with_tool(() => {
    expect run_command("-", input: input) == refused(
      "an explicit step of 0.4 s is too long for cell r2c2 (chip), which allows 0.3333 s. "
        + "Shorten the step, or use the implicit method."
    )
  })
}

test "a design that's wrong or can't be read is reported" with scenarios {
  with_tool(() => {
    expect run_command("-", input: unit_text("step 0; until 1; method explicit", "A"))
      == refused("line 8: 'step' has to be more than 0")
    expect run_command("x")
      == CommandResult { exit_code: 2, stderr: "heatplate: \"x\": no such file or folder\n" }
  })
}

test "options take the place of the design's method and step" with scenarios {
  input = unit_text("method explicit; step 0.4; until 1", "... AHA .A.")
  with_tool(() => {
    expect run_command("- --method implicit", input: input).stdout.contains("in 3 implicit steps")
    expect run_command("- --step 0.3333", input: input).stdout.contains("in 4 explicit steps")
    expect run_command("- --step 0.3334", input: input).exit_code == 1
    expect run_command("- --step 0", input: input).exit_code == 2
  })
}

test "a late, short pulse is timed finely, and each of its regions is listed" with scenarios {
  pulse = "power H 3e4 at 500000; power H 0 at 500000.01"
  input = unit_text("{pulse}; method implicit; step 1e5; until 1e6; limit glue 45", "H.H ..H")
  expected = """
    Limit glue (45 C): first crossed at 500000.0025 s in r1c1 (chip)
      Peak of 120.00 C at 500000.01 s in r1c1 (chip)
      Overheated after the step that crossed it, at 500000.01 s:
        region 1, 1 cell
          r1c1
        region 2, 2 cells
          r1c3 r2c3

    Heat map
    """
  with_tool(() => {
    expect run_command("-", input: input).stdout.contains(expected)
  })
}

test "a crossing isn't printed as before its heater came on, or after the run ended"
    with scenarios {
  (statements, seconds) = each(
    ("power H 1000 at 0.4; step 100; until 200; limit glue 30", "0.4"),
    ("power H 1 at 0; step 200; until 100.7; limit glue 120.6", "100.7"),
    ("power H 1e8 at 9e8; step 1e9; until 900000000.0000001; limit glue 29", "900000000.00000009"),
  )
  input = unit_text("{statements}; method implicit", "H")
  with_tool(() => {
    expect run_command("-", input: input).stdout.contains("first crossed at {seconds} s in r1c1")
  })
}

// These tests, and those in cases/, run the real main on a simulated machine.
import server/scenarios { CommandResult, run_command, write_file }

// A cell of this alloy holds 1 J/K, and passes 1 W/K to another.
const usual_plate: List<(Text, Text)> = [
  ("cell", "1 1"),
  ("thickness", "1"),
  ("start", "20"),
  ("cutout .", ""),
  ("material a", "alloy conductivity 1 density 1 specific-heat 1"),
]

const usual_run: List<(Text, Text)> = [("method", "explicit"), ("step", "0.125"), ("until", "1")]

// Puts a test's own statements between the usual plate's and the usual run's, so they start on line
// 6. They're separated by "; " or a new line, and one such as "step 2" replaces the usual one.
pub fn design(statements: Str, map: Str) -> Text {
  own = statements.replace("; ", "\n")
  "{lines_not_in(own, usual_plate)}{own}\n{lines_not_in(own, usual_run)}map\n{map}\n"
}

fn lines_not_in(own: Str, usual: [(Text, Text)]) -> Text {
  var text = ""
  for (opening, rest) in usual {
    if not own.lines().any(line => line.starts_with(opening)) { text.add("{opening} {rest}\n") }
  }

  text
}

fn with_tool(scene: fn()) { scenarios.run(main, autostart: false, scene) }

pub fn expect_report(input: Str, report: Str, options: Str = "") {
  with_tool(() => {
    expect run_command("- {options}", input: input) == CommandResult { stdout: report }
  })
}

pub fn expect_in_report(input: Str, part: Str, options: Str = "") {
  with_tool(() => {
    expect run_command("- {options}", input: input).stdout.contains(part)
  })
}

pub fn expect_refusal(input: Str, message: Str) {
  with_tool(() => {
    expect run_command("-", input: input)
      == CommandResult { exit_code: 1, stderr: "heatplate: {message}\n" }
  })
}

// The chip rises by 4 and then to 7. In the second step, the alloy rises by 1, and in the third it
// loses 0.5 J at its edge.
test "a whole report, worked out by hand" with scenarios {
  statements = """
    material b brass conductivity 3 density 2 specific-heat 5; edge right held 20
    heater H chip of a; power H 16 at 0; power H 0 at 0.5
    step 0.25; until 0.75
    probe core r1c2; probe rim r1c3; sample every 0.25
    limit glue 21.5; limit paint 25 in a
    """
  expected = """
    A plate of 1 row and 3 columns, run for 0.75 s in 3 explicit steps

    Limit glue (21.5 C): first crossed at 0.094 s in r1c2 (chip)
      Peak of 27.00 C at 0.5 s in r1c2 (chip)
      Overheated after the step that crossed it, at 0.25 s:
        region 1, 1 cell
          r1c2
      Overheated most widely, at 0.75 s:
        region 1, 2 cells
          r1c2 r1c3

    Limit paint (25 C): never crossed
      Peak of 22.00 C at 0.75 s in r1c3 (alloy)

    Probes (C)
      time (s)   core    rim
                 r1c2   r1c3
             0  20.00  20.00
          0.25  24.00  20.00
           0.5  27.00  21.00
          0.75  25.50  22.00

    Heat map at 0.75 s: 22.00 to 25.50 C, hottest at r1c2 (chip)
         1
      1 | @.|
      from [.] 22.00  [:] 22.39  [-] 22.78  [=] 23.17  [+] 23.56
           [*] 23.94  [#] 24.33  [%] 24.72  [@] 25.11

    Energy (J)
      added                    8
        by chip                8
      stored                 7.5
        in alloy               2
        in brass               0
        in chip              5.5
      lost                   0.5
        at the right edge    0.5
      added - stored - lost    0

    """
  expect_report(design(statements, ".Ha"), expected)
}

test "a design is read from a file, and its edges have a fixed order in the ledger" with scenarios {
  statements = """
    face back air 68 film 2; edge bottom air 20 film 2; edge top held 52
    edge right air 4 film 2; edge left held 36
    start 84; step 0.0625; until 0.125
    """
  expected = """
    A plate of 1 row and 2 columns, run for 0.125 s in 2 explicit steps

    Heat map at 0.125 s: 59.69 to 60.31 C, hottest at r1c2 (alloy)
         1
      1 |.@|
      from [.] 59.69  [:] 59.76  [-] 59.83  [=] 59.90  [+] 59.97
           [*] 60.03  [#] 60.10  [%] 60.17  [@] 60.24

    Energy (J)
      added                        0
      stored                     -48
        in alloy                 -48
      lost                        48
        at the left edge      10.125
        at the right edge      9.125
        at the top edge       12.375
        at the bottom edge   14.1875
        at the back face      2.1875
      added - stored - lost        0

    """
  with_tool(() => {
    write_file("bar.plate", design(statements, "aa"))
    expect run_command("bar.plate") == CommandResult { stdout: expected }
  })
}

test "a design that's wrong or can't be read is reported" with scenarios {
  expect_refusal(design("step 0", "a"), "line 6: 'step' has to be more than 0")
  with_tool(() => {
    name = each("x", "missing.plate")
    expect run_command(name)
      == CommandResult { exit_code: 2, stderr: "heatplate: \"{name}\": no such file or folder\n" }
  })
}

test "options take the place of the design's method and step" with scenarios {
  input = design("heater H chip of a; step 0.4", "...\naHa\n.a.")
  with_tool(() => {
    expect run_command("- --method implicit", input: input).stdout.contains("in 3 implicit steps")
    expect run_command("- --step 0.3333", input: input).stdout.contains("in 4 explicit steps")
    expect run_command("- --step 0.3334", input: input).exit_code == 1
    expect run_command("- --step 0", input: input).exit_code == 2
  })
}

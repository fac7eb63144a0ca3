// Comments, line endings and numbers in a design's file.
import server/scenarios
import ../main { design, expect_refusal, expect_report }

test "a wall that's drawn with # is refused" with scenarios {
  (rows, line) = each(("aa#aa\naa#aa", 12), ("aa\n##\naa", 13))
  expect_refusal(
    design("edge right held 500; limit glue 100", rows),
    "line {line}: '#' is for comments and can't be a letter. "
      + "In the map, write a comment as '# note', with a space between it and a row.",
  )
}

test "the map can have comments, and one solid cell is enough for an edge" with scenarios {
  statements = "edge left insulated; edge right held 500; limit glue 100"
  input = design(statements, "# the top row\n.aa  # bolt #1\n.a.").replace("map", "map #the plate")
  expected = """
    A plate of 2 rows and 3 columns, run for 1 s in 8 explicit steps

    Limit glue (100 C): first crossed at 0.083 s in r1c3 (alloy)
      Peak of 361.10 C at 1 s in r1c3 (alloy)
      Overheated after the step that crossed it, at 0.125 s:
        region 1, 1 cell
          r1c3
      Overheated most widely, at 0.75 s:
        region 1, 2 cells
          r1c2 r1c3

    Heat map at 1 s: 61.06 to 361.10 C, hottest at r1c3 (alloy)
         1
      1 | -@|
      2 | . |
      from [.] 61.06  [:] 94.40  [-] 127.73  [=] 161.07  [+] 194.41
           [*] 227.75  [#] 261.09  [%] 294.42  [@] 327.76

    Energy (J)
      added                  514.0606
        at the right edge    514.0606
      stored                 514.0606
        in alloy             514.0606
      lost                          0
      added - stored - lost         0

    """
  expect_report(input, expected)
}

test "a lone carriage return ends a comment" with scenarios {
  input = design("edge left held 500; # the glue softens\rlimit glue 100", "aa")
  expected = """
    A plate of 1 row and 2 columns, run for 1 s in 8 explicit steps

    Limit glue (100 C): first crossed at 0.083 s in r1c1 (alloy)
      Peak of 366.58 C at 1 s in r1c1 (alloy)
      Overheated after the step that crossed it, at 0.125 s:
        region 1, 1 cell
          r1c1
      Overheated most widely, at 0.625 s:
        region 1, 2 cells
          r1c1 r1c2

    Heat map at 1 s: 185.81 to 366.58 C, hottest at r1c1 (alloy)
         1
      1 |@.|
      from [.] 185.81  [:] 205.90  [-] 225.98  [=] 246.07  [+] 266.15
           [*] 286.24  [#] 306.33  [%] 326.41  [@] 346.50

    Energy (J)
      added                  512.3941
        at the left edge     512.3941
      stored                 512.3941
        in alloy             512.3941
      lost                          0
      added - stored - lost         0

    """
  expect_report(input, expected)
}

// A float can't tell the second of these from 0.
test "a heater that's too weak for the ledger to balance is refused" with scenarios {
  watts = each("1e-200", "1e-400")
  input = design("heater H big of a; power H {watts} at 0", "Ha")
  expect_refusal(input, "line 7: {watts} isn't 0 or a power from 1e-12 to 1e12")
}

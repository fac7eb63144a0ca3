# Heat Across a Plate

This command tells you whether a flat part will overheat, and if so, when and where. You draw the part
as a map of letters, and say how it's heated and cooled and which temperatures it mustn't pass. The
program then steps heat through it, by an explicit or an implicit finite-volume method.

## A first run

This design is in examples/strip.plate. The chip is on for 40 seconds, and the glue mustn't pass 85 C.

    # A 60 x 30 x 2 mm copper strip with a hole. A chip heats one end, and air cools the other.
    cell 0.01
    thickness 0.002
    start 20
    material C copper conductivity 400 density 8960 specific-heat 385
    heater H chip of C
    cutout .
    edge right air 20 film 50
    power H 15 at 0
    power H 0 at 40     # off again
    method explicit
    step 0.2
    until 60
    limit glue 85
    probe tip r2c6
    sample every 20
    map
    CCCCCC
    HC..CC
    CCCCCC

Build the program, and run it on that file:

    stet build
    tmp/main examples/strip.plate

It prints this report:

    A plate of 3 rows and 6 columns, run for 60 s in 300 explicit steps

    Limit glue (85 C): first crossed at 36.162 s in r2c1 (chip)
      Peak of 90.18 C at 40 s in r2c1 (chip)
      Overheated after the step that crossed it, at 36.2 s:
        region 1, 1 cell
          r2c1
      Overheated most widely, at 40.2 s:
        region 1, 3 cells
          r1c1 r2c1 r3c1

    Probes (C)
      time (s)    tip
                 r2c6
             0  20.00
            20  37.90
            40  64.71
            60  73.60

    Heat map at 60 s: 73.60 to 74.10 C, hottest at r2c1 (chip)
         1
      1 |@@#+:.|
      2 |@@  :.|
      3 |@@#+:.|
      from [.] 73.60  [:] 73.65  [-] 73.71  [=] 73.77  [+] 73.82
           [*] 73.88  [#] 73.94  [%] 73.99  [@] 74.05

    Energy (J)
      added                       600
        by chip                   600
      stored                 594.6369
        in copper            557.3095
        in chip              37.32739
      lost                   5.363114
        at the right edge    5.363114
      added - stored - lost  -1.8e-14

To try another method or step without editing the design, add options such as
`--method implicit --step 1`. If the file is `-`, the design is read from standard input.

The exit code is 0 after a run, whether or not a limit was crossed. It's 1 for a design or a step
that's refused, 2 for a wrong command line or a file that can't be read, and 3 if output was lost.

## Reading the results

Each limit says when and where it was first crossed, and how hot its cells got. Here the chip passes
85 C after 36 seconds, in `r2c1`. That's the cell in row 2 and column 1, counting from the top left.

A limit that's crossed lists its overheated regions after the step that crossed it, and again when
the most cells were over, if that's later. If those lists leave out a cell that was ever over, a last
one, `Overheated at any time:`, has all the cells that ever were.

- Every limit is a highest temperature.
- Limits are checked at the centers of cells, so a surface can be hotter. A limit doesn't see a held
  edge, face or rim. With one of those held at 105, a limit of 100 may be "never crossed".
- A limit with `in LETTERS` is for the cells drawn with those letters. A heater counts only if its own
  letter is given, whatever it's made of.
- A crossing's time is rounded to the third digit of its step's length, or to a second if that's
  finer, but never out of that step. Shorten the step for a finer one.

The probes' table follows chosen cells through the run. A heat map draws the whole plate at one time,
and its key gives the temperature at which each symbol starts.

The ledger, under `Energy (J)`, says where the heat came from and where it went. Each held or cooled
statement has its own lines, such as `at the right edge` or `at the back face in H`, unless they would
be zero. The last line shows what rounding has left over.

**A run can say "never crossed" and be wrong** if its step is too coarse, or if it cools a round or
slanting rim. Read "Choosing a step" and "Cooling faces and rims" before you rely on one.

## Writing a design

Statements come in any order, and the map comes last. Units are meters, seconds, watts, kilograms
and degrees Celsius. A letter is any visible ASCII character but `#`.

Heat passes between cells that share a side. Cells that meet only at a corner exchange no heat, so
draw a slanting strut as a staircase whose cells share sides.

`#` starts a comment. In the lines after `map`, it has to begin the line or follow a space or tab,
and also have a space or tab after it. Any other `#` there is refused, unless it's inside a comment.

| Statement | Meaning |
|-|-|
| `cell WIDTH [HEIGHT]` | The size of a cell. Required. |
| `thickness METERS` | The plate's thickness. Required. |
| `start TEMPERATURE` | Every cell's temperature at time 0. Required. |
| `material LETTER NAME conductivity K density D specific-heat C` | A material, in W/(m K), kg/m³ and J/(kg K). |
| `heater LETTER NAME of MATERIAL-LETTER` | A heater that's made of that material. |
| `cutout LETTER` | A hole. It has no temperature, and passes no heat between cells. |
| `edge SIDE insulated` | The default. The sides are `left`, `right`, `top` and `bottom`. |
| `edge SIDE held TEMPERATURE` | That side's outer surface stays at the temperature. |
| `edge SIDE air TEMPERATURE film H [then H at SECONDS]...` | Air cools that side, with a film coefficient in W/(m² K). Each `then` changes it from that time on. |
| `face FACE CONDITION [in LETTERS]` | The `front` or `back` face of the cells drawn with those letters. Without letters, it's for all the rest. |
| `rim CUTOUT-LETTER CONDITION` | Each side that a solid cell shares with a cutout of that letter. |
| `power HEATER-LETTER WATTS at SECONDS` | The heater's total power from then on: 0, or from 1e-12 to 1e12. It's off at first. |
| `method explicit` or `method implicit` | Forward or backward Euler. Required. |
| `step SECONDS`, `until SECONDS` | The longest step, and when the run ends. Required. |
| `limit NAME TEMPERATURE [in LETTERS]` | A highest temperature, for the whole plate or for cells drawn with those letters, as in `in CH`. |
| `probe NAME CELL` | Prints the history of a cell, such as `r2c6`. |
| `sample every SECONDS` | How often probes are read. By default, a tenth of the run. |
| `heatmap at SECONDS` | Draws the plate at that time. With none, it's drawn at the end. |

A CONDITION is `insulated`, which is the default, `held TEMPERATURE` or `air TEMPERATURE film H` with any
`then`s, as for an edge. A held or cooled statement that covers no solid cell is refused, such as an
edge whose side of the map has only cutouts. So is an edge, a face, a face's letter or a rim that's
given twice.

## Choosing a step

The explicit method refuses a step that's too long for any cell, and says which cell and what it
allows. The implicit method takes a step of any length. Either method's error grows with the step.

Heaters' switches and films' changes before the end, even to the same value, divide a run into
*stretches*, and a step is cut short where its stretch ends. So halving the step may leave a short
pulse as one step, and give the same wrong answer. If an implicit run takes a whole stretch in one
step, it says so under the report's first line:

    Warning: 0 s to 10 s was a single step, so a peak may be missed. Try a step well under 10 s.

That names the longest such stretch, and of equals the earliest, so a shorter step may bring a warning
of another. The short last step of a longer stretch doesn't count. The exit code is still 0, and
explicit runs never warn.

Start with a step well under the shortest stretch, and then halve it until the answer settles. **A run
with no warning can still be too coarse.** Give examples/fan.plate 75 W for its first 10 s alone, and
a step of 9.9 says "never crossed" with no warning, where one of 0.1 crosses 85 C at 6.3 s.

On a large plate, each new length of step costs the implicit method as much as tens of steps, and so
does the same length with other films. It remembers those that it used last, and a stretch has two at
most. So a regular cycle runs at full speed after its first round, if it's no longer than this:

| Plate | Lengths remembered | Switches or changes in a round |
|-|-|-|
| Up to 400 x 400 cells | 16 | 8 |
| 500 x 500 | 12 | 6 |
| 600 x 600 | 9 | 4 |
| 700 x 700 | 7 | 3 |
| Larger | At least 4 | 2 |

Those at the same moment count as one. A longer cycle or an irregular timetable can be ten times
slower, or more. It helps to put the switches on multiples of the step, and to use few different films.

## Cooling faces and rims

A thin plate loses most of its heat through its faces. examples/spreader.plate is a 100 x 100 x 2 mm
aluminum plate with a 10 W chip. With air on its edges alone, it passes 580 C in an hour. With these
lines too, it averages 73 C:

    face front air 25 film 10
    face back air 25 film 10

To put a heat sink under the chip, add `face back air 25 film 2000 in H`. To run water through a hole
that's drawn with `o`, add `cutout o` and `rim o air 15 film 3000`. An outline that isn't a rectangle
is cooled by the rim of the cutouts around it, and by `edge` where it meets the map's sides.

**A round or slanting rim counts too much area, however small the cells are,** so it cools too well,
and can give a false "never crossed". The map draws it as a staircase, and every side of that
staircase counts. To correct it, multiply its film, and that of each `then`, by the rim's true length
over the staircase's length:

| Rim | Multiply the film by |
|-|-|
| A circle, drawn as wide and as tall as it really is | pi / 4, or 0.785 |
| A straight line at 45 degrees | 0.707 |
| A straight line that goes X across and Y down | sqrt(X² + Y²) / (X + Y) |

Rims that need different factors need different cutout letters. A held rim has no film to correct.

For example, heat that aluminum plate evenly with 10 W, and cool it only by a 10 mm round hole in its
center. With `rim o air 15 film 3000`, cells of 1 mm and 0.5 mm both peak at 64.7 C. The right line is
`rim o air 15 film 2356`, which gives 76 C.

Radiation isn't modeled.

## A fan that fails, or starts late

examples/fan.plate is an aluminum plate of the same size with a 20 W chip. Its fan fails after ten
minutes, and leaves still air:

    face front air 25 film 60 then 10 at 600
    face back air 25 film 10
    limit junction 85 in H

The chip has settled at 68 C by then, and has about 65 s left:

    Limit junction (85 C): first crossed at 664.95 s in r3c3 (chip)

A fan that starts late is `film 10 then 60 at 120`. That's soon enough for this chip, but 180 isn't.

`then FILM at SECONDS` can follow the film of an edge, a face or a rim any number of times, and a
face's `in LETTERS` comes last. Each time has to be more than 0, and later than the one before it. The
air's temperature stays the same, and the statement's ledger lines total the whole run.

- A change cuts a step short, even if the film is the same. One at or after the end has no effect.
- An explicit step has to suit the films at every time of the run, so a strong fan can have it
  refused, however late or briefly it runs.
- Thousands of changes on a large plate delay an explicit run's start, or its refusal, since the step
  is first checked against each of them.
- Many changes can slow the implicit method, as "Choosing a step" explains.

## What's proved, and what's tested

The proofs start from a design that has been read, and stop at the numbers that the report is written
from. They cover runs that finish. They're about the temperatures that a run works out, and not how
close those are to a real part's, so a coarse step can still give a false "never crossed".

These things are proved. They're numbered like the rules in NOTES.md.

1. A run is refused exactly when it's explicit and its step is longer than some cell allows, at some
   time before the end. The cell that's named is one that allows least.
2. In an explicit step, the heat that a cell passes to a neighbor is the heat that the neighbor gets.
   When the heat at an edge, a face or a rim is counted, it goes to that statement and no other.
3. A cutout never has a temperature, gets a heater's power or passes heat.
4. Each of a limit's cells that was over it, at the start or after a step, is in at least one of its
   lists, and no other cell is. A list has each of its cells once, and each region is one whole piece.
5. Each limit is checked at the start and after every step. The crossing that's reported is from the
   first step that ended over the limit, and names a cell that got there soonest in that step. At none
   of those times is one of the limit's cells hotter than its peak.
6. No step goes past a heater's switch or a film's change. Each step counts a heater's energy by its
   timetable, and an explicit step uses the films that are given for that time.
7. No surface of a cell is under two statements, and only one that's held or cooled exchanges heat
   with the outside.
8. An implicit run has a warning exactly when it took a whole stretch in one step, and it's for the
   longest such stretch.

It's also proved that each held or cooled statement that's accepted covers a solid cell, and that no
face or rim is accepted twice.

These things are only tested, though several of the proofs rest on them:

- The physical formulas are only tested. They give how much heat a cell holds and conducts, a step's
  length in seconds, and the longest step that a cell allows.
- So are the temperatures and the heat that an implicit step works out, and that no temperature
  overflows or stops being a number. One that isn't a number would never count as over a limit.
- So is the sharing of a heater's power among its cells.
- So is the ledger as a whole: that it counts each step once, with the heat that really moved, and that
  it balances. It balances to a billionth in short runs of small plates, over the whole range of sizes
  and powers. Heat from outside can go missing if it warms a cell by under 1e-150 degrees in a step.
- So are a crossing's exact time, how ties are settled, when and where a peak was reached, and which
  lists of regions are shown.
- So are the rest of reading a design, the probes, the heat maps and all that's printed.

The tests compare temperatures with textbook solutions, and the results for random plates with those
of an independent model. The scripts in test/ run large plates, and time long timetables and regular
cycles. To check everything, run `stet prove` and then `stet test --scripts`.

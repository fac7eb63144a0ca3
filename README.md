# Heat Across a Plate

Steps heat through a flat part that's drawn as a map of letters, by an explicit or an implicit
finite-volume method. It prints when and where each temperature limit is first crossed, the
overheated regions, probe histories, text heat maps, and a ledger of energy added, stored and lost.

    stet build
    tmp/main examples/bracket.plate
    tmp/main examples/bracket.plate --method implicit --step 1

`-` as the file reads standard input. The exit code is 0 after a run, whether or not a limit was
crossed, 1 for a design or a step that's refused, 2 for a wrong command line or a file that can't be
read, and 3 if output was lost.

## A design

    cell 0.01
    thickness 0.002
    start 20
    material C copper conductivity 400 density 8960 specific-heat 385
    heater H chip of C
    cutout .
    edge right air 20 film 50
    power H 15 at 0
    power H 0 at 40     # off again
    method explicit
    step 0.2
    until 60
    limit glue 70
    probe tip r2c6
    map
    CCCCCC
    HC..CC
    CCCCCC

Statements come in any order, and the map comes last. Units are meters, seconds, watts, kilograms
and degrees Celsius. `r2c6` is the cell in row 2 and column 6, counting from 1 at the top left. A
letter is any visible ASCII character but `#`.

`#` starts a comment. In the lines after `map`, it has to begin the line or follow a space or tab,
and also have a space or tab after it. Any other `#` there is refused, unless it's inside a comment.

| Statement | Meaning |
|-|-|
| `cell WIDTH [HEIGHT]` | The size of a cell. Required. |
| `thickness METERS` | The plate's thickness. Required. |
| `start TEMPERATURE` | Every cell's temperature at time 0. Required. |
| `material LETTER NAME conductivity K density D specific-heat C` | A material, in W/(m K), kg/m³ and J/(kg K). |
| `heater LETTER NAME of MATERIAL-LETTER` | A heater that's made of that material. |
| `cutout LETTER` | A hole. It has no temperature, and passes no heat between cells. |
| `edge SIDE insulated` | The default. The sides are `left`, `right`, `top` and `bottom`. |
| `edge SIDE held TEMPERATURE` | That side's outer surface stays at the temperature. |
| `edge SIDE air TEMPERATURE film H [then H at SECONDS]...` | Air cools that side, with a film coefficient in W/(m² K). Each `then` changes it from that time on. |
| `face FACE CONDITION [in LETTERS]` | The `front` or `back` face of the cells drawn with those letters. Without letters, it's for all the rest. |
| `rim CUTOUT-LETTER CONDITION` | Each side that a solid cell shares with a cutout of that letter. |
| `power HEATER-LETTER WATTS at SECONDS` | The heater's total power from then on: 0, or from 1e-12 to 1e12. It's off at first. |
| `method explicit` or `method implicit` | Forward or backward Euler. Required. |
| `step SECONDS`, `until SECONDS` | The longest step, and when the run ends. Required. |
| `limit NAME TEMPERATURE [in LETTERS]` | A highest temperature, for the whole plate or for cells drawn with those letters, as in `in CH`. |
| `probe NAME CELL` | Prints that cell's history. |
| `sample every SECONDS` | How often probes are read. By default, a tenth of the run. |
| `heatmap at SECONDS` | Draws the plate at that time. With none, it's drawn at the end. |

A CONDITION is `insulated`, which is the default, `held TEMPERATURE` or `air TEMPERATURE film H` with any
`then`s, as for an edge. A held or cooled statement that covers no solid cell is refused, such as an
edge whose side of the map has only cutouts. So is an edge, a face, a face's letter or a rim that's
given twice.

## Choosing a step

The implicit method takes a step of any length, but either method's error grows with the step.

Heaters' switches and films' changes before the end, even to the same value, divide a run into
*stretches*, and a step is cut short where its stretch ends. So halving the step may leave a short
pulse as one step, and give the same wrong answer. If an implicit run takes a whole stretch in one
step, it says so under the report's first line:

    Warning: 0 s to 10 s was a single step, so a peak may be missed. Try a step well under 10 s.

That names the longest such stretch, and of equals the earliest, so a shorter step may bring a warning
of another. The short last step of a longer stretch doesn't count. The exit code is still 0, and
explicit runs never warn.

Start with a step well under the shortest stretch, and then halve it until the answer settles. **A run
with no warning can still be too coarse.** Give examples/fan.plate 75 W for its first 10 s alone, and
a step of 9.9 says "never crossed" with no warning, where one of 0.1 crosses 85 C at 6.3 s.

On a large plate, each new length of step costs the implicit method as much as tens of steps, and so
does the same length with other films. It remembers those that it used last, and a stretch has two at
most. So a regular cycle runs at full speed after its first round, if it's no longer than this:

| Plate | Lengths remembered | Switches or changes in a round |
|-|-|-|
| Up to 400 x 400 cells | 16 | 8 |
| 500 x 500 | 12 | 6 |
| 600 x 600 | 9 | 4 |
| 700 x 700 | 7 | 3 |
| Larger | At least 4 | 2 |

Those at the same moment count as one. A longer cycle or an irregular timetable can be ten times
slower, or more. It helps to put the switches on multiples of the step, and to use few different films.

## Cooling faces and rims

A thin plate loses most of its heat through its faces. examples/spreader.plate is a 100 x 100 x 2 mm
aluminum plate with a 10 W chip. With air on its edges alone, it passes 580 C in an hour. With these
lines too, it averages 73 C:

    face front air 25 film 10
    face back air 25 film 10

To put a heat sink under the chip, add `face back air 25 film 2000 in H`. To run water through a hole
that's drawn with `o`, add `cutout o` and `rim o air 15 film 3000`. An outline that isn't a rectangle
is cooled by the rim of the cutouts around it, and by `edge` where it meets the map's sides.

**A round or slanting rim counts too much area, however small the cells are,** so it cools too well,
and can give a false "never crossed". The map draws it as a staircase, and every side of that
staircase counts. To correct it, multiply its film, and that of each `then`, by the rim's true length
over the staircase's length:

| Rim | Multiply the film by |
|-|-|
| A circle, drawn as wide and as tall as it really is | pi / 4, or 0.785 |
| A straight line at 45 degrees | 0.707 |
| A straight line that goes X across and Y down | sqrt(X² + Y²) / (X + Y) |

Rims that need different factors need different cutout letters. A held rim has no film to correct.

For example, heat that aluminum plate evenly with 10 W, and cool it only by a 10 mm round hole in its
center. With `rim o air 15 film 3000`, cells of 1 mm and 0.5 mm both peak at 64.7 C. The right line is
`rim o air 15 film 2356`, which gives 76 C.

Radiation isn't modeled.

## A fan that fails, or starts late

examples/fan.plate is an aluminum plate of the same size with a 20 W chip. Its fan fails after ten
minutes, and leaves still air:

    face front air 25 film 60 then 10 at 600
    face back air 25 film 10
    limit junction 85 in H

The chip has settled at 68 C by then, and has about 65 s left:

    Limit junction (85 C): first crossed at 664.95 s in r3c3 (chip)

A fan that starts late is `film 10 then 60 at 120`. That's soon enough for this chip, but 180 isn't.

`then FILM at SECONDS` can follow the film of an edge, a face or a rim any number of times, and a
face's `in LETTERS` comes last. Each time has to be more than 0, and later than the one before it. The
air's temperature stays the same, and the statement's ledger lines total the whole run.

- A change cuts a step short, even if the film is the same. One at or after the end has no effect.
- An explicit step has to suit the films at every time of the run, so a strong fan can have it
  refused, however late or briefly it runs.
- Many changes can slow the implicit method, as "Choosing a step" explains.

## Reading the results

A limit that's crossed lists its overheated regions after the step that crossed it, and again when
the most cells were over, if that's later. If those lists leave out a cell that was ever over, a last
one, `Overheated at any time:`, has all the cells that ever were.

- Every limit is a highest temperature.
- Limits are checked at the centers of cells, so a surface can be hotter. With an edge held
  at 105, a limit of 100 may be "never crossed".
- `in LETTERS` means the cells drawn with those letters. A heater counts only if its own letter is
  given, whatever it's made of.
- A crossing's time is rounded to the third digit of its step's length, or to a second if that's
  finer, but never out of that step. Shorten the step for a finer one.
- Each held or cooled statement has its own lines in the ledger, such as `at the back face in H` or
  `at the rim of o`. A line of zero is left out.

## What's proved, and what's tested

The proofs are about calls that return. Those of the rules below start from a design that has been
read, and stop at the values that the report is written from. They're numbered as in NOTES.md.

They're about the temperatures that a run works out, and not how close those are to a real part's. A
step that's too coarse can still give a false "never crossed".

Below, a *link* carries heat between two cells, and a *contact* between a cell's surface and the
outside. Several rules rest on these, which are only tested:

- The formulas for conductances and heat capacities, and turning a step's length into seconds.
- The temperatures and the heat that an implicit step works out. That includes its using each link and
  contact once, with that step's films.

1. **Steps that are too long.**
   - Proved: a run is refused exactly when it's explicit and its step is longer than some solid cell
     allows, with the films at some time before the end. The cell named is one that allows least. No run
     takes a longer step than it was given, or an explicit one that's too long for the films that it
     uses.
   - Only tested: the formula for the longest step that a cell allows.
2. **Heat and the ledger.**
   - Proved: each pair of solid neighbors has exactly one link, whose conductance is positive, and no
     other cells are linked. Each solid cell has one heat capacity, and one contact for each of its held
     or cooled surfaces. Every explicit step crosses each link and contact once, takes from one
     cell the same watts that it gives to the other, and warms each cell by its total, except
     that a rise under 1e-150 degrees counts as none.
   - Only tested: that the ledger balances.
   - Proved: each contact belongs to the statement that covers its surface. Counting a step's energy
     adds each contact's heat once, to that statement's added or lost total and to no other.
   - Only tested: that each step is counted once, with the heat that its cells really exchanged, and
     that those totals start at zero and are the ones printed.
3. **Cutouts.**
   - Proved: no cutout has a heat capacity, a link or a contact. After any number of
     steps of either method, none has a temperature or any of a heater's power.
4. **Overheated cells.**
   - Proved: the regions list each overheated cell exactly once and no other cell. Two such cells
     that share a side are in the same region, each region is in one piece, and none is empty. The
     cells recorded as overheated are just those of the limit that were over it at the time given.
   - Only tested: that "most widely" is the first time that the most cells were over.
   - Proved: each of a limit's cells that was over it at time 0, or after any step, is in at least one
     of the lists that are chosen for its report.
   - Only tested: that the "at any time" list is left out when the others have every cell, and that
     it repeats their cells when it's there.
   - Proved: none of those lists has any other cell.
5. **Crossings.**
   - Proved: each limit is checked at time 0 and after every step, up to the end of the run. A
     crossing is recorded exactly when one of its cells was over at one of those times, and is from
     the first such step. Its cell ends that step over the limit, and no other such cell got there
     sooner. Its moment is inside the step, before and after it's rounded for printing. No cell of
     the limit is hotter than the peak at any of those times.
     How far through the step a cell meets the limit is right within rounding, taking it to warm
     steadily, if it warms by at least a billionth of a degree.
   - Only tested: turning that into a time, how ties are settled, and that the peak was reached
     when and where it says. It's also only tested that solid cells' temperatures stay finite, and one
     that isn't a number would never count as over.
6. **Heaters and films.**
   - Proved: no step goes past a heater's switch. Each step adds to a heater's running total the
     timetable's power times the step's length.
   - Only tested: that the total starts at zero and is the one in the ledger, and that the heater's
     cells get that power, in equal shares.
   - Proved: no step goes past a film's change. In each step, each contact's conductance is worked out
     from the film that its statement gives for every moment of that step. An explicit step uses those
     conductances. Nothing else about the plate changes.
7. **One condition for each surface.**
   - Proved: at most one statement covers each side and face of a solid cell, and none covers a side
     between two solid cells. A surface has exactly one contact if its statement is held or cooled, at
     that statement's temperature, and otherwise has none.
8. **The warning.**
   - Proved: a stretch is chosen for the warning exactly when the run is implicit and took a whole
     stretch in one step. The one that's chosen was such a step, none was longer, and none of the same
     length was earlier.
   - Only tested: the line that's printed for it.

Two things are proved of reading a design: each held or cooled edge, face or rim that's accepted
covers a solid cell, and no two statements are accepted for the same face, face's letter or rim.
Refusing a second statement for an edge is only tested.

Also only tested: the rest of reading designs, such as finding a limit's cells and leaving out no
statement or `then`. So are probes, heat maps and all that's printed. Temperatures are compared with
textbook solutions, and scripts time long timetables and regular cycles on large plates.

Random plates, with faces, rims, fans, limits and two heaters, are compared with an independent
model on their refusals, warnings, crossings, peaks, regions, printed lists, probes, heat maps'
temperatures and each line of the ledger.

The ledger's entries are counted separately, and its last line shows what rounding has left over.
That's tested to be under a billionth of the total, in short runs of small plates over the whole
range of sizes and powers that's accepted. Heat from an edge, a face or a rim can go missing if it's
too faint to warm a cell by 1e-150 degrees in a step (NOTES.md).

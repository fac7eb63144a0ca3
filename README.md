# Heat Across a Plate

Steps heat through a flat part that's drawn as a map of letters, by an explicit or an implicit
finite-volume method. It prints when and where each temperature limit is first crossed, the
overheated regions, probe histories, text heat maps, and a ledger of energy added, stored and lost.

    stet build
    tmp/main examples/bracket.plate
    tmp/main examples/bracket.plate --method implicit --step 1

`-` as the file reads standard input. The exit code is 0 after a run, whether or not a limit was
crossed, 1 for a design or a step that's refused, 2 for a wrong command line or a file that can't be
read, and 3 if output was lost.

## A design

    cell 0.01
    thickness 0.002
    start 20
    material C copper conductivity 400 density 8960 specific-heat 385
    heater H chip of C
    cutout .
    edge right air 20 film 50
    power H 15 at 0
    power H 0 at 40     # off again
    method explicit
    step 0.2
    until 60
    limit glue 70
    probe tip r2c6
    map
    CCCCCC
    HC..CC
    CCCCCC

Statements come in any order, and the map comes last. `#` starts a comment. Units are meters,
seconds, watts, kilograms and degrees Celsius. `r2c6` is the cell in row 2 and column 6, counting
from 1 at the top left. A letter is any visible ASCII character but `#`.

| Statement | Meaning |
|-|-|
| `cell WIDTH [HEIGHT]` | The size of a cell. Required. |
| `thickness METERS` | The plate's thickness. Required. |
| `start TEMPERATURE` | Every cell's temperature at time 0. Required. |
| `material LETTER NAME conductivity K density D specific-heat C` | A material, in W/(m K), kg/m³ and J/(kg K). |
| `heater LETTER NAME of MATERIAL-LETTER` | A heater that's made of that material. |
| `cutout LETTER` | A hole. Its rim is insulated. |
| `edge SIDE insulated` | The default. The sides are `left`, `right`, `top` and `bottom`. |
| `edge SIDE held TEMPERATURE` | That side's outer surface stays at the temperature. |
| `edge SIDE air TEMPERATURE film H` | Air cools that side, with a film coefficient in W/(m² K). |
| `power HEATER-LETTER WATTS at SECONDS` | The heater's total power from then on. It's off at first. |
| `method explicit` or `method implicit` | Forward or backward Euler. Required. |
| `step SECONDS`, `until SECONDS` | The longest step, and when the run ends. Required. |
| `limit NAME TEMPERATURE [in LETTERS]` | A highest temperature, for the whole plate or for cells drawn with those letters, as in `in CH`. |
| `probe NAME CELL` | Prints that cell's history. |
| `sample every SECONDS` | How often probes are read. By default, a tenth of the run. |
| `heatmap at SECONDS` | Draws the plate at that time. With none, it's drawn at the end. |

The implicit method takes a step of any length, but either method's error grows with the step.
Halve the step to see whether an answer has settled.

## What's proved, and what's tested

Proved, for every call that returns:
- A run of a valid design is refused exactly when it's explicit and its step is over some solid
  cell's bound, and the cell picked out has the smallest bound. The bound's formula is only tested.
- When an explicit step passes heat across a face, one cell loses what its neighbor gains, within
  rounding, and no other cell changes. That a whole step or run conserves energy is only tested, as
  is the implicit solver.
- In the network that both methods step, no cutout has a heat capacity, a link to a neighbor or a
  contact with an edge, and every solid cell has a capacity.
- The regions list each overheated cell exactly once and no other cell, and two such cells that
  share a face are in the same region. That separate regions aren't merged is only tested, on every
  pattern of 3 by 4 cells.
- When a limit is checked against a step that ends with one of its cells over, a crossing is
  recorded, and no later one replaces it. That every step is checked, and which cell and moment come
  first within the step, are only tested.
- The end that's chosen for a step is never more than one step away, or past a heater's switch or the
  end of the run.

Also only tested: reading designs, the heaters' energy, and all that's printed. Temperatures are
compared with textbook solutions, and with an independent model on random plates.

The ledger's entries are counted separately, and its last line shows what rounding has left over.
That's tested to be under a billionth of the total, over the whole range of sizes that's accepted.

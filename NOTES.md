# Notes

## Open questions
- Should an edge that's almost at the starting temperature be refused, as a very weak heater is? With
  `start 0` and `edge left held 1e-200`, its rises count as none, so the ledger has 2e-200 J added
  and nothing stored. It takes a start and an edge that are both extremely near 0 C.

## Rules that must always hold
1. An explicit step that is too long for any cell is refused, and that cell is named.
2. Heat that leaves one cell enters its neighbor, within rounding, so the ledger balances: what was
   added is what was stored plus what was lost.
3. Cutouts never carry heat.
4. Each overheated region lists every cell in it exactly once.
5. No crossing of a limit is missed, and the one reported is the first.
6. A heater gives the energy that its timetable says, however the steps fall.
7. Every cell that was ever over a limit is in at least one of that limit's lists.
8. No list has a cell twice, or a cell that was never over that limit.

## Other rules
- A cell allows an explicit step of up to its heat capacity over the sum of its faces' conductances,
  edges included. The refusal names the cell that allows least, and rounds its bound down.
- A step is cut short at a heater's switch and at the end. Probes, heat maps and crossings are
  interpolated within a step, so asking for them never changes the run.
- A cell is over a limit when it's more than a millionth of a degree above it. One that starts over
  it crosses at time 0.
- An exact tie between cells goes to the first in reading order. Between mirror-image cells, rounding
  may decide.
- A region is made of a limit's own cells that share faces. Regions are listed for the end of the
  step that crossed the limit, and for the first time that the most cells were over it.
- A last list, "Overheated at any time", has the limit's cells that were over it at time 0 or at the
  end of any step. Those that share a face are in one region, even if they were over at different
  times. It's printed only if it has a cell that none of the limit's other lists has.
- A held or cooled edge is refused if its side of the map has no solid cell. Of several, the first in
  the file is named. One solid cell is enough, and `insulated` is always accepted.
- A line ends at a line feed, a carriage return, or a carriage return and line feed together. Each
  counts as one line for line numbers.
- Blank lines in the map are skipped, so the rows on either side of one touch.
- A heater's cells share its power equally. A power can't be negative, or for a heater that isn't on
  the map. A switch after the end has no effect, but a heat map after the end is refused.
- Heat that comes in at an edge counts as added, and heat that goes out as lost. Stored energy is
  counted from the starting temperature, so it can be negative.
- A rise of less than 1e-150 degrees from the starting temperature counts as none, so a plate that
  has cooled comes exactly to rest.
- Each heat map has its own scale, from its coolest cell to its hottest. Cutouts are blank.
- Times are whole nanoseconds, up to 1e9 s. Sizes and properties are from 1e-12 to 1e12, a power is
  0 or in that same range, and temperatures are at most 1e12. Anything else is refused, with its line
  number.

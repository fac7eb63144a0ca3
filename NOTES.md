# Notes

## Open questions
None.

## Rules that must always hold
1. An explicit step that is too long for any cell is refused, and that cell is named.
2. Heat that leaves one cell enters its neighbor, within rounding, so the ledger balances: what was
   added is what was stored plus what was lost.
3. Cutouts never carry heat.
4. Each overheated region lists every cell in it exactly once.
5. No crossing of a limit is missed, and the one reported is the first.
6. A heater gives the energy that its timetable says, however the steps fall.
7. Every cell that was ever over a limit is in at least one of that limit's lists.
8. No list has a cell twice, or a cell that was never over that limit.
9. Every surface of a solid cell exchanges heat under just one condition, once, and an insulated one
   exchanges none.
10. Heat through faces and rims is on its own statement's lines, and the ledger still balances.
11. Each film acts for exactly the time that it's given, however the steps fall.
12. An implicit run warns exactly when it takes a whole stretch in one step.

## Other rules
- A cell allows an explicit step of up to its heat capacity over the sum of its conductances: to its
  neighbors, and at its edges, faces and rims. The refusal names the cell that allows least, and rounds
  its bound down.
- Where films change, an explicit step has to suit each set of films that act together before the end,
  even a set that lasts less than a step. It's checked before the run starts, and the refusal is for
  the least that any cell allows at any time.
- A step is cut short at a heater's switch, at a film's change and at the end. Probes, heat maps and
  crossings are interpolated within a step, so asking for them never changes the run.
- A cell is over a limit when it's more than a millionth of a degree above it. One that starts over
  it crosses at time 0.
- An exact tie between cells goes to the first in reading order. Between mirror-image cells, rounding
  may decide.
- A region is made of a limit's own cells that share sides. Regions are listed for the end of the
  step that crossed the limit, and for the first time that the most cells were over it.
- A last list, "Overheated at any time", has the limit's cells that were over it at time 0 or at the
  end of any step. Those that share a side are in one region, even if they were over at different
  times. It's printed only if it has a cell that none of the limit's other lists has.
- A held or cooled edge is refused if its side of the map has no solid cell. Of several, the first in
  the file is named. One solid cell is enough, and `insulated` is always accepted.
- Heat at a face passes through half the plate's thickness in the cell's own material, then any film,
  over the cell's width times its height. Each side on a rim behaves as an edge would there.
- A face statement with letters takes its cells from the one without, whatever their order. A letter
  that's repeated in it counts once. One that's declared but isn't on the map is accepted.
- Two unlettered statements for a face, a letter in two statements for a face, or two rims for a letter
  are refused at the later line, even if they agree or are `insulated`.
- A held or cooled face or rim is refused if it covers no cell. That includes an unlettered face whose
  cells are all taken by lettered ones. One cell is enough, and `insulated` needs none.
- A line ends at a line feed, a carriage return, or a carriage return and line feed together. Each
  counts as one line for line numbers.
- Blank lines in the map are skipped, so the rows on either side of one touch.
- A heater's cells share its power equally. A power can't be negative, or for a heater that isn't on
  the map. A switch after the end has no effect, but a heat map after the end is refused.
- Heat that comes in at an edge, a face or a rim counts as added, and heat that goes out as lost, for
  each surface of each cell in each step. The edges' lines come first, then those of faces and rims in
  the file's order, and a line of zero is left out.
- Stored energy is counted from the starting temperature, so it can be negative.
- A rise of less than 1e-150 degrees from the starting temperature counts as none, so a plate that
  has cooled comes exactly to rest. Surroundings as faint as `held 1e-200` are accepted all the same.
- Each heat map has its own scale, from its coolest cell to its hottest. Cutouts are blank.
- Times are whole nanoseconds, up to 1e9 s. Sizes and properties are from 1e-12 to 1e12, a power is
  0 or in that same range, and temperatures are at most 1e12. Anything else is refused, with its line
  number.

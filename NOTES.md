# Notes

## Open questions
None.

## Rules that must always hold
1. An explicit step that is too long for any cell is refused, and that cell is named.
2. Heat that leaves one cell enters its neighbor, within rounding, and heat through an edge, a face or
   a rim is on that statement's own lines. So the ledger balances: what was added is what was stored
   plus what was lost.
3. Cutouts never carry heat.
4. Every cell that was ever over a limit is in at least one of that limit's lists, and no other cell
   is. Each overheated region lists every cell in it exactly once, and no list has a cell twice.
5. No crossing of a limit is missed, and the one reported is the first.
6. However the steps fall, a heater gives the energy that its timetable says, and each film acts for
   exactly the time that it's given.
7. Every surface of a solid cell exchanges heat under just one condition, once, and an insulated one
   exchanges none.
8. An implicit run warns exactly when it takes a whole stretch in one step.

## Other rules
- A cell allows an explicit step of up to its heat capacity over the sum of its conductances: to its
  neighbors, and at its edges, faces and rims. Only films that act together are added up. A refusal
  names the cell that allows least at any time, and rounds its bound down.
- Heat at a face passes through half the plate's thickness in the cell's own material, then any film,
  over the cell's width times its height. Each side on a rim behaves as an edge would there.
- A heater's cells share its power equally.
- A rise of less than 1e-150 degrees from the starting temperature counts as none, so a plate that
  has cooled comes exactly to rest.
- Probes, heat maps and crossings are interpolated within a step, so asking for them never changes
  the run.
- A cell is over a limit when it's more than a millionth of a degree above it. One that starts over
  it crosses at time 0.
- An exact tie between cells goes to the first in reading order. Between mirror-image cells, rounding
  may decide.
- A region is made of a limit's own cells that share sides. In "Overheated at any time", they may have
  been over at different times. "Most widely" is the first time that the most cells were over.
- Each heat map has its own scale, from its coolest cell to its hottest. Cutouts are blank.
- Heat that comes in at an edge, a face or a rim counts as added, and heat that goes out as lost, for
  each surface of each cell in each step. The left, right, top and bottom edges' lines come first, and
  then those of faces and rims in the file's order.
- Stored energy is counted from the starting temperature, so it can be negative.
- A line ends at a line feed, a carriage return, or both together, and each counts as one line.
- Blank lines in the map are skipped, so the rows on either side of one touch.
- Times are whole nanoseconds, up to 1e9 s. Sizes and properties are from 1e-12 to 1e12, and
  temperatures are from -273.15 to 1e12. Anything else is refused, with its line number.
- A power for a heater that isn't on the map is refused, and so is a heat map after the end. A switch
  after the end has no effect.
- In a face's letters, one that's repeated counts once, and one that's declared needn't be on the map.
  A face without letters covers no cell if those with letters take them all.
- An edge, a face, a face's letter or a rim that's given twice is refused at the later line, even if
  the two agree or are `insulated`.
- Of several mistakes in edges, faces and rims, the first edge's in the file is reported. A face or a
  rim that covers no cell is reported only if nothing else is wrong with any of them.

# Notes

## Open questions
- Should a limit apply to an edge's surface? Today it's checked at the centers of cells, so a plate
  with an edge held at 105 can have a limit of 100 "never crossed".
- Should `limit ... in A` cover a heater that's made of A? Today it doesn't, unless the heater's
  letter is given too, and the heater is usually the hottest part of that material.
- Should a crossing's time be finer in a long step? Today one at 0.35 s in a step of 100 s is printed
  as 0 s, the same as for a plate that starts over its limit.
- Should the plate's two flat faces lose heat to the air? The spec names only edges, so the faces
  are insulated. A real, thin plate in open air runs cooler than this program says.
- Is the rim of a cutout an edge? The spec says that cutouts never carry heat, so a rim is insulated,
  even where the cutout opens to the outside. The edges are the four sides of the map.
- Can a limit be a lowest temperature? The spec speaks of overheating, so every limit is a highest.

## Rules that must always hold
1. An explicit step that is too long for any cell is refused, and that cell is named.
2. Heat that leaves one cell enters its neighbor, within rounding, so the ledger balances: what was
   added is what was stored plus what was lost.
3. Cutouts never carry heat.
4. Each overheated region lists every cell in it exactly once.
5. No crossing of a limit is missed, and the one reported is the first.
6. A heater gives the energy that its timetable says, however the steps fall.
7. Every cell that was ever over a limit is in at least one of that limit's lists.
8. No list has a cell twice, or a cell that was never over that limit.

## Other rules
- A cell allows an explicit step of up to its heat capacity over the sum of its faces' conductances,
  edges included. The refusal names the cell that allows least, and rounds its bound down.
- A step is cut short at a heater's switch and at the end. Probes, heat maps and crossings are
  interpolated within a step, so asking for them never changes the run.
- A cell is over a limit when it's more than a millionth of a degree above it. One that starts over
  it crosses at time 0.
- A crossing's time is rounded to the third digit of its step's length, or to a second if that's
  finer, but never out of that step.
- An exact tie between cells goes to the first in reading order. Between mirror-image cells, rounding
  may decide.
- A region is made of a limit's own cells that share faces. Regions are listed for the end of the
  step that crossed the limit, and for the first time that the most cells were over it.
- A last list, "Overheated at any time", has the limit's cells that were over it at time 0 or at the
  end of any step. Those that share a face are in one region, even if they were over at different
  times. It's printed only if it has a cell that none of the limit's other lists has.
- A held or cooled edge is refused if its side of the map has no solid cell. Of several, the first in
  the file is named. One solid cell is enough, and `insulated` is always accepted.
- A line ends at a line feed, a carriage return, or a carriage return and line feed together. Each
  counts as one line for line numbers.
- Blank lines in the map are skipped, so the rows on either side of one touch.
- A heater's cells share its power equally. A power can't be negative, or for a heater that isn't on
  the map. A switch after the end has no effect, but a heat map after the end is refused.
- Heat that comes in at an edge counts as added, and heat that goes out as lost. Stored energy is
  counted from the starting temperature, so it can be negative.
- A rise of less than 1e-150 degrees from the starting temperature counts as none, so a plate that
  has cooled comes exactly to rest.
- Each heat map has its own scale, from its coolest cell to its hottest. Cutouts are blank.
- Times are whole nanoseconds, up to 1e9 s. Sizes and properties are from 1e-12 to 1e12, a power is
  0 or in that same range, and temperatures are at most 1e12. Anything else is refused, with its line
  number.

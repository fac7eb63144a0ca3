# Notes

## Open questions
- Should the plate's two flat faces lose heat to the air? The spec names only edges, so the faces
  are insulated. A real, thin plate in open air runs cooler than this program says.
- Is the rim of a cutout an edge? The spec says that cutouts never carry heat, so a rim is insulated,
  even where the cutout opens to the outside. The edges are the four sides of the map.
- Can a limit be a lowest temperature? The spec speaks of overheating, so every limit is a highest.

## Rules that must always hold
1. An explicit step that is too long for any cell is refused, and that cell is named.
2. Heat that leaves one cell enters its neighbor, within rounding, so the ledger balances: what was
   added is what was stored plus what was lost.
3. Cutouts never carry heat.
4. Each overheated region lists every cell in it exactly once.
5. No crossing of a limit is missed, and the one reported is the first.
6. A heater gives the energy that its timetable says, however the steps fall.

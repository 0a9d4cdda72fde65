# Notes

## Rules that must always hold
They all hold however the culverts lie: uphill, crossing, drowned or in a ring.

1. Water from every cell finds a way off the map, even across a flat lake bed, and never climbs once the
   pits are filled.
2. A catchment is exactly the land that drains to its point: no cell is left out or counted twice, and its
   boundary and its area agree. A culvert's area is exactly the land whose water passes through it: its direct
   area, plus the areas of the culverts that have it as their next.
3. A catchment that may continue beyond the data is always marked as possibly incomplete. One that's called
   complete takes in no land from beyond the data, whatever a wider survey shows, with the same culverts and
   any radius, and whether or not heights are equal.
4. A point beside a creek snaps to that creek, however large a river is nearby, and the user is told where
   it moved. Where a creek runs through a culvert, the line of the pipe is part of it.
5. The streams join up: each one runs into another or off the map.
6. A grid or a question that makes no sense is refused with a reason, and never gets a made-up answer.
7. A pit is reported exactly when the point, or a culvert's inlet, is under water, and the area at its spill
   includes all of that cell's.
8. A culvert's end that's given on surveyed ground never climbs on its way to where it moves.

## Other rules
These are the ones that neither SPEC.md nor README.md gives.

- Among equally steep ways down, water goes east, south, west or north, then diagonally in the same turn, and
  last through a pipe. A pipe's slope in a pit is taken over the straight line between its ends.
- A cell on the border drains off the map only if it has no lower neighbor once the pits are filled, and the other
  end of its pipe counts as a neighbor.
- If a culvert's ends are side by side, water that steps from one to the other has passed through it.
- On a flat, crossing a pit or a gap counts as no distance, so ground near one may drain through it.
- A pit that could spill at two places of the same height spills at just one: the nearer to lower
  ground, or else the first, counting row by row.
- If a divide's lowest pass is a dead-level crest, the slopes on both sides of all of it may take overflow.
- Two slopes from one cell that differ only by 32-bit rounding can count as a tie for the mark, even on a
  grid with no two heights equal. Rule 3 needs that.
- Where water that's in doubt drops through a pipe, any steeper way down from that end is marked too, since a
  lake that drowned both ends would send the water there.
- If a wider survey could move either end of a culvert, even a dry one, both ends may take overflow. So may each
  cell that the end could take instead: those within the radius and nearest to it that would beat its own, or all of
  those if it's given on missing data. The ways out of the pipe's basin are marked as if it were blocked.
- A point may be snapped from a cell with no data, but not from outside the grid.
- A refusal gives the first fault, in this order:
  - For a terrain, it's the grid, the radius, and then each culvert's ends in turn. An end that's outside the grid
    or a repeat never puts an earlier one at fault.
  - For a snap, it's the point, the area and then the radius.
  - For the streams, it's the area and then the least length.
- A distance, an area or a length that misses `radius`, `min_area` or `min_length` by one part in 10^12 or less
  meets it, so that three cells of 0.1 are within 0.3. The distance that's reported is never more than the
  radius, but a stream's length isn't raised to `min_length`.

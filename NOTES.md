# Notes

## Open questions
None.

## Rules that must always hold
1. Water from every cell finds a way off the map, even across a flat lake bed, and never climbs once the
   pits are filled.
2. A catchment is exactly the land that drains to its point: no cell is left out or counted twice,
   and its boundary and its area agree.
3. A catchment that may continue beyond the data is always marked as possibly incomplete. One that's called
   complete takes in no land from beyond the data, whatever a wider survey shows, with the same culverts and
   any radius, and whether or not heights are equal.
4. A point beside a creek snaps to that creek, however large a river is nearby, and I'm told where
   it moved. Where a creek runs through a culvert, the line of the pipe is part of it.
5. The streams join up: each one runs into another or off the map.
6. A grid or a question that makes no sense is refused with a reason, and never gets a made-up answer.
7. I'm told of a pit exactly when my point, or a culvert's inlet, is under water, and the area at its spill
   includes all of that cell's.
8. A culvert's area is exactly the land whose water passes through it: its direct area, plus the areas of the
   culverts that have it as their next.
9. An end that I give on surveyed ground never climbs on its way to where it moves.

They all hold however the culverts lie: uphill, crossing, drowned or in a ring.

## Other rules
- Water leaves a cell for the one of its eight neighbors that's steepest downhill. Ties go east, south,
  west, north, and then diagonally in the same turn.
- A culvert's two ends are neighbors too. An end that fills higher than the other always drains through the
  pipe, even from the border of the map.
- Where the ends fill to the same height, the pipe is one more step, as long as the straight line between
  them. That gives its distance on a flat and its slope in a pit. It's the last of equally steep ways down.
- If a culvert's ends are side by side, water that steps from one to the other has passed through it.
- Where water that's in doubt drops through a pipe, any steeper way down from that end is marked too, since a
  lake that drowned both ends would send the water there.
- If a wider survey could move either end of a culvert, even a dry one, both ends may take overflow. So may each
  cell that the end could take instead: those within the radius and nearest to it that would beat its own, or all of
  those if it's given on missing data. The ways out of the pipe's basin are marked as if it were blocked.
- A request is checked in this order: the grid, the radius, and then each culvert's ends in turn. Culverts are
  numbered from 0. An end that's outside the grid or a repeat never puts an earlier one at fault.
- A cell on the border of the map drains off it only if it has no lower neighbor, once the pits are filled.
- On a flat, crossing a pit or a gap counts as no distance, so ground near one may drain through it.
- A pit that could spill at two places of the same height spills at just one: the nearer to lower
  ground, or else the first, counting row by row.
- If a divide's lowest pass is a dead-level crest, the slopes on both sides of all of it are marked.
- Two slopes from one cell that differ only by 32-bit rounding can count as a tie for the mark, even on a
  grid with no two heights equal. Rule 3 needs that.
- A point may be snapped from a cell with no data, but not from outside the grid. Of stream cells that
  are equally near and drain the same area, it takes the first, counting row by row.
- A least length leaves out a shorter stream unless one that stays flows into it, even if it's just the cell
  where they leave the map. The streams that stay keep their cells, length, area, coverage and order.
- A question about streams is checked in this order: the area, and then the least length.
- A distance, an area or a length that misses `radius`, `min_area` or `min_length` by one part in 10^12 or less
  meets it, so that three cells of 0.1 are within 0.3. The distance that's reported is never more than the
  radius, but a stream's length isn't raised to `min_length`.

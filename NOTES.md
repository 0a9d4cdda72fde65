# Notes

## Open questions
- **How far does "may continue beyond the data" go?** It's taken widely. A catchment is marked if it
  reaches the edge or a gap, and also if land that does could overflow into it. From the data alone,
  a valley that leaves the map can't be told from half of a lake basin, so some marks are false alarms.
- **Are cells square?** The spec gives one cell size, so they are, and a grid in degrees has to be
  projected first.

## Rules that must always hold
1. Water from every cell finds a way off the map, even across a flat lake bed, and never climbs.
2. A catchment is exactly the land that drains to its point: no cell is left out or counted twice,
   and its boundary and its area agree.
3. A catchment that may continue beyond the data is always marked as possibly incomplete.
4. A point beside a creek snaps to that creek, however large a river is nearby, and I'm told where
   it moved.
5. The streams join up: each one runs into another or off the map.
6. A grid or a question that makes no sense is refused with a reason, and never gets a made-up answer.

## Other rules
- Water leaves a cell for the one of its eight neighbors that's steepest downhill. Ties go east, south,
  west, north, and then diagonally in the same turn.
- A cell on the border of the map drains off it only if it has no lower neighbor.
- A pit that could spill at two places of the same height spills at just one: the nearer to lower
  ground, or else the first, counting row by row.
- If a divide's lowest pass is a dead-level crest, the slopes on both sides of all of it are marked.
- The mark is about more land draining to a point. It doesn't warn that unsurveyed ground could hold
  back a lake that rises to the point itself.
- A point may be snapped from a cell with no data, but not from outside the grid. Of stream cells that
  are equally near and drain the same area, it takes the first, counting row by row.
- A distance or an area that misses `radius` or `min_area` by one part in 10^12 or less meets it, so that
  three cells of 0.1 are within 0.3. The distance that's reported is never more than the radius.

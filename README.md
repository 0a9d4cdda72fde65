# drainage

A library for a Rust mapping tool. Give it a grid of elevations, and it fills the pits, works out where
water flows, and answers two questions: where are the streams, and how much land drains to this point? Give
it your culverts too, and it carries the water under your roads.

## Using it
Build the crate:

    stet release drainage.stet --lib rust -o dist/rust

Add `stet_drainage = { path = "dist/rust" }` to your dependencies, and call it:

```rust
use stet_drainage::{Cell, Coverage, Terrain};

fn main() -> Result<(), Box<dyn std::error::Error>> {
    // A valley of 5 by 4 cells, each 10 m wide, row by row. -9999 would mean no data.
    let elevations = [
        9.0, 8.0, 7.0, 8.0, 9.0,
        8.0, 7.0, 6.0, 7.0, 8.0,
        7.0, 6.0, 5.0, 6.0, 7.0,
        6.0, 5.0, 4.0, 5.0, 6.0,
    ];
    let terrain = Terrain::new(5, 4, 10.0, &elevations, Some(-9999.0))?;

    let stream_area = 400.0; // A stream begins where 400 m² drains to a cell.
    println!("streams: {}", terrain.streams(stream_area)?.len());

    // Look for a stream within 25 m of the culvert.
    let culvert = Cell { column: 1, row: 2 };
    let (snap, catchment) = terrain.catchment_near(&culvert, stream_area, 25.0)?;
    println!("moved {} m to {:?}", snap.distance, snap.to);
    match catchment.coverage {
        Coverage::Complete => println!("{} m² drains here", catchment.area),
        Coverage::PossiblyIncomplete(why) => println!("{} m² on this map: {why:?}", catchment.area),
    }
    if let Some(pit) = &catchment.pit {
        println!("it's {} m under water, in a pit that takes {} m²", pit.depth, pit.area);
    }
    println!("{:?}", catchment.boundary.pieces[0].outline);
    Ok(())
}
```

| Call | What it gives |
|-|-|
| `Terrain::new` | The handle, which threads can share. Elevations are `f32`, and NaN is always missing data. |
| `Terrain::with_culverts` | The same, with a list of culverts and the radius that their ends may move within. |
| `culverts()` | Each culvert, in your order: where its ends moved, and the water that it takes. |
| `streams(min_area)` | Each stretch between junctions: its cells, length, area and coverage, and the stretch it flows into. |
| `streams_at_least(min_area, min_length)` | The same, without the shorter ones, unless a long one drains through them. |
| `catchment_near(point, min_area, radius)` | Where the point moved, and that cell's boundary, area and coverage, and any pit that it's in. |
| `catchment_at(cell)` | The same for exactly that cell, with no snapping. |
| `flow_path(cell)` | The cells that water passes on its way off the map. |
| `filled_elevations()` | The grid with its pits filled. |

Positions are columns and rows from the top left, and a boundary's corners lie on the grid lines. Lengths
are in the cell size's unit. Bad input comes back as a `GridError`, a `CulvertError` or a `QueryError`.
Cells are square, so project a grid in degrees first.

A boundary is a list of `pieces`, each with its `outline` and `holes`. A piece is cells that are joined by sides
or corners, and without culverts there's just one. The first holds your point, and the rest follow by their
first cells, row by row. Where cells meet at just a corner, the outline touches itself. If you write a strict
polygon format, split the outline there.

hosts/rust is a small caller. It makes up a `valley` or a `plateau`, and draws its streams and every piece of
one catchment. Streams that may drain more land than the map shows are purple. A road crosses the valley, and
the caller lists its culverts and draws them in orange.

    cargo run --manifest-path hosts/rust/Cargo.toml -- valley 100 140 dist/map.bmp
    cargo test --manifest-path hosts/rust/Cargo.toml

## Short streams
A stream's `length` is the sum of the straight lines from the middle of each of its cells to the middle of the
next. That includes the step to its junction and any step through a culvert, and a stream of one cell has a length
of 0. To keep scraps of stream off a map, give a least length:

```rust
let streams = terrain.streams_at_least(stream_area, 50.0)?;
```

- **What's left out.** Each stream that's shorter, unless a long one drains through it. One of just that length
  stays, and if they're all shorter, the list is empty. A least length that isn't zero or more is refused.
- **Some short streams stay.** Between two junctions that are close together, or below the last one, a river is a
  short stream too. Leaving that out would break the river, so it stays, and the streams still join up.
- **Nothing is joined or cut afresh.** The streams keep their cells, area, coverage and order, and `flows_into`
  counts in the list that you're given. So a creek is still two streams where a scrap used to join it, and each is
  measured by itself. If the stretches at its head are all short, they go, however long they are together.
- **It's only for drawing.** Snaps, catchments and culverts don't change, so a point may snap to a stream that you
  left out.

The small caller uses 50 m, which is five of its cells. That clears the stubs of a cell or two, where raising
`min_area` would shorten every creek and leave new stubs. Of the valley's 240 streams, 66 are shorter. It leaves out
29 of those, and the other 37 carry the water of longer ones.

## Culverts
A survey shows a road bank as a dam. To let water through it, give each culvert's two ends, in either order:

```rust
let pipes = [Culvert { a: Cell { column: 2, row: 0 }, b: Cell { column: 2, row: 3 } }];
let terrain = Terrain::with_culverts(5, 4, 10.0, &elevations, None, &pipes, 10.0)?;
for culvert in terrain.culverts()? {
    println!("the ends moved to {:?} and {:?}", culvert.ends.a.to, culvert.ends.b.to);
    match culvert.intake {
        Some(water) => println!("{} m² enters at {:?}", water.area, water.inlet),
        None => println!("it's dry"),
    }
}
```

- **The ends move.** Each goes to the lowest ground that it can reach without climbing, by steps to any of a
  cell's eight neighbors. Level steps are fine. Every step lands on a surveyed cell that's within the radius, and
  strictly nearer to that end than to every other that you gave. Ties go to the nearest, and then to the first,
  row by row. An end that's given on missing data takes the lowest of all such cells, whatever lies between. A
  radius of 0 moves nothing.
- **Give each end at the foot of the bank.** One that's given on top of the bank, or on missing data, can still
  land on the wrong side of the road. The creek then misses the pipe, and nothing warns you, so look at where
  such an end moved.
- **Keep the radius small.** Too wide a radius moves an end along the bank, away from its creek, to whatever is
  lowest. Use about the error of your positions, and look at the `distance` that each end moved. A wide
  one costs little time, since no cell is searched for more than one end. With 1,000 culverts on a million cells,
  any radius takes about a second in all, even an infinite one.
- **Near unsurveyed ground.** If an end is given on missing data, or its steps could lead onto a gap or beyond the
  edge, a wider survey might move it. Its culvert is then marked `may_take_overflow`, unless it's dry. So is all
  the land that could gain by that, such as where the pond would spill without the pipe. Some of those marks are
  false alarms. A culvert adds none if all the ground within the radius of both its ends is surveyed.
- **Refusals.** The whole request is refused if the radius isn't zero or more, or if an end is outside the grid,
  repeats an earlier end or has no surveyed cell to take. The error has the first culvert at fault, counting
  from 0. A `TerrainWithCulvertsFailure` holds that `CulvertError`, or else a `GridError`.
- **Water.** A pipe joins just its two ends, works both ways and never runs full. Water on the cells between
  crosses over it. Pits fill with the ends counted as neighbors, and an end that fills higher than the other
  sends all its water through the pipe. Ends that fill to the same height are neighbors in that flat or pit, a
  straight line apart, so a drowned culvert may be dry. Paths and streams step from end to end, and snaps,
  areas, pits and marks all follow the water.
- **The list.** A culvert is dry, and has no `intake`, if neither end drains straight to the other. Otherwise
  you get the `inlet` where water enters, and the `area` and `coverage` of that cell's catchment. `direct_area`
  is the part that passes through no other culvert first, and `next` is the position in the list of the next
  culvert that the water passes through, if any. If the inlet is under water, `pit` is the same as for that
  cell's catchment. The pit may take far more than the pipe does, so look at it before you size one.

## What it decides
- **Flats.** Water crosses dead-level ground by the shortest way to an outlet, so streams there are
  straight and often parallel. Distances are rounded, so over thousands of cells water may take a way that's
  a small part of a cell longer than the shortest.
- **Pits.** In a filled pit, such as the one behind a road, water runs down the real ground to the bottom,
  and climbs from there to where the pit spills. Water that meets that way out joins it. So a point in a pit
  can drain far less than the pit does, if the bottom is level or the pit spills over a distant saddle.
- **A point under water.** Its catchment is still just the land that drains through it, and being in a pit
  doesn't change its coverage. But `catchment.pit` then gives the point's `depth`, the cell where the pit
  spills (`spill`), and the `area` and `coverage` of that cell's catchment. Look at those before you size a
  culvert. A cell is under water if its filled elevation is above its ground, by however little, and the spill
  is the first cell on its flow path that has an elevation and isn't. On dry ground and in a gap, `pit` is
  `None`. After a snap, it's about the cell that the point moved to.
- **Where streams begin.** Wherever `min_area` drains through a cell. A river that enters from beyond
  the map starts with no area, so it only shows once it has gathered that much.
- **Snapping.** A point goes to the nearest stream cell, and to the smaller stream in a tie. Use the
  `min_area` that you drew the streams with, since a creek that drains less isn't a stream. If there's none
  within the radius, the call fails. A snap sees all of `streams(min_area)`, however short. The grid can't tell how
  large a river is where it enters the map, so a point on it may move to a creek. Use a wider survey, or ask
  at the exact cell with `catchment_at`.
- **Snapping over a pipe.** A snap also sees each culvert whose inlet is a stream cell within the radius. If the
  straight line between the middles of its ends, after they've moved, passes strictly nearer to the point than every
  stream cell, the point moves to the inlet. Among culverts, it takes the nearest line, then the smaller area, and
  then the first inlet, row by row. The `distance` is still to the cell that the point moved to.
- **Gaps.** Missing data that reaches the edge, such as the sea, is off the map. A gap that land encloses
  is filled like a pit, so a river keeps its catchment across it. Its cells count toward `area`, and
  `gap_area` says how much of that they are.
- **Possibly incomplete.** A catchment is marked if it `reaches_edge` or `reaches_gap`. It's also marked
  `may_take_overflow` if a flat or a hollow that runs beyond the data could spill into it, or if a wider survey
  could move a culvert and bring it water. That's taken widely: a valley that leaves the map can't be told from
  half of a lake basin, so some marks are false alarms.
- **Equal heights.** A lake held back beyond the data can settle a tie another way. So where water that's in
  doubt meets a flat, a pit with equal heights or two equally steep ways down, all that it could take is
  marked `may_take_overflow`. In whole meters, that marks 18% of the catchments that would otherwise be
  complete in the demo's valley, without its road, and 5 to 40% on other made-up hills. On land so gentle that
  it rounds to wide terraces, it marks up to 60%, so use unrounded heights if you have them.
- **Complete** means that no land beyond the data can drain to the point. It doesn't say that the point
  couldn't lie under such a lake, which can also shift surveyed land between catchments where heights are
  equal. On crops of whole-meter hills, up to about one complete catchment in 1,000 grew that way. A lake that
  drowns a culvert can shift surveyed land too, since the upper end then needn't drain through the pipe.

On one core, a grid of 2,000 by 2,000 takes a second or two, and 5,000 by 5,000 takes 10 to 20 seconds and
about 30 bytes a cell. Pure noise of that size takes about 40 seconds. A catchment that covers the whole of
the larger grid takes about a second. A thousand culverts with a radius of two cells add up to a tenth to the
time, or up to a quarter with an infinite one. Their list takes under half a second, and 4 more bytes a cell while
it's made. The larger grid's streams take about half a second, or 4 to 10 seconds if every cell is a stream, with
or without a least length. A snap searches its whole radius, and does that twice if there are culverts and the
point isn't on a stream, so one with an infinite radius takes about a tenth of a second there.

## What's proved, and what's tested
Proved, for every grid, and however its culverts lie:
- **The grid.** `Terrain::new` refuses it exactly if it's empty, too large or the wrong length, or has a bad
  cell size or an infinite elevation, and `with_culverts` refuses those too. Each cell has the elevation that
  you gave it. Missing data is a gap if land encloses it, and otherwise is off the map.
- **Water.** Filling the pits always finishes, and each pit is filled exactly to where it spills. Water from every
  cell leaves the map, and never climbs on the filled ground. `flow_path` always finishes, and only refuses a cell
  that's not on the map. Which way down water takes is only tested, and all the rules below take that way as given.
- **Catchments.** The area is that of just the cells whose `flow_path` passes the outlet, each counted
  once, and `gap_area` is that of the gaps among them. The boundary's rings are closed, and pass once
  along each side between one of those cells and any other, and nowhere else. Which piece a ring belongs
  to, which is its `outline`, the order of the pieces, and that a ring lists only its turns, are only tested.
- **Streams.** `streams` covers every cell that drains at least `min_area`, and no other. Each stream follows the
  flow, and has the area that drains to it. It ends on the first cell of the one that it flows into, or else at
  the border. That streams are cut just at junctions, and share no other cell, is only tested.
- **A least length.** `streams_at_least` only leaves streams out. The rest keep their order, cells, length, area
  and coverage, and still join up. None whose `length` is enough is left out, and a shorter one is only given if
  another in the list flows into it. The call is refused exactly if the area or the length isn't zero or more.
  Measuring a stream's `length` is only tested.
- **Snapping.** `catchment_near` moves a point to the nearest stream cell on the map, and in a tie to the
  one that drains least, unless a pipe whose inlet is a stream cell within the radius passes strictly nearer.
  Then it moves to the inlet of the nearest such pipe, with the ties above. Either way, the cell is within the
  radius, the distance is the one reported, and the catchment is that cell's. If the point is in the grid, and the
  area and radius are zero or more, the call is refused only if no stream is within the radius. The formula for
  the distance to a pipe's line is only tested.
- **The mark.** A catchment or a stream is never called complete if water comes to it from a cell that
  touches the edge or a gap, and `reaches_edge` and `reaches_gap` are set exactly if that's so. A stream has
  the same mark as the catchment of its last cell above the junction. `may_take_overflow` is only tested,
  and so is the promise that no wider survey adds its land to a complete catchment.
- **Pits.** A pit is reported exactly if the point is under water, with that point's depth. Its spill is the
  first dry, surveyed cell that the point's water comes to, and its area and coverage are those of that cell's
  catchment, which includes all of the point's.
- **Culverts.** An end that's given on surveyed ground can get to where it moved by steps that never climb. The
  list has your culverts in your order, each with two ends that no other shares. One is dry exactly if neither end
  drains straight to the other. Otherwise its inlet is the end that does, with the area, coverage and pit of that
  cell's catchment. Its direct area is that of just the cells whose water enters it before any other culvert, and
  its `next` is the first that the water enters after it. Its area is its direct area plus the areas of those that
  have it as their `next`. Which cell an end takes and how far that is, which culverts are refused, and that the
  higher end always drains through the pipe, are only tested.

Areas and distances there are floats, so they're right up to rounding. NOTES.md says how much of it
`min_area`, `min_length` and `radius` allow for.

Tested, on drawn and generated land, with and without culverts:
- Water takes the steepest way down a slope, even in a filled pit, and a shortest way across a dead flat.
  A road across a valley changes no flow further up it.
- Surveying more land, with walls and chasms in it, adds none of that land to a complete catchment, whatever
  heights are equal and wherever the culverts' ends then move. If no end can move, the catchment also keeps the
  same cells, unless heights are equal and a lake rises to it, or a lake drowns a culvert.
- If no end can move, the overflow mark agrees with a slow, plain search. (In a far longer run, it marked a few
  more cells on about one grid in 4,000, in pits with equal heights.)
- Filled heights, areas, boundaries, streams, snaps, pits, the moves of culverts' ends and their list agree
  with plain versions, such as following a drop from each cell.
- A culvert that isn't dry may take overflow whenever a wider survey moves one of its ends, and one with surveyed
  ground all round its ends adds no such marks. A point that a stream is drawn through snaps to such a stream.
- A million cells are ready within 10 seconds with an infinite radius, for several layouts of up to 50,000 culverts.
- Lengths agree with measuring each step, and rounding doesn't build up over 200,000 steps. The short streams
  that stay are just those on a long one's flow path.
- Streams and snaps are the same at decimal cell sizes from 0.000001 to 999.
- A refusal gives the right reason, and the calls work from Rust, on several threads and on 4 million
  cells. No proof covers the crate's Rust side, or the demo.

Only filling the pits and `flow_path` are proved to finish. The other proofs are about calls that return. Indexes
and arithmetic are checked at run time where they aren't proved. A slip there would end the call with an
error, and not your program.

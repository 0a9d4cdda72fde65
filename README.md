# drainage

A *culvert* is a pipe that carries water under a road. Before anyone sizes one, they need to know how much land
drains to it. This library works that out for a mapping tool written in Rust. You give it a *survey*, which is a grid
of square cells with an elevation for each, and the two ends of each culvert. It tells you the area and the outline
of the land that drains to each one, and whether that land may go on beyond the survey. It can also find the streams,
and the land that drains to any point. Reading files, map coordinates and drawing are left to your tool.

The library is written in Stet, a language whose compiler proves claims about the code.
[The last section](#whats-proved-and-whats-tested) says which rules are proved, and which are only tested.

## Terms
- A *cell* is named by its column and row, counting from 0 at the top left. Its *neighbors* are the eight around it.
- A cell is *surveyed* if it has an elevation. Missing data that land encloses is a *gap*. Missing data that reaches
  the edge of the grid, such as the sea, is *off the map*.
- A *pit* is a hollow with no way down out of it, such as the pond behind a road. The library *fills* each pit to the
  height where it overflows, and a cell is *under water* if that raises it, by however little.
- A *flat* is dead-level ground.
- A cell's *flow path* is the cells that its water passes on its way off the map.
- A cell's *catchment* is all the land whose flow paths pass through it, and its *boundary* is the line round that land.
- A catchment's *coverage* is *complete* if no land beyond the survey can drain to it. Otherwise the catchment is
  *marked* as possibly incomplete. A *wider survey* is one that has the same elevations, and more land as well.
- A culvert's *inlet* is the end where water enters it. A culvert that takes no water is *dry*.
- A *stream cell* is one whose catchment has at least an area that you choose, `min_area`. A *stream* is a stretch
  of those cells, from a source or a junction to the next junction or the border of the map.
- To *snap* a point is to move it onto a stream nearby.
- A *radius* is how far a point, or the end of a culvert, may move.

Lengths are in the same unit as the size of a cell, and areas are in the square of that unit.

## Finding the land that drains to a culvert
You need `stet` and `cargo`. From the top of this project, build the library as a Rust crate and run the example:

    stet release drainage.stet --lib rust -o dist/rust
    cargo run --manifest-path hosts/rust/Cargo.toml --example culvert

This is the whole program. To use it in your own project, add `stet_drainage` to your dependencies, with dist/rust
as its `path`.

```rust
use stet_drainage::{Cell, Coverage, Culvert, Terrain};

fn main() -> Result<(), Box<dyn std::error::Error>> {
    // A hollow on a hill, in 7 by 7 cells that are each 10 m wide. A road runs along row 4.
    let elevations = [
        0., 0., 0., 0., 0., 0., 0., // row 0
        0., 9., 9., 9., 9., 9., 0., // row 1
        0., 9., 6., 5., 6., 9., 0., // row 2
        0., 9., 5., 4., 5., 6., 0., // row 3
        0., 9., 9., 9., 9., 9., 0., // row 4
        0., 9., 9., 3., 9., 9., 0., // row 5
        0., 0., 0., 0., 0., 0., 0., // row 6
    ];
    let no_data = Some(-9999.0);

    // The culvert has an end on each side of the road. Each may move 10 m to lower ground.
    let culverts = [Culvert {
        a: Cell { column: 2, row: 3 },
        b: Cell { column: 3, row: 5 },
    }];
    let terrain = Terrain::with_culverts(7, 7, 10.0, &elevations, no_data, &culverts, 10.0)?;

    for report in terrain.culverts()? {
        for end in [report.ends.a, report.ends.b] {
            println!("An end moved {} m, to {:?}.", end.distance, end.to);
        }
        let Some(intake) = report.intake else {
            println!("The culvert is dry.");
            continue;
        };

        println!("{} m² drains to {:?}.", intake.area, intake.inlet);
        match intake.coverage {
            Coverage::Complete => println!("No land beyond the survey drains there."),
            Coverage::PossiblyIncomplete(why) => println!("More land may drain there: {why:?}"),
        }
        if let Some(pit) = intake.pit {
            println!("It's under water, in a pit that takes {} m².", pit.area);
        }

        for piece in terrain.catchment_at(&intake.inlet)?.boundary.pieces {
            let corners: Vec<_> = piece.outline.iter().map(|at| (at.x, at.y)).collect();
            println!("The land's outline is {corners:?}.");
        }
    }
    Ok(())
}
```

It prints:

```text
An end moved 10 m, to Cell { column: 3, row: 3 }.
An end moved 10 m, to Cell { column: 3, row: 6 }.
600 m² drains to Cell { column: 3, row: 3 }.
No land beyond the survey drains there.
The land's outline is [(2, 2), (5, 2), (5, 4), (2, 4), (2, 2)].
```

The first end moved to the bottom of the hollow, and the six cells of the hollow drain to it. The outline's corners
lie on the lines between the cells, so (2, 2) is the top left corner of the cell at column 2, row 2.

## The calls
A `Terrain` is a survey whose drainage has been worked out. It never changes, so threads can share it. Elevations are
`f32` and go row by row. One is missing if it's NaN, or equal to the value that you give for no data.

| Call | What it gives |
|-|-|
| `Terrain::with_culverts` | A terrain, from a survey, a list of culverts and the radius for their ends. |
| `Terrain::new` | A terrain with no culverts. |
| `culverts()` | A report on each culvert, in your order: where its ends moved, and the water that it takes. |
| `catchment_at(cell)` | That cell's catchment: its boundary, area and coverage, and any pit that the cell is in. |
| `catchment_near(point, min_area, radius)` | Where the point snapped to, and the catchment of that cell. |
| `streams(min_area)` | Each stream: its cells, length, area and coverage, and the stream that it flows into. |
| `streams_at_least(min_area, min_length)` | The same, without the shorter ones, unless a long one drains through them. |
| `flow_path(cell)` | That cell's flow path. |
| `filled_elevations()` | The grid with its pits filled. |

Bad input comes back as a `GridError`, a `CulvertError` or a `QueryError`.

hosts/rust also has a demo. It makes up a `valley` or a `plateau`, snaps the column and row that you give it, and
draws that catchment and the streams. Streams that are marked are purple. A road crosses the valley, and the demo
lists its culverts and draws them in orange. These commands run the demo, and the tests that are written in Rust:

    cargo run --manifest-path hosts/rust/Cargo.toml -- valley 100 140 dist/map.bmp
    cargo test --manifest-path hosts/rust/Cargo.toml

## How water flows
- **Slopes.** Water leaves a cell for the neighbor that's steepest downhill.
- **Flats.** Water crosses a flat by the shortest way to an outlet, so streams there are straight and often parallel.
- **Pits.** In a filled pit, water runs down the real ground to the bottom, and climbs from there to where the pit
  overflows. Water that meets that way out joins it.
- **Gaps.** A gap is filled like a pit, so a river keeps its catchment across it. Its cells count toward a
  catchment's `area`, and `gap_area` says how much of that they are.

## Catchments
- **The boundary** is a list of `pieces`, each with its `outline` and `holes`. A piece is cells that are joined by
  sides or corners. The first piece holds your point, and the rest follow by their first cells, row by row.
- **The mark** gives its reasons. A catchment `reaches_edge` if it touches the edge of the map, and `reaches_gap` if
  it holds or touches a gap. It `may_take_overflow` if a flat or a hollow that runs beyond the data could spill into it,
  or if a wider survey could move a culvert and bring it water.
- **Equal heights add marks.** Water is *in doubt* if some of it may come from beyond the data. A lake that's held
  back out there can settle a tie another way. So where such water meets a flat, a pit with equal heights or two
  equally steep ways down, all that it could take is marked `may_take_overflow`.
- **A point under water** may drain far less than its pit does, if the bottom is level or the pit overflows at a
  distant saddle. Its catchment is still just the land that drains through it, and being in a pit doesn't change its
  coverage. But `pit` then gives the point's `depth`, the pit's `spill`, and the `area` and `coverage` of the spill's
  catchment. The *spill* is the first cell on the point's flow path that has an elevation and isn't under water. On
  dry ground and in a gap, `pit` is `None`.

## Streams and snaps
- **A stream's `length`** is the sum of the straight lines from the middle of each of its cells to the middle of the
  next. That includes the step to its junction, and a stream of one cell has a length of 0.
- **A least length** keeps scraps of stream off a map. `streams_at_least` leaves out each stream that's shorter than
  `min_length`, unless a long one drains through it. One of just that length stays, and if they're all shorter, the
  list is empty. A least length that isn't zero or more is refused.
- **Some short streams stay.** Between two junctions that are close together, or below the last one, a river is a
  short stream too, and may be just the cell where it leaves the map. It stays, so that the streams still join up.
- **Nothing is joined or cut afresh.** The streams that stay keep their cells, length, area, coverage and order, and
  `flows_into` counts in the list that you're given. So a creek is still two streams where a scrap used to join it.
- **A snap** moves a point to the nearest stream cell. In a tie it takes the one that drains less, and then the
  first, row by row. If there's none within the radius, the call fails. The catchment and its `pit` are those of the
  cell that the point moved to. Use the `min_area` that you drew the streams with, since a creek that drains less isn't
  a stream. A least length is only for drawing, so a point may snap to a stream that you left out.

The demo's least length is 50 m, which is five of its cells. That clears the stubs of a cell or two, where raising
`min_area` would shorten every creek and leave new stubs. Of the valley's 240 streams, 66 are shorter. It leaves out
29 of those, and the other 37 carry the water of longer ones.

## Culverts
A survey shows a road bank as a dam, so water only gets through it by the culverts that you give. Give each one's two
ends in either order, at the foot of the bank. For the radius, use about the error of your positions.

- **The ends move.** Each goes to the lowest ground that it can reach by steps to a neighbor, without climbing.
  Level steps are fine. Every step lands on a surveyed cell that's within the radius, and strictly nearer to that end
  than to every other that you gave. Ties go to the nearest, and then to the first, row by row. An end that's given on
  missing data takes the lowest of all such cells, whatever lies between. A radius of 0 moves nothing.
- **A bad culvert is refused,** and the whole request with it. That happens if the radius isn't zero or more, or if an
  end is outside the grid, repeats an earlier end or has no surveyed cell to take. The error has the first culvert at
  fault, counting from 0. A `TerrainWithCulvertsFailure` holds that `CulvertError`, or else a `GridError`.
- **A pipe joins just its two ends.** It works both ways and never runs full, and water on the cells between crosses
  over it. Pits fill with the ends counted as neighbors, and an end that fills higher than the other sends all its water
  through the pipe. Ends that fill to the same height are neighbors in that flat or pit, a straight line apart. So a
  culvert that's *drowned*, with both ends under water, may be dry.
- **Everything follows the water.** Flow paths and streams step from end to end, and a stream's length includes that
  straight line. Areas, pits and marks follow too. Only a culvert can split a catchment into several pieces.
- **The report** has no `intake` if the culvert is dry, which means that neither end drains straight to the other.
  Otherwise the intake has the `inlet`, and the `area`, `coverage` and `pit` of that cell's catchment. A pit may take
  far more than the pipe does, so look at it before you size one. `direct_area` is the part of the area that passes
  through no other culvert first. `next` is the position in the list of the next culvert that the water passes
  through, if there is one.
- **A wider survey might move an end,** if it's given on missing data, or if its steps could lead onto a gap or beyond
  the edge. Its culvert is then marked `may_take_overflow`, unless it's dry. So is all the land that could gain by
  that, such as where the pond would spill without the pipe. A culvert adds no such marks if all the ground within the
  radius of both its ends is surveyed.
- **A snap sees a pipe** if its inlet is a stream cell within the snap's radius. If the straight line between the
  middles of its ends, after they've moved, passes strictly nearer to the point than every stream cell, the point moves
  to the inlet. Among culverts, it takes the nearest line, then the smaller area, and then the first inlet, row by row.
  The `distance` is still to the cell that the point moved to.

## Limits
These are the limits on a survey:
- Cells have to be square, so project a grid that's in degrees first. A grid and a margin of one cell around it must
  have fewer than 2^32 cells.
- A river that enters from beyond the map starts with no area, so it's only a stream once it has gathered `min_area`.
  A point on it may snap to a creek. Use a wider survey, or ask at the exact cell with `catchment_at`.
- A river with no data along its bed isn't a stream, if that missing data reaches the edge. A point on it may snap to
  a side creek.

These are the limits on culverts:
- A culvert with one end beyond the survey can't be given, and nothing marks the land below it.
- An end that's given on top of the bank, or on missing data, can land on the wrong side of the road. The creek then
  misses the pipe, and nothing warns you, so look at where such an end moved.
- Too wide a radius moves an end along the bank, away from its creek, to whatever is lowest. Look at the `distance`
  that each end moved.

These are the limits on catchments and streams:
- A point on a dead-level lake bed may drain far less than the lake does, with no warning. It isn't under water, so
  it has no `pit`.
- Distances across a flat are rounded, so over thousands of cells water may take a way that's a small part of a cell
  longer than the shortest.
- Where cells meet at just a corner, an outline touches itself. If you write a strict polygon format, split it there.
- A least length measures each stream by itself. If the stretches at the head of a creek are all short, they go,
  however long they are together.

These are the limits on marks:
- Some marks are false alarms. A valley that leaves the map can't be told from half of a lake basin, and an end that
  could move may not.
- In whole meters, equal heights mark 18% of the catchments that would otherwise be complete in the demo's valley,
  without its road, and 5 to 40% on other made-up hills. On land so gentle that it rounds to wide terraces, they mark
  up to 60%, so use unrounded heights if you have them.
- A complete catchment can still gain land that's already surveyed. It could lie under a lake that's held back beyond
  the data, which can shift land between catchments where heights are equal. On crops of whole-meter hills, up to about
  one complete catchment in 1,000 grew that way. A lake that drowns a culvert can shift land too, since the upper end
  then needn't drain through the pipe.
- A cell on the border that `reaches_edge` doesn't always get `may_take_overflow` too, when a culvert could move. It's
  never called complete.

These are the costs, on one core:
- A grid of 2,000 by 2,000 takes a second or two. One of 5,000 by 5,000 takes 10 to 20 seconds and about 30 bytes a
  cell, or about 40 seconds if it's pure noise. The times below are for that size, unless they give another.
- A thousand culverts with a radius of two cells add up to a tenth to that time, or up to a quarter with an infinite
  one. On a million cells, they take about a second in all, with any radius. Their reports take under half a second,
  and 4 more bytes a cell while they're made.
- A catchment that covers the whole grid takes about a second.
- The streams take about half a second, or 4 to 10 seconds if every cell is a stream, with or without a least length.
- A snap searches its whole radius, and does that twice if there are culverts and the point isn't on a stream. One
  with an infinite radius takes about a tenth of a second.

## What's proved, and what's tested
The rules in this first list are proved for every grid, however its culverts lie. Each entry also names the parts
that are only tested. To check them all, run `stet prove --thorough` and `stet test --thorough --scripts`.
- **The grid.** `Terrain::new` refuses it exactly if it's empty, too large or the wrong length, or has a bad
  cell size or an infinite elevation, and `with_culverts` refuses those too. Each cell has the elevation that
  you gave it. Missing data is a gap if land encloses it, and otherwise is off the map.
- **Water.** Filling the pits always finishes, and each pit is filled exactly to where it spills. Water from every
  cell leaves the map, and never climbs on the filled ground. `flow_path` always finishes, and only refuses a cell
  that's not on the map. Which way down water takes is only tested, and all the rules below take that way as given.
- **Catchments.** The area is that of just the cells whose `flow_path` passes the point, each counted
  once, and `gap_area` is that of the gaps among them. The boundary's rings, which are its outlines and holes, are
  closed. They pass once along each side between one of those cells and any other, and nowhere else. Which piece a
  ring belongs to, which is its `outline`, the order of the pieces, and that a ring lists only its turns, are only
  tested.
- **Streams.** `streams` covers every cell that drains at least `min_area`, and no other. Each stream follows the
  flow, and has the area that drains to it. It ends on the first cell of the one that it flows into, or else at
  the border. That streams are cut just at junctions, and share no other cell, is only tested.
- **A least length.** `streams_at_least` only leaves streams out. The rest keep their order, cells, length, area
  and coverage, and still join up. None whose `length` is enough is left out, and a shorter one is only given if
  another in the list flows into it. The call is refused exactly if the area or the length isn't zero or more.
  Measuring a stream's `length` is only tested.
- **Snapping.** `catchment_near` moves a point to the nearest stream cell on the map, and in a tie to the
  one that drains least, unless a pipe whose inlet is a stream cell within the radius passes strictly nearer.
  Then it moves to the inlet of the nearest such pipe, and in a tie to the smaller and then the first. Either way,
  the cell is within the radius, the distance is the one reported, and the catchment is that cell's. If the point is
  in the grid, and the area and radius are zero or more, the call is refused only if no stream is within the radius.
  The formula for the distance to a pipe's line is only tested.
- **The mark.** A catchment or a stream is never called complete if water comes to it from a cell that
  touches the edge or a gap, and `reaches_edge` and `reaches_gap` are set exactly if that's so. A stream has
  the same mark as the catchment of its last cell above the junction. `may_take_overflow` is only tested,
  and so is the promise that no wider survey adds its land to a complete catchment.
- **Pits.** A pit is reported exactly if the point is under water, with that point's depth. Its spill is the
  first dry, surveyed cell that the point's water comes to, and its area and coverage are those of that cell's
  catchment, which includes all of the point's.
- **Culverts.** An end that's given on surveyed ground can get to where it moved by steps that never climb. The
  reports have your culverts in your order, each with two ends that no other shares. One is dry exactly if neither end
  drains straight to the other. Otherwise its inlet is the end that does, with the area, coverage and pit of that
  cell's catchment. Its direct area is that of just the cells whose water enters it before any other culvert, and
  its `next` is the first that the water enters after it. Its area is its direct area plus the areas of those that
  have it as their `next`. Which cell an end takes and how far that is, which culverts are refused, and that the
  higher end always drains through the pipe, are only tested.

Areas and distances there are floats, so they're right up to rounding. NOTES.md says how much of it
`min_area`, `min_length` and `radius` allow for.

The rules in this second list are tested, on drawn and generated land, with and without culverts.
- Water takes the steepest way down a slope, even in a filled pit, and a shortest way across a dead flat.
  A road across a valley changes no flow further up it.
- Surveying more land, with walls and chasms in it, adds none of that land to a complete catchment, whatever
  heights are equal and wherever the culverts' ends then move. If no end can move, the catchment also keeps the
  same cells, unless heights are equal and a lake rises to it, or a lake drowns a culvert.
- If no end can move, the overflow mark agrees with a slow, plain search. (In a far longer run, it marked a few
  more cells on about one grid in 4,000, in pits with equal heights.)
- Filled heights, areas, boundaries, streams, snaps, pits, the moves of culverts' ends and their reports agree
  with plain versions, such as following a drop from each cell.
- A culvert that isn't dry may take overflow whenever a wider survey moves one of its ends, and one with surveyed
  ground all round its ends adds no such marks. A point that a stream is drawn through snaps to such a stream.
- A million cells are ready within 10 seconds with an infinite radius, for several layouts of up to 50,000 culverts.
- Lengths agree with measuring each step, and rounding doesn't build up over 200,000 steps. The short streams
  that stay are just those on a long one's flow path.
- Streams and snaps are the same at decimal cell sizes from 0.000001 to 999.
- The example above prints what's shown.
- A refusal gives the right reason, and the calls work from Rust, on several threads and on 4 million
  cells. No proof covers the crate's Rust side, or the demo.

Only filling the pits and `flow_path` are proved to finish. The other proofs are about calls that return. Indexes
and arithmetic are checked at run time where they aren't proved. A slip there would end the call with an
error, and not your program.

// Turns an elevation grid into streams and catchments.
//
// Lengths are in the unit of the cell size, and areas are in its square.

import ./src/catchment { Catchment }
import ./src/culverts { CulvertReport, adds_up, are_laid }
import ./src/doubts { Doubts, are_thorough, is_mark_at, touches_unknown }
import ./src/flood { Flow, are_counted }
import ./src/grid { Cell, Grid, GridError, given_at, index_at, is_acceptable, is_land, is_missing }
import ./src/pit { Pit, is_pit_at }
import ./src/placing { Culvert, CulvertError, Leeway, Placement, are_placed_from, no_end_climbs }
import ./src/snap { Snap, has_stream_within }
import ./src/streams { Stream, are_joined, drains_enough, is_drawn }
import ./src/thinning { is_thinned }

// Why a question about a terrain was refused.
pub type QueryError =
  | outside_grid(Cell)
  | off_map(Cell)
  | bad_min_area
  | bad_radius
  | no_stream_nearby
  | bad_min_length

QueryError is Shown {
  fn text(self) -> Text {
    match self {
      :outside_grid(cell) => "column {cell.column}, row {cell.row} is outside the grid"
      :off_map(cell) => "column {cell.column}, row {cell.row} is beyond the surveyed land"
      :bad_min_area => "the area at which a stream begins must be zero or more"
      :bad_radius => "the radius to snap within must be zero or more"
      :no_stream_nearby => "there's no stream within that radius of the point"
      :bad_min_length => "the least length of a stream must be zero or more"
    }
  }
}

// An elevation grid whose drainage has been worked out. It never changes, so threads can share it.
pub type Terrain {
  grid: Grid,
  flow: Flow,
  counts: List<u32>,
  doubts: List<Doubts>,
  placements: List<Placement>,
}
  claim @flow.drains(@grid) and are_thorough(@doubts, @grid, @flow)
  claim @flow.fills_pits(@grid) and are_counted(@counts, @grid, @flow)
  claim @grid.has_true_gaps() and are_laid(@placements, @grid)

// Works out where the rain drains. The elevations go row by row from the top left, and `cell_size`
// is the side of a square cell. An elevation is missing if it's NaN, or equal to `no_data`.
export fn Terrain.new(
  columns: Size,
  rows: Size,
  cell_size: F64,
  elevations: [F32],
  no_data: F32?,
) -> Terrain fails GridError {
  claim succeeds == is_acceptable(columns, rows, cell_size, elevations, no_data)
  claim if succeeds { result.grid.columns == columns and result.grid.rows == rows }
  claim if succeeds { result.grid.cell_size == cell_size }
  claim if succeeds {
    result.grid.shows(elevations, no_data) and result.grid.has_true_gaps()
  }

  Terrain.of(Grid.new(columns, rows, cell_size, elevations, no_data), [], Leeway {})
}

// The same, with pipes that carry water between their two ends. Each end first moves to the lowest
// surveyed ground that it can reach without climbing, by cells that are within `radius` and nearer
// to it than to any other end.
export fn Terrain.with_culverts(
  columns: Size,
  rows: Size,
  cell_size: F64,
  elevations: [F32],
  no_data: F32?,
  culverts: [Culvert],
  radius: F64,
) -> Terrain fails GridError | CulvertError {
  claim if succeeds {
    is_acceptable(columns, rows, cell_size, elevations, no_data) and radius >= 0.0
  }

  claim if succeeds { result.grid.columns == columns and result.grid.rows == rows }
  claim if succeeds {
    result.grid.cell_size == cell_size and result.grid.shows(elevations, no_data)
  }

  claim if succeeds { are_placed_from(result.placements, culverts) }
  claim if succeeds { no_end_climbs(result.placements, result.grid) }

  var grid = Grid.new(columns, rows, cell_size, elevations, no_data)
  (placements, leeway) = placing.place(grid, culverts, radius)
  for at, ends in placements {
    invariant are_laid(placements[..at], grid)

    grid.lay_pipe(grid.index_of(ends.a.to), grid.index_of(ends.b.to))
  }

  Terrain.of(grid, placements, leeway)
}

fn Terrain.of(take grid: Grid, take placements: List<Placement>, leeway: Leeway) -> Terrain {
  proved require grid.has_true_gaps() and are_laid(placements, grid)
  claim identical(result.grid, old grid)

  flow = Flow.new(grid)
  Terrain {
    counts: flow.accumulate(grid),
    doubts: doubts.find(grid, flow, leeway),
    grid,
    flow,
    placements,
  }
}

// The elevations with each pit filled to where it spills. A missing elevation is NaN.
export fn Terrain.filled_elevations(self) -> List<F32> {
  claim result.size == @grid.columns * @grid.rows
  claim every cell: Cell {
    if @grid.contains(cell) { @lists_level(result, cell) }
  }

  var elevations = List<F32>()
  for row in 0..@grid.rows {
    invariant elevations.size == row * @grid.columns

    for column in 0..@grid.columns {
      invariant every cell: Cell {
        if @grid.contains(cell) and (cell.row < row or cell.row == row and cell.column < column) {
          @lists_level(elevations, cell)
        }
      }

      index = @grid.index_of(Cell { column, row })
      elevations.push(if @grid.kinds[index] == :surveyed { @flow.levels[index] } else { F32.nan() })
    }
  }

  elevations
}

// The cells that water passes through, from `start` to the one where it leaves the map.
export fn Terrain.flow_path(self, start: Cell) -> List<Cell> fails QueryError {
  // Only a step off the map ends the loop, so water from every cell on the map gets there.
  claim terminates
  claim never panics
  claim succeeds == (@grid.contains(start) and is_land(@grid, @grid.index_of(start)))

  // It starts there, follows the flow, and passes just the cells that `start` drains to.
  claim if succeeds {
    result.size > 0 and result[0] == start and @flow.leads_along(@grid, result)
  }

  claim if succeeds {
    not is_land(@grid, @flow.next(@grid, index_at(@grid, result[result.size - 1])))
  }

  claim if succeeds {
    every cell: Cell {
      if @grid.contains(cell) {
        result.has(cell) == @flow.drains_to(@grid, index_at(@grid, start), index_at(@grid, cell))
      }
    }
  }

  var index = @index_on_map(start), path = List<Cell>()
  while @grid.is_on_map(index) {
    invariant path.size + (if is_land(@grid, index) { @flow.ranks[index] + 1 } else { 0 })
      <= @flow.order.size
    invariant if path.last() is some(last) {
      path[0] == start and index == @flow.next(@grid, index_at(@grid, last))
    } else {
      index == index_at(@grid, start)
    }

    invariant every cell: Cell {
      if @grid.contains(cell) {
        @flow.drains_to(@grid, index_at(@grid, start), index_at(@grid, cell))
          == (path.has(cell) or @flow.drains_to(@grid, index, index_at(@grid, cell)))
      }
    }

    decreases @flow.order.size - path.size

    path.push(@grid.cell_at(index))
    index = @flow.receiver(@grid, index)
  }

  path
}

// The stream network, cut at its junctions. A stream begins where at least `min_area` drains
// through a cell.
export fn Terrain.streams(self, min_area: F64) -> List<Stream> fails QueryError {
  claim succeeds == (min_area >= 0.0)
  claim if succeeds { are_joined(result, @grid, @flow) }
  claim if succeeds {
    every stream in result { stream.is_stretch(@grid, @flow, @counts, min_area) }
  }

  claim if succeeds {
    every i in 0..@counts.size {
      if drains_enough(@grid, @counts, min_area, i) { is_drawn(result, @grid, i) }
    }
  }

  claim if succeeds {
    every stream in result {
      is_mark_at(stream.coverage, @grid, @flow, @doubts, stream.mouth(@grid))
    }
  }

  if not (min_area >= 0.0) { fail :bad_min_area }
  streams.network(@grid, @flow, @counts, @doubts, min_area)
}

// The same streams, without those that are shorter than `min_length`. A short one stays if a long
// one drains through it, so that they still join up.
export fn Terrain.streams_at_least(self, min_area: F64, min_length: F64) -> List<Stream>
    fails QueryError {
  claim succeeds == (min_area >= 0.0 and min_length >= 0.0)
  claim if succeeds { is_thinned(result, @streams(min_area), min_length) }

  // Whatever is left out, no stream stops in the middle of the map or has the wrong area.
  claim if succeeds { are_joined(result, @grid, @flow) }
  claim if succeeds {
    every stream in result { stream.is_stretch(@grid, @flow, @counts, min_area) }
  }

  if not (min_area >= 0.0) { fail :bad_min_area }
  if not (min_length >= 0.0) { fail :bad_min_length }
  thinning.thin(@streams(min_area), min_length)
}

// The catchment of exactly this cell, whether or not it's on a stream.
export fn Terrain.catchment_at(self, outlet: Cell) -> Catchment fails QueryError {
  claim succeeds == (@grid.contains(outlet) and is_land(@grid, @grid.index_of(outlet)))
  claim if succeeds { result.is_land_above(@grid, @flow, index_at(@grid, outlet)) }
  claim if succeeds {
    is_mark_at(result.coverage, @grid, @flow, @doubts, index_at(@grid, outlet))
  }

  claim if succeeds {
    is_pit_at(result.pit, @grid, @flow, @doubts, index_at(@grid, outlet))
  }

  index = @index_on_map(outlet)
  report = Pit.at(@grid, @flow, @counts, @doubts, index)
  proof doubts.is_marked_rightly(@grid, @flow, @doubts, index)
  Catchment.of(@grid, @flow, index, @doubts[index].coverage(), report)
}

// Moves a point to the nearest cell of `streams(min_area)` that's within `radius`, and returns that
// move and the catchment there. Of cells that are equally near, it takes the one that drains least.
// If the line of a culvert is nearer still, and its inlet is such a cell, the point moves there.
export fn Terrain.catchment_near(self, point: Cell, min_area: F64, radius: F64) -> (Snap, Catchment)
    fails QueryError {
  claim succeeds
    == (@grid.contains(point)
      and min_area >= 0.0
      and radius >= 0.0
      and has_stream_within(@grid, @counts, min_area, point, radius))
  claim if succeeds {
    result.0.is_to_best(@grid, @flow, @counts, min_area, point, radius)
  }

  claim if succeeds { identical(result.1, @catchment_at(result.0.to)) }
  claim if succeeds {
    result.1.is_land_above(@grid, @flow, index_at(@grid, result.0.to))
  }

  claim if succeeds {
    is_mark_at(result.1.coverage, @grid, @flow, @doubts, index_at(@grid, result.0.to))
  }

  claim if succeeds {
    is_pit_at(result.1.pit, @grid, @flow, @doubts, index_at(@grid, result.0.to))
  }

  if not @grid.contains(point) { fail :outside_grid(point) }
  if not (min_area >= 0.0) { fail :bad_min_area }
  if not (radius >= 0.0) { fail :bad_radius }
  moved = snap.to_stream_or_inlet(@grid, @flow, @counts, min_area, point, radius)
    else fail :no_stream_nearby
  (moved, @catchment_at(moved.to))
}

// Each culvert, in the order that they were given: where its ends moved, and the water that it
// takes.
export fn Terrain.culverts(self) -> List<CulvertReport> {
  claim result.size == @placements.size
  claim every at, report in result { report.is_true_of(@grid, @flow, @doubts, @placements, at) }
  claim every at in 0..result.size { adds_up(@grid, @flow, @placements, at) } by {
    culverts.areas_add_up(@grid, @flow, @placements, at)
  }

  culverts.report(@grid, @flow, @counts, @doubts, @placements)
}

fn Terrain.index_on_map(self, cell: Cell) -> Int fails QueryError {
  if not @grid.contains(cell) { fail :outside_grid(cell) }
  index = @grid.index_of(cell)
  if not @grid.is_on_map(index) { fail :off_map(cell) }
  index
}

// Whether a list in the caller's layout has this cell's level, or NaN if it wasn't surveyed.
spec fn Terrain.lists_level(self, elevations: [F32], cell: Cell) -> Bool {
  index = index_at(@grid, cell)
  at = given_at(@grid.columns, cell.column, cell.row)
  0 <= at < elevations.size
    and 0 <= index < @grid.kinds.size
    and if @grid.kinds[index] == :surveyed {
      elevations[at] == @flow.levels[index]
    } else {
      elevations[at].is_nan()
    }
}

// The harm to rule out, in the caller's own terms: a catchment is called complete, though water
// comes to it from a cell that lacks an elevation, or is beside one that does or beside the edge.
pub proof fn complete_means_surveyed(
  columns: Size,
  rows: Size,
  cell_size: F64,
  elevations: [F32],
  no_data: F32?,
  outlet: Cell,
  start: Cell,
  near: Cell,
) {
  require -1 <= near.column - start.column <= 1, -1 <= near.row - start.row <= 1
  claim if Terrain.new(columns, rows, cell_size, elevations, no_data) returns terrain
      and terrain.catchment_at(outlet) returns catchment
      and catchment.coverage == :complete
      and terrain.flow_path(start) returns path
      and path.has(outlet) {
    0 <= near.column < columns
      and 0 <= near.row < rows
      and not is_missing(elevations[near.row * columns + near.column], no_data)
  }

  if Terrain.new(columns, rows, cell_size, elevations, no_data) returns terrain
      and terrain.grid.contains(start) {
    if not touches_unknown(terrain.grid, index_at(terrain.grid, start)) {
      doubts.neighbors_are_surveyed(terrain.grid, start, near)
      grid.surveyed_was_given(terrain.grid, elevations, no_data, start, near)
    }
  }
}

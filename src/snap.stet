// Moves a point onto the nearest stream. Where a stream runs through a pipe, the pipe's line is
// part of it, and a point that's nearest to that moves to the inlet.

part snap_pipes, proofs/snap, proofs/snap_pipes

import ./flood { Flow }
import ./grid { Cell, Grid, index_at, squared_distance, step }
import ./radius { Radius }
import ./streams { drains_enough, is_stream }

// Where a point was moved. If it stayed where it was, the cells are the same.
pub data Snap {
  from: Cell,
  to: Cell,
  // Between the middles of the two cells. It's never more than the radius.
  distance: F64,
}

// The cells to look at, which are those of the grid in a square that holds the radius. The column
// `right` and the row `bottom` are just beyond them.
data Search { point: Cell, radius: Radius, left: Int, right: Int, top: Int, bottom: Int }

// Moves a point to the nearest stream cell, or to the inlet of a pipe that passes nearer than that.
// Returns none if there's no stream within `radius`.
pub fn to_stream_or_inlet(
  grid: Grid,
  flow: Flow,
  counts: [u32],
  min_area: F64,
  point: Cell,
  radius: F64,
) -> Snap? {
  require grid.contains(point), radius >= 0.0
  claim (result is not none) == has_stream_within(grid, counts, min_area, point, radius)
  claim if result is some(moved) {
    moved.is_to_best(grid, flow, counts, min_area, point, radius)
  }

  search = Search.around(grid, point, radius)
  nearest = try nearest_stream(grid, counts, min_area, search)
  proof nearer_is_within(grid, point, radius, nearest)
  moved = Snap.within(grid, point, nearest, radius)
  prove moved.is_to_nearest(grid, counts, min_area, point, radius)
  prove every other: Cell { pipe_separation(grid, point, other).top >= 0 } by {
    pipe_is_no_nearer_than_zero(grid, point, other)
  }

  if nearest == point or not grid.has_pipes() { return moved }

  pipe = nearest_pipe(grid, flow, counts, min_area, search) else return moved
  proof nearest_pipe_decides(grid, counts, point, pipe.inlet, nearest)
  if pipe.distance.is_less_than(SquaredDistance.between(point, nearest)) {
    Snap.within(grid, point, pipe.inlet, radius)
  } else {
    moved
  }
}

fn Search.around(grid: Grid, point: Cell, length: F64) -> Search {
  proved require grid.contains(point) and length >= 0.0
  claim result.point == point and identical(result.radius.length, length)
  claim result.is_inside(grid) and result.covers_radius(grid)

  // The square need not go past the grid, however large the radius is.
  radius = Radius.new(grid, length)
  reach = radius.cells.ceil().to_int_clamped(0, grid.columns + grid.rows)
  prove every cell: Cell {
    if grid.contains(cell) and is_within(grid, point, length, cell) {
      is_in_square(point, reach, cell)
    }
  } by {
    square_holds_circle(grid, point, cell, radius.cells)
  }

  Search {
    point,
    radius,
    left: max(point.column - reach, 0),
    right: min(point.column + reach + 1, grid.columns),
    top: max(point.row - reach, 0),
    bottom: min(point.row + reach + 1, grid.rows),
  }
}

// A search that requires this once needn't test each of its cells.
fn Search.is_inside(self, grid: Grid) -> Bool {
  grid.contains(@point)
    and 0 <= @left <= @right <= grid.columns
    and 0 <= @top <= @bottom <= grid.rows
}

// A move to a cell that's within the radius, or misses it only by rounding.
pub fn Snap.within(grid: Grid, from: Cell, to: Cell, radius: F64) -> Snap {
  claim result.from == from and result.to == to
  claim if radius >= 0.0 {
    result.distance <= radius
      and result.distance == min(float_separation(from, to).sqrt() * grid.cell_size, radius)
  }

  distance = F64(squared_distance(from, to)).sqrt() * grid.cell_size
  Snap { from, to, distance: min(distance, radius) }
}

// The nearest stream cell within the radius. Size only settles a tie, and then the smaller stream
// wins, so a river never draws a point away from a creek.
fn nearest_stream(grid: Grid, counts: [u32], min_area: F64, search: Search) -> Cell? {
  require search.is_inside(grid)
  proved require search.covers_radius(grid)

  spec point = search.point
  spec radius = search.radius.length
  claim if result is some(to) { is_choice(grid, counts, min_area, point, radius, to) }
  claim every other: Cell {
    if is_choice(grid, counts, min_area, point, radius, other) {
      result is some(to) and is_no_worse(grid, counts, point, to, other)
    }
  }

  var best: Cell? = none, best_distance = 0, best_count: u32 = 0
  for row in search.top..search.bottom {
    invariant if best is some(to) {
      is_choice(grid, counts, min_area, point, radius, to)
        and best_distance == separation(point, to)
        and best_count == counts[grid.index_of(to)]
        and to.row < row
    }

    for column in search.left..search.right {
      invariant if best is some(to) {
        is_choice(grid, counts, min_area, point, radius, to)
          and best_distance == separation(point, to)
          and best_count == counts[grid.index_of(to)]
          and (to.row < row or to.row == row and to.column < column)
      }

      invariant every other: Cell {
        if (other.row < row or other.row == row and other.column < column)
            and is_choice(grid, counts, min_area, point, radius, other) {
          best is some(to) and is_no_worse(grid, counts, point, to, other)
        }
      }

      cell = Cell { column, row }
      proof separation_fits(grid, point, cell)
      index = grid.index_of(cell)
      if not is_stream(grid, counts, min_area, index) { continue }

      distance = squared_distance(search.point, cell)
      is_better = best is none or (distance, counts[index]) < (best_distance, best_count)
      if is_better and search.radius.reaches(search.point, cell) {
        (best, best_distance, best_count) = (cell, distance, counts[index])
      }
    }
  }

  best
}

pub spec fn has_stream_within(
  grid: Grid,
  counts: [u32],
  min_area: F64,
  point: Cell,
  radius: F64,
) -> Bool {
  any cell: Cell { is_choice(grid, counts, min_area, point, radius, cell) }
}

// The point moved to the best stream cell, and no pipe passes nearer. Or it moved to the inlet of
// the best pipe, which passes nearer than every stream cell on the map.
pub spec fn Snap.is_to_best(
  self,
  grid: Grid,
  flow: Flow,
  counts: [u32],
  min_area: F64,
  point: Cell,
  radius: F64,
) -> Bool {
  (@is_to_nearest(grid, counts, min_area, point, radius) and every other: Cell {
    if is_offered(grid, flow, counts, min_area, point, radius, other) {
      not passes_nearer(grid, point, other, @to)
    }
  })
    or (@is_to_stream(grid, counts, min_area, point, radius)
      and is_offered(grid, flow, counts, min_area, point, radius, @to)
      and (every other: Cell {
        if is_offered(grid, flow, counts, min_area, point, radius, other) {
          is_no_worse_pipe(grid, counts, point, @to, other)
        }
      })
      and every other: Cell {
        if grid.contains(other) and drains_enough(grid, counts, min_area, index_at(grid, other)) {
          passes_nearer(grid, point, @to, other)
        }
      })
}

// The point moved to a stream within the radius, by the distance that's given.
spec fn Snap.is_to_stream(
  self,
  grid: Grid,
  counts: [u32],
  min_area: F64,
  point: Cell,
  radius: F64,
) -> Bool {
  @from == point
    and is_choice(grid, counts, min_area, point, radius, @to)
    and @distance <= radius
    and @distance == min(float_separation(point, @to).sqrt() * grid.cell_size, radius)
}

// It did, and no stream cell on the whole map was a better choice.
spec fn Snap.is_to_nearest(
  self,
  grid: Grid,
  counts: [u32],
  min_area: F64,
  point: Cell,
  radius: F64,
) -> Bool {
  @is_to_stream(grid, counts, min_area, point, radius) and every other: Cell {
    if grid.contains(other) and drains_enough(grid, counts, min_area, index_at(grid, other)) {
      is_no_worse(grid, counts, point, @to, other)
    }
  }
}

// This has its own figure for rounding, so that it checks the code's.
spec fn is_within(grid: Grid, point: Cell, radius: F64, cell: Cell) -> Bool {
  most_cells = radius / grid.cell_size * (1.0 + 1e-12)
  float_separation(point, cell) <= most_cells * most_cells
}

spec fn float_separation(a: Cell, b: Cell) -> F64 {
  if 0 <= separation(a, b) < 1 << 63 { F64(separation(a, b)) } else { F64.infinity() }
}

// Whether a cell is on a stream, and within the radius of the point.
spec fn is_choice(
  grid: Grid,
  counts: [u32],
  min_area: F64,
  point: Cell,
  radius: F64,
  cell: Cell,
) -> Bool {
  grid.contains(cell)
    and drains_enough(grid, counts, min_area, index_at(grid, cell))
    and is_within(grid, point, radius, cell)
}

// Whether `a` is nearer to the point than `b`, or else drains less, or else is no later, row by
// row.
spec fn is_no_worse(grid: Grid, counts: [u32], point: Cell, a: Cell, b: Cell) -> Bool {
  (a_count, b_count) = (counts.get(index_at(grid, a)) else 0, counts.get(index_at(grid, b)) else 0)
  if separation(point, a) != separation(point, b) {
    return separation(point, a) < separation(point, b)
  }

  if a_count != b_count { return a_count < b_count }
  a.row < b.row or a.row == b.row and a.column <= b.column
}

spec fn separation(a: Cell, b: Cell) -> Int {
  (a.column - b.column) * (a.column - b.column) + (a.row - b.row) * (a.row - b.row)
}

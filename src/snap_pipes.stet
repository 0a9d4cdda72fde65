// A stream has no cells along a pipe, so a point is measured to the line between its ends instead.

part of snap

// The square of a distance in cells. It's kept as a fraction, so that ties are exact.
data Square { top: i128, bottom: Int }

// Moves a point to the nearest stream cell, or to the inlet of a pipe that passes nearer than that.
// Returns none if there's no stream within `radius`.
pub fn to_stream_or_inlet(
  grid: Grid,
  flow: Flow,
  counts: [u32],
  min_area: F64,
  point: Cell,
  radius: F64,
) -> Snap? {
  require grid.contains(point), radius >= 0.0
  claim (result is not none) == has_stream_within(grid, counts, min_area, point, radius)
  claim if result is some(moved) {
    moved.is_to_best(grid, flow, counts, min_area, point, radius)
  }

  moved = try to_stream(grid, counts, min_area, point, radius)
  prove every other: Cell { pipe_separation(grid, point, other).top >= 0 } by {
    pipe_is_no_nearer_than_zero(grid, point, other)
  }

  if moved.to == point or not grid.has_pipes() { return moved }

  (inlet, square) = nearest_pipe(grid, flow, counts, min_area, point, radius) else return moved
  proof nearest_pipe_decides(grid, counts, point, inlet, moved.to)
  if square.is_less_than(Square { top: squared_distance(point, moved.to), bottom: 1 }) {
    Snap.within(grid, point, inlet, radius)
  } else {
    moved
  }
}

// Of the inlets that are stream cells within the radius, the one whose pipe passes nearest.
fn nearest_pipe(
  grid: Grid,
  flow: Flow,
  counts: [u32],
  min_area: F64,
  point: Cell,
  radius: F64,
) -> (Cell, Square)? {
  require grid.contains(point), radius >= 0.0
  claim if result is some((inlet, square)) {
    is_offered(grid, flow, counts, min_area, point, radius, inlet)
      and square.is_exactly(pipe_separation(grid, point, inlet))
  }

  claim every other: Cell {
    if is_offered(grid, flow, counts, min_area, point, radius, other) {
      result is some((inlet, _)) and is_no_worse_pipe(grid, counts, point, inlet, other)
    }
  }

  (most_cells, reach) = (radius_in_cells(grid, radius), reach_of(grid, radius))
  prove every cell: Cell {
    if grid.contains(cell) and is_within(grid, point, radius, cell) {
      is_in_square(point, reach, cell)
    }
  } by {
    square_holds_circle(grid, point, cell, most_cells)
  }

  var best: (Cell, Square)? = none
  for row in max(point.row - reach, 0)..min(point.row + reach + 1, grid.rows) {
    invariant if best is some((inlet, least)) {
      is_offered(grid, flow, counts, min_area, point, radius, inlet)
        and least.is_exactly(pipe_separation(grid, point, inlet))
        and inlet.row < row
    }

    invariant every other: Cell {
      if other.row < row and is_offered(grid, flow, counts, min_area, point, radius, other) {
        best is some((inlet, _)) and is_no_worse_pipe(grid, counts, point, inlet, other)
      }
    }

    for column in max(point.column - reach, 0)..min(point.column + reach + 1, grid.columns) {
      invariant if best is some((inlet, least)) {
        is_offered(grid, flow, counts, min_area, point, radius, inlet)
          and least.is_exactly(pipe_separation(grid, point, inlet))
          and (inlet.row < row or inlet.row == row and inlet.column < column)
      }

      invariant every other: Cell {
        if (other.row < row or other.row == row and other.column < column)
            and is_offered(grid, flow, counts, min_area, point, radius, other) {
          best is some((inlet, _)) and is_no_worse_pipe(grid, counts, point, inlet, other)
        }
      }

      cell = Cell { column, row }
      proof separation_fits(grid, point, cell)
      index = grid.index_of(cell)
      if not is_stream(grid, counts, min_area, index) { continue }

      outlet = grid.neighbor(index, :pipe)
      if outlet == index or flow.receiver(grid, index) != outlet { continue }
      if F64(squared_distance(point, cell)) > most_cells * most_cells { continue }

      square = Square.to_line(point, cell, grid.cell_at(outlet))
      if best is some((inlet, least)) and not square.is_less_than(least) {
        if least.is_less_than(square) or counts[index] >= counts[grid.index_of(inlet)] { continue }
      }

      prove every other: Cell {
        if best is some((inlet, _)) and is_no_worse_pipe(grid, counts, point, inlet, other) {
          is_no_worse_pipe(grid, counts, point, cell, other)
        }
      } by {
        if best is some((inlet, _)) { pipes_keep_order(grid, counts, point, cell, inlet, other) }
      }

      best = (cell, square)
    }
  }

  best
}

// From a point to the nearest part of the straight line between two other cells.
fn Square.to_line(point: Cell, a: Cell, b: Cell) -> Square {
  claim result.is_exactly(line_separation(point, a, b))

  (across, down) = (b.column - a.column, b.row - a.row)
  along = (point.column - a.column) * across + (point.row - a.row) * down
  if along <= 0 { return Square { top: squared_distance(point, a), bottom: 1 } }
  if along >= squared_distance(a, b) {
    return Square { top: squared_distance(point, b), bottom: 1 }
  }

  aside = i128((point.column - a.column) * down - (point.row - a.row) * across)
  Square { top: aside * aside, bottom: squared_distance(a, b) }
}

// A grid has under 2^32 cells, so a top is under 2^64, a bottom under 2^62, and the products fit.
fn Square.is_less_than(self, other: Square) -> Bool { @top * other.bottom < other.top * @bottom }

// The point moved to the best stream cell, and no pipe passes nearer. Or it moved to the inlet of
// the best pipe, which passes nearer than every stream cell on the map.
pub spec fn Snap.is_to_best(
  self,
  grid: Grid,
  flow: Flow,
  counts: [u32],
  min_area: F64,
  point: Cell,
  radius: F64,
) -> Bool {
  (@is_to_nearest(grid, counts, min_area, point, radius) and every other: Cell {
    if is_offered(grid, flow, counts, min_area, point, radius, other) {
      not passes_nearer(grid, point, other, @to)
    }
  })
    or (@is_to_stream(grid, counts, min_area, point, radius)
      and is_offered(grid, flow, counts, min_area, point, radius, @to)
      and (every other: Cell {
        if is_offered(grid, flow, counts, min_area, point, radius, other) {
          is_no_worse_pipe(grid, counts, point, @to, other)
        }
      })
      and every other: Cell {
        if grid.contains(other) and drains_enough(grid, counts, min_area, index_at(grid, other)) {
          passes_nearer(grid, point, @to, other)
        }
      })
}

// Whether a cell is the inlet of a pipe, and a stream cell within the radius.
spec fn is_offered(
  grid: Grid,
  flow: Flow,
  counts: [u32],
  min_area: F64,
  point: Cell,
  radius: F64,
  cell: Cell,
) -> Bool {
  index = index_at(grid, cell)
  grid.contains(cell)
    and drains_enough(grid, counts, min_area, index)
    and is_within(grid, point, radius, cell)
    and step(grid, index, :pipe) != index
    and flow.next(grid, index) == step(grid, index, :pipe)
}

// Whether the pipe from `inlet` passes strictly nearer to the point than `cell` is.
spec fn passes_nearer(grid: Grid, point: Cell, inlet: Cell, cell: Cell) -> Bool {
  pipe_separation(grid, point, inlet).is_under(Fraction { top: separation(point, cell), bottom: 1 })
}

// Whether the pipe from `a` passes nearer than the one from `b`, or else drains less, or else `a`
// is no later, row by row.
spec fn is_no_worse_pipe(grid: Grid, counts: [u32], point: Cell, a: Cell, b: Cell) -> Bool {
  (to_a, to_b) = (pipe_separation(grid, point, a), pipe_separation(grid, point, b))
  (a_count, b_count) = (counts.get(index_at(grid, a)) else 0, counts.get(index_at(grid, b)) else 0)
  if to_a.is_under(to_b) or to_b.is_under(to_a) { return to_a.is_under(to_b) }
  if a_count != b_count { return a_count < b_count }
  a.row < b.row or a.row == b.row and a.column <= b.column
}

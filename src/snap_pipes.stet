// A stream has no cells along a pipe, so a point is measured to the line between its ends instead.

part of snap

// The square of a distance in cells. It's kept as a fraction, so that ties are exact.
data Square { top: i128, bottom: Int }

// Moves a point to the nearest stream cell, or to the inlet of a pipe that passes nearer than that.
// Returns none if there's no stream within `radius`.
pub fn to_stream_or_inlet(
  grid: Grid,
  flow: Flow,
  counts: [u32],
  min_area: F64,
  point: Cell,
  radius: F64,
) -> Snap? {
  require grid.contains(point), radius >= 0.0

  moved = try to_stream(grid, counts, min_area, point, radius)
  if moved.to == point or not grid.has_pipes() { return moved }

  (inlet, square) = nearest_pipe(grid, flow, counts, min_area, point, radius) else return moved
  if square.is_less_than(Square { top: squared_distance(point, moved.to), bottom: 1 }) {
    Snap.within(grid, point, inlet, radius)
  } else {
    moved
  }
}

// Of the inlets that are stream cells within the radius, the one whose pipe passes nearest.
fn nearest_pipe(
  grid: Grid,
  flow: Flow,
  counts: [u32],
  min_area: F64,
  point: Cell,
  radius: F64,
) -> (Cell, Square)? {
  (most_cells, reach) = (radius_in_cells(grid, radius), reach_of(grid, radius))
  var best: (Cell, Square)? = none
  for row in max(point.row - reach, 0)..min(point.row + reach + 1, grid.rows) {
    for column in max(point.column - reach, 0)..min(point.column + reach + 1, grid.columns) {
      cell = Cell { column, row }
      index = grid.index_of(cell)
      if not is_stream(grid, counts, min_area, index) { continue }

      outlet = grid.neighbor(index, :pipe)
      if outlet == index or flow.receiver(grid, index) != outlet { continue }
      if F64(squared_distance(point, cell)) > most_cells * most_cells { continue }

      square = Square.to_line(point, cell, grid.cell_at(outlet))
      if best is some((inlet, least)) and not square.is_less_than(least) {
        if least.is_less_than(square) or counts[index] >= counts[grid.index_of(inlet)] { continue }
      }

      best = (cell, square)
    }
  }

  best
}

// From a point to the nearest part of the straight line between two other cells.
fn Square.to_line(point: Cell, a: Cell, b: Cell) -> Square {
  (across, down) = (b.column - a.column, b.row - a.row)
  along = (point.column - a.column) * across + (point.row - a.row) * down
  if along <= 0 { return Square { top: squared_distance(point, a), bottom: 1 } }
  if along >= squared_distance(a, b) {
    return Square { top: squared_distance(point, b), bottom: 1 }
  }

  aside = i128((point.column - a.column) * down - (point.row - a.row) * across)
  Square { top: aside * aside, bottom: squared_distance(a, b) }
}

// A grid has under 2^32 cells, so a top is under 2^64, a bottom under 2^62, and the products fit.
fn Square.is_less_than(self, other: Square) -> Bool { @top * other.bottom < other.top * @bottom }

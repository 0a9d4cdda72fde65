// Moves a point onto the nearest stream.

import ./grid { Cell, Grid, rounding }
import ./streams { is_stream }

// Where a point was moved. If it was already on a stream, the cells are the same.
pub data Snap {
  from: Cell,
  to: Cell,
  // Between the middles of the two cells. It's never more than the radius.
  distance: F64,
}

// Returns none if there's no stream within `radius`.
pub fn to_stream(grid: Grid, counts: [u32], min_area: F64, point: Cell, radius: F64) -> Snap? {
  require grid.contains(point), radius >= 0.0

  most_cells = radius / grid.cell_size * (1.0 + rounding)

  // The search need not go past the grid, however large the radius is.
  reach = most_cells.ceil().to_int_clamped(0, grid.columns + grid.rows)
  to = try nearest_stream(grid, counts, min_area, point, reach)
  cells = F64(squared_distance(point, to)).sqrt()
  if cells > most_cells { return none }
  Snap { from: point, to, distance: min(cells * grid.cell_size, radius) }
}

// The nearest stream cell that's at most `reach` columns and rows away. Size only settles a tie,
// and then the smaller stream wins, so a river never draws a point away from a creek.
fn nearest_stream(grid: Grid, counts: [u32], min_area: F64, point: Cell, reach: Int) -> Cell? {
  claim if result is some(to) { is_choice(grid, counts, min_area, point, reach, to) }
  claim every other: Cell {
    if is_choice(grid, counts, min_area, point, reach, other) {
      result is some(to) and is_no_worse(grid, counts, point, to, other)
    }
  }

  var best: Cell? = none, best_distance = 0, best_count: u32 = 0
  for row in max(point.row - reach, 0)..min(point.row + reach + 1, grid.rows) {
    invariant if best is some(to) {
      is_choice(grid, counts, min_area, point, reach, to)
        and best_distance == separation(point, to)
        and best_count == counts[grid.index_of(to)]
    }

    invariant every other: Cell {
      if other.row < row and is_choice(grid, counts, min_area, point, reach, other) {
        best is some(to) and is_no_worse(grid, counts, point, to, other)
      }
    }

    for column in max(point.column - reach, 0)..min(point.column + reach + 1, grid.columns) {
      invariant if best is some(to) {
        is_choice(grid, counts, min_area, point, reach, to)
          and best_distance == separation(point, to)
          and best_count == counts[grid.index_of(to)]
      }

      invariant every other: Cell {
        if (other.row < row or other.row == row and other.column < column)
            and is_choice(grid, counts, min_area, point, reach, other) {
          best is some(to) and is_no_worse(grid, counts, point, to, other)
        }
      }

      cell = Cell { column, row }
      index = grid.index_of(cell)
      if not is_stream(grid, counts, min_area, index) { continue }

      distance = squared_distance(point, cell)
      if best is none or (distance, counts[index]) < (best_distance, best_count) {
        (best, best_distance, best_count) = (cell, distance, counts[index])
      }
    }
  }

  best
}

fn squared_distance(a: Cell, b: Cell) -> Int {
  (across, down) = (a.column - b.column, a.row - b.row)
  across * across + down * down
}

// Whether a cell is on a stream, and within reach of the point.
spec fn is_choice(
  grid: Grid,
  counts: [u32],
  min_area: F64,
  point: Cell,
  reach: Int,
  cell: Cell,
) -> Bool {
  grid.contains(cell)
    and -reach <= cell.column - point.column <= reach
    and -reach <= cell.row - point.row <= reach
    and is_stream(grid, counts, min_area, grid.index_of(cell))
}

// Whether `a` is nearer to the point than `b`, or is as near and drains no more.
spec fn is_no_worse(grid: Grid, counts: [u32], point: Cell, a: Cell, b: Cell) -> Bool {
  separation(point, a) < separation(point, b)
    or separation(point, a) == separation(point, b)
      and counts[grid.index_of(a)] <= counts[grid.index_of(b)]
}

spec fn separation(a: Cell, b: Cell) -> Int {
  (a.column - b.column) * (a.column - b.column) + (a.row - b.row) * (a.row - b.row)
}

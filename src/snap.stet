// Moves a point onto the nearest stream.

part snap_pipes, proofs/snap, proofs/snap_pipes

import ./flood { Flow }
import ./grid { Cell, Grid, index_at, rounding, squared_distance, step }
import ./streams { drains_enough, is_stream }

// Where a point was moved. If it stayed where it was, the cells are the same.
pub data Snap {
  from: Cell,
  to: Cell,
  // Between the middles of the two cells. It's never more than the radius.
  distance: F64,
}

// Returns none if there's no stream within `radius`.
fn to_stream(grid: Grid, counts: [u32], min_area: F64, point: Cell, radius: F64) -> Snap? {
  require grid.contains(point), radius >= 0.0
  claim (result is not none) == has_stream_within(grid, counts, min_area, point, radius)
  claim if result is some(moved) { moved.is_to_nearest(grid, counts, min_area, point, radius) }

  (most_cells, reach) = (radius_in_cells(grid, radius), reach_of(grid, radius))
  prove every cell: Cell {
    if grid.contains(cell) and is_within(grid, point, radius, cell) {
      is_in_square(point, reach, cell)
    }
  } by {
    square_holds_circle(grid, point, cell, most_cells)
  }

  to = try nearest_stream(grid, counts, min_area, point, reach)
  square = F64(squared_distance(point, to))
  prove every other: Cell {
    if is_choice(grid, counts, min_area, point, reach, other) {
      square <= float_separation(point, other)
    }
  } by {
    floats_keep_order(separation(point, to), separation(point, other))
  }

  if square > most_cells * most_cells { return none }

  // A stream outside the square is beyond the radius, and so is farther than this one.
  prove every other: Cell {
    if grid.contains(other) and separation(point, other) <= separation(point, to) {
      is_within(grid, point, radius, other)
    }
  } by {
    separation_fits(grid, point, to)
    floats_keep_order(separation(point, other), separation(point, to))
  }

  // So the best in the square is the best on the map.
  prove every other: Cell {
    if grid.contains(other) and drains_enough(grid, counts, min_area, index_at(grid, other)) {
      is_no_worse(grid, counts, point, to, other)
    }
  }

  // The code's distance is the one that the claim gives.
  prove square == float_separation(point, to)

  Snap.within(grid, point, to, radius)
}

pub fn radius_in_cells(grid: Grid, radius: F64) -> F64 {
  radius / grid.cell_size * (1.0 + rounding)
}

// How many columns and rows to search. That need not go past the grid, however large the radius is.
fn reach_of(grid: Grid, radius: F64) -> Int {
  radius_in_cells(grid, radius).ceil().to_int_clamped(0, grid.columns + grid.rows)
}

// A move to a cell that's within the radius, or misses it only by rounding.
pub fn Snap.within(grid: Grid, from: Cell, to: Cell, radius: F64) -> Snap {
  claim result.from == from and result.to == to
  claim if radius >= 0.0 {
    result.distance <= radius
      and result.distance == min(float_separation(from, to).sqrt() * grid.cell_size, radius)
  }

  distance = F64(squared_distance(from, to)).sqrt() * grid.cell_size
  Snap { from, to, distance: min(distance, radius) }
}

// The nearest stream cell that's at most `reach` columns and rows away. Size only settles a tie,
// and then the smaller stream wins, so a river never draws a point away from a creek.
fn nearest_stream(grid: Grid, counts: [u32], min_area: F64, point: Cell, reach: Int) -> Cell? {
  claim if result is some(to) { is_choice(grid, counts, min_area, point, reach, to) }
  claim every other: Cell {
    if is_choice(grid, counts, min_area, point, reach, other) {
      result is some(to) and is_no_worse(grid, counts, point, to, other)
    }
  }

  var best: Cell? = none, best_distance = 0, best_count: u32 = 0
  for row in max(point.row - reach, 0)..min(point.row + reach + 1, grid.rows) {
    invariant if best is some(to) {
      is_choice(grid, counts, min_area, point, reach, to)
        and best_distance == separation(point, to)
        and best_count == counts[grid.index_of(to)]
        and to.row < row
    }

    for column in max(point.column - reach, 0)..min(point.column + reach + 1, grid.columns) {
      invariant if best is some(to) {
        is_choice(grid, counts, min_area, point, reach, to)
          and best_distance == separation(point, to)
          and best_count == counts[grid.index_of(to)]
          and (to.row < row or to.row == row and to.column < column)
      }

      invariant every other: Cell {
        if (other.row < row or other.row == row and other.column < column)
            and is_choice(grid, counts, min_area, point, reach, other) {
          best is some(to) and is_no_worse(grid, counts, point, to, other)
        }
      }

      cell = Cell { column, row }
      index = grid.index_of(cell)
      if not is_stream(grid, counts, min_area, index) { continue }

      distance = squared_distance(point, cell)
      if best is none or (distance, counts[index]) < (best_distance, best_count) {
        (best, best_distance, best_count) = (cell, distance, counts[index])
      }
    }
  }

  best
}

pub spec fn has_stream_within(
  grid: Grid,
  counts: [u32],
  min_area: F64,
  point: Cell,
  radius: F64,
) -> Bool {
  any cell: Cell {
    grid.contains(cell)
      and drains_enough(grid, counts, min_area, index_at(grid, cell))
      and is_within(grid, point, radius, cell)
  }
}

// The point moved to a stream within the radius, by the distance that's given.
spec fn Snap.is_to_stream(
  self,
  grid: Grid,
  counts: [u32],
  min_area: F64,
  point: Cell,
  radius: F64,
) -> Bool {
  @from == point
    and grid.contains(@to)
    and drains_enough(grid, counts, min_area, index_at(grid, @to))
    and is_within(grid, point, radius, @to)
    and @distance <= radius
    and @distance == min(float_separation(point, @to).sqrt() * grid.cell_size, radius)
}

// It did, and no stream cell on the whole map was a better choice.
spec fn Snap.is_to_nearest(
  self,
  grid: Grid,
  counts: [u32],
  min_area: F64,
  point: Cell,
  radius: F64,
) -> Bool {
  @is_to_stream(grid, counts, min_area, point, radius) and every other: Cell {
    if grid.contains(other) and drains_enough(grid, counts, min_area, index_at(grid, other)) {
      is_no_worse(grid, counts, point, @to, other)
    }
  }
}

// This has its own figure for rounding, so that it checks the code's.
spec fn is_within(grid: Grid, point: Cell, radius: F64, cell: Cell) -> Bool {
  most_cells = radius / grid.cell_size * (1.0 + 1e-12)
  float_separation(point, cell) <= most_cells * most_cells
}

spec fn float_separation(a: Cell, b: Cell) -> F64 {
  if 0 <= separation(a, b) < 1 << 63 { F64(separation(a, b)) } else { F64.infinity() }
}

// Whether a cell is on a stream, and within reach of the point.
spec fn is_choice(
  grid: Grid,
  counts: [u32],
  min_area: F64,
  point: Cell,
  reach: Int,
  cell: Cell,
) -> Bool {
  grid.contains(cell)
    and is_in_square(point, reach, cell)
    and drains_enough(grid, counts, min_area, index_at(grid, cell))
}

spec fn is_in_square(point: Cell, reach: Int, cell: Cell) -> Bool {
  -reach <= cell.column - point.column <= reach and -reach <= cell.row - point.row <= reach
}

// Whether `a` is nearer to the point than `b`, or else drains less, or else is no later, row by
// row.
spec fn is_no_worse(grid: Grid, counts: [u32], point: Cell, a: Cell, b: Cell) -> Bool {
  (a_count, b_count) = (counts.get(index_at(grid, a)) else 0, counts.get(index_at(grid, b)) else 0)
  if separation(point, a) != separation(point, b) {
    return separation(point, a) < separation(point, b)
  }

  if a_count != b_count { return a_count < b_count }
  a.row < b.row or a.row == b.row and a.column <= b.column
}

spec fn separation(a: Cell, b: Cell) -> Int {
  (a.column - b.column) * (a.column - b.column) + (a.row - b.row) * (a.row - b.row)
}

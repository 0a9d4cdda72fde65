// How far a point, or the end of a culvert, may move.

import ./grid { Cell, Grid, rounding, squared_distance }

pub type Radius {
  // As the caller gave it.
  pub readonly length: F64,
  // The same in cells, with an allowance for rounding.
  pub readonly cells: F64,
}

pub fn Radius.new(grid: Grid, length: F64) -> Radius {
  Radius { length, cells: length / grid.cell_size * (1.0 + rounding) }
}

// Whether the middle of one cell is within the radius of the other's.
pub fn Radius.reaches(self, from: Cell, to: Cell) -> Bool {
  F64(squared_distance(from, to)) <= @cells * @cells
}

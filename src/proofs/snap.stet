// Why searching a square, in whole numbers, finds what's nearest within a radius that's a float.

part of snap

// The search leaves out no cell that's within the radius.
spec fn Search.covers_radius(self, grid: Grid) -> Bool {
  identical(@radius.cells, @radius.length / grid.cell_size * (1.0 + 1e-12)) and every cell: Cell {
    if grid.contains(cell) and is_within(grid, @point, @radius.length, cell) {
      @left <= cell.column < @right and @top <= cell.row < @bottom
    }
  }
}

spec fn is_in_square(point: Cell, reach: Int, cell: Cell) -> Bool {
  -reach <= cell.column - point.column <= reach and -reach <= cell.row - point.row <= reach
}

// This is why the nearest stream cell within the radius is the nearest on the whole map.
proof fn nearer_is_within(grid: Grid, point: Cell, radius: F64, cell: Cell) {
  require grid.contains(point), grid.contains(cell), is_within(grid, point, radius, cell)
  claim every other: Cell {
    if grid.contains(other) and separation(point, other) <= separation(point, cell) {
      is_within(grid, point, radius, other)
    }
  } by {
    separation_fits(grid, point, cell)
    floats_keep_order(separation(point, other), separation(point, cell))
  }
}

proof fn separation_fits(grid: Grid, a: Cell, b: Cell) {
  require grid.contains(a), grid.contains(b)
  claim 0 <= separation(a, b) < 1 << 63

  prove grid.columns < 1 << 31 and grid.rows < 1 << 31
}

proof fn floats_keep_order(less: Int, more: Int) {
  require 0 <= less <= more < 1 << 63
  claim F64(less) <= F64(more)
}

proof fn square_holds_circle(grid: Grid, point: Cell, cell: Cell, most_cells: F64) {
  require grid.contains(point),
    grid.contains(cell),
    most_cells >= 0.0,
    float_separation(point, cell) <= most_cells * most_cells
  claim is_in_square(point, most_cells.ceil().to_int_clamped(0, grid.columns + grid.rows), cell)

  separation_fits(grid, point, cell)
  limit = grid.columns + grid.rows
  side_is_reached((cell.column - point.column).abs(), separation(point, cell), most_cells, limit)
  side_is_reached((cell.row - point.row).abs(), separation(point, cell), most_cells, limit)
}

proof fn side_is_reached(side: Int, squared: Int, most_cells: F64, limit: Int) {
  require 0 <= side <= limit <= 1 << 33,
    side * side <= squared < 1 << 63,
    most_cells >= 0.0,
    F64(squared) <= most_cells * most_cells
  claim side <= most_cells.ceil().to_int_clamped(0, limit)

  ceiling_reaches(side, most_cells, limit)
}

proof fn ceiling_reaches(side: Int, most_cells: F64, limit: Int) {
  require 0 <= side <= limit <= 1 << 33, F64(side) - 0.5 <= most_cells
  claim side <= most_cells.ceil().to_int_clamped(0, limit)
}

// Why searching a square, in whole numbers, finds what's nearest within a radius that's a float.

part of snap

proof fn separation_fits(grid: Grid, a: Cell, b: Cell) {
  require grid.contains(a), grid.contains(b)
  claim 0 <= separation(a, b) < 1 << 63

  prove grid.columns < 1 << 31 and grid.rows < 1 << 31
}

proof fn floats_keep_order(less: Int, more: Int) {
  require 0 <= less <= more < 1 << 63
  claim F64(less) <= F64(more)
}

proof fn square_holds_circle(grid: Grid, point: Cell, cell: Cell, most_cells: F64) {
  require grid.contains(point),
    grid.contains(cell),
    most_cells >= 0.0,
    float_separation(point, cell) <= most_cells * most_cells
  claim is_in_square(point, most_cells.ceil().to_int_clamped(0, grid.columns + grid.rows), cell)

  separation_fits(grid, point, cell)
  limit = grid.columns + grid.rows
  side_is_reached((cell.column - point.column).abs(), separation(point, cell), most_cells, limit)
  side_is_reached((cell.row - point.row).abs(), separation(point, cell), most_cells, limit)
}

proof fn side_is_reached(side: Int, square: Int, most_cells: F64, limit: Int) {
  require 0 <= side <= limit <= 1 << 33,
    side * side <= square < 1 << 63,
    most_cells >= 0.0,
    F64(square) <= most_cells * most_cells
  claim side <= most_cells.ceil().to_int_clamped(0, limit)

  ceiling_reaches(side, most_cells, limit)
}

proof fn ceiling_reaches(side: Int, most_cells: F64, limit: Int) {
  require 0 <= side <= limit <= 1 << 33, F64(side) - 0.5 <= most_cells
  claim side <= most_cells.ceil().to_int_clamped(0, limit)
}

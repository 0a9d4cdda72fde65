// The distance to a pipe in exact numbers, and why comparing such distances finds the nearest.

part of snap

spec data Fraction { top: Int, bottom: Int }

spec fn Fraction.is_under(self, other: Fraction) -> Bool {
  @top * other.bottom < other.top * @bottom
}

spec fn SquaredDistance.is_exactly(self, exact: Fraction) -> Bool {
  @top == exact.top and @bottom == exact.bottom
}

spec fn Pipe.is_measured(self, grid: Grid, counts: [u32], point: Cell) -> Bool {
  @distance.is_exactly(pipe_separation(grid, point, @inlet))
    and counts.get(index_at(grid, @inlet)) == @count
}

spec fn pipe_separation(grid: Grid, point: Cell, inlet: Cell) -> Fraction {
  claim result.bottom > 0

  outlet = step(grid, index_at(grid, inlet), :pipe)
  if not (0 <= outlet < grid.kinds.size) { return Fraction { top: 0, bottom: 1 } }
  line_separation(point, inlet, grid.cell_at(outlet))
}

spec fn line_separation(point: Cell, a: Cell, b: Cell) -> Fraction {
  claim result.bottom > 0

  (across, down) = (b.column - a.column, b.row - a.row)
  along = (point.column - a.column) * across + (point.row - a.row) * down
  aside = (point.column - a.column) * down - (point.row - a.row) * across
  if along <= 0 { return Fraction { top: separation(point, a), bottom: 1 } }
  if along >= separation(a, b) { return Fraction { top: separation(point, b), bottom: 1 } }
  Fraction { top: aside * aside, bottom: separation(a, b) }
}

proof fn fractions_keep_order(a: Fraction, b: Fraction, c: Fraction) {
  require a.bottom > 0, b.bottom > 0, c.bottom > 0
  claim if not b.is_under(a) and not c.is_under(b) {
    not c.is_under(a) and a.is_under(c) == (a.is_under(b) or b.is_under(c))
  }
}

proof fn pipes_keep_order(grid: Grid, counts: [u32], point: Cell, a: Cell, b: Cell, c: Cell) {
  claim if is_no_worse_pipe(grid, counts, point, a, b)
      and is_no_worse_pipe(grid, counts, point, b, c) {
    is_no_worse_pipe(grid, counts, point, a, c)
  }
}

// Comparing the nearest pipe with the nearest stream cell settles it for all the others.
proof fn nearest_pipe_decides(grid: Grid, counts: [u32], point: Cell, inlet: Cell, nearest: Cell) {
  claim every other: Cell {
    if passes_nearer(grid, point, inlet, nearest)
        and is_no_worse(grid, counts, point, nearest, other) {
      passes_nearer(grid, point, inlet, other)
    }
  }

  claim every other: Cell {
    if is_no_worse_pipe(grid, counts, point, inlet, other)
        and passes_nearer(grid, point, other, nearest) {
      passes_nearer(grid, point, inlet, nearest)
    }
  } by {
    fractions_keep_order(
      pipe_separation(grid, point, inlet),
      pipe_separation(grid, point, other),
      Fraction { top: separation(point, nearest), bottom: 1 },
    )
  }
}

proof fn pipe_is_no_nearer_than_zero(grid: Grid, point: Cell, inlet: Cell) {
  claim pipe_separation(grid, point, inlet).top >= 0

  spec outlet = step(grid, index_at(grid, inlet), :pipe)
  if 0 <= outlet < grid.kinds.size {
    spec b = grid.cell_at(outlet)
    square_is_not_negative(
      (point.column - inlet.column) * (b.row - inlet.row)
        - (point.row - inlet.row) * (b.column - inlet.column)
    )
  }
}

proof fn square_is_not_negative(n: Int) { claim n * n >= 0 }

import sim
import ./surveys { Landscape }

fn apart(a: Cell, b: Cell) -> F64 {
  10.0 * F64((a.column - b.column).pow(2) + (a.row - b.row).pow(2)).sqrt()
}

// Tries every cell against every end.
fn plain_move(grid: Grid, ends: [Cell], from: Cell, radius: F64) -> Snap? {
  to = try List
    .filled_by(grid.size(), index => grid.cell_at(index))
    .filter(cell => grid.contains(cell) and grid.kinds[grid.index_of(cell)] == :surveyed)
    .filter(cell => apart(from, cell) <= radius)
    .filter(cell => ends.all(other => other == from or apart(from, cell) < apart(other, cell)))
    .min_by(cell => (grid.ground[grid.index_of(cell)], apart(from, cell), cell.row, cell.column))
  Snap { from, to, distance: apart(from, to) }
}

test "each end moves where a plain search puts it" (landscape: Landscape, seed: Int) {
  grid = surveys.generated(landscape, seed, 16).grid()
  cells = List.filled_by(Sim.below(24), _ => Cell {
    column: Sim.below(grid.columns),
    row: Sim.below(grid.rows),
  })

  distinct = Set.of(cells).keys()
  ends = distinct[..distinct.size / 2 * 2]
  culverts = ends.chunks(2).map(pair => Culvert { a: pair[0], b: pair[1] })

  for radius in [0.0, 10.0, 20.0, F64(Sim.below(60)), F64.infinity()] {
    moves = ends.map(end => plain_move(grid, ends, end, radius))
    placements = place(grid, culverts, radius) catch error {
      at = moves.find_where(move => move is none) else panic("every end has a cell to take")
      expect error == :no_surveyed_cell(at / 2, ends[at])
      continue
    }

    expect placements.size == culverts.size
    for at, placed in placements {
      expect moves[2 * at] == placed.a and moves[2 * at + 1] == placed.b
    }
  }
}

const across = Culvert { a: Cell { column: 0, row: 0 }, b: Cell { column: 7, row: 0 } }

test "ground that's exactly the radius away is taken, though 3 * 0.1 rounds up" {
  grid = Grid.new(8, 1, 0.1, [4.0, 3.0, 2.0, 1.0, 5.0, 5.0, 5.0, 5.0], none)
  expect place(grid, [across], 0.3)[0].a
    == Snap { from: across.a, to: Cell { column: 3, row: 0 }, distance: 0.3 }
  expect place(grid, [across], 0.299_999_999)[0].a.to.column == 2
}

test "minus zero is no lower than zero" {
  grid = Grid.new(8, 1, 1.0, [0.0, -0.0, 1.0, 1.0, 1.0, 1.0, 1.0, 1.0], none)
  expect place(grid, [across], 2.0)[0].a.to == across.a
}

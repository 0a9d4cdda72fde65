import sim
import ./surveys { Landscape }

fn apart(a: Cell, b: Cell) -> F64 {
  10.0 * F64((a.column - b.column).pow(2) + (a.row - b.row).pow(2)).sqrt()
}

// The cells that can be reached from `start` by steps onto `ground`, none of which climbs.
fn below(grid: Grid, start: Cell, ground: [Cell]) -> List<Cell> {
  var reached: List<Cell> = [start], done = 0
  while done < reached.size {
    from = reached[done]
    for to in ground {
      if apart(from, to) < 15.0 and height(grid, to) <= height(grid, from) {
        reached.push_unique(to)
      }
    }

    done += 1
  }

  reached
}

fn height(grid: Grid, cell: Cell) -> F32 { grid.ground[grid.index_of(cell)] }

fn surveyed_cells(grid: Grid) -> List<Cell> {
  List
    .filled_by(grid.size(), index => grid.cell_at(index))
    .filter(cell => grid.contains(cell) and grid.kinds[grid.index_of(cell)] == :surveyed)
}

// Tries every cell against every end.
fn plain_move(grid: Grid, ends: [Cell], from: Cell, radius: F64) -> Snap? {
  own = surveyed_cells(grid)
    .filter(cell => apart(from, cell) <= radius)
    .filter(cell => ends.all(other => other == from or apart(from, cell) < apart(other, cell)))
  choices = if own.has(from) { below(grid, from, own) } else { own }
  to = try choices.min_by(cell => (height(grid, cell), apart(from, cell), cell.row, cell.column))
  Snap { from, to, distance: apart(from, to) }
}

// An even number of different cells, which may have no data.
fn scattered_ends(grid: Grid) -> List<Cell> {
  cells = List.filled_by(Sim.below(24), _ => Cell {
    column: Sim.below(grid.columns),
    row: Sim.below(grid.rows),
  })

  distinct = Set.of(cells).keys()
  distinct[..distinct.size / 2 * 2]
}

fn paired(ends: [Cell]) -> List<Culvert> {
  ends.chunks(2).map(pair => Culvert { a: pair[0], b: pair[1] })
}

test "each end moves where a plain search puts it" (landscape: Landscape, seed: Int) {
  grid = surveys.generated(landscape, seed, 16).grid()
  ends = scattered_ends(grid)
  culverts = paired(ends)

  for radius in [0.0, 10.0, 20.0, F64(Sim.below(60)), F64.infinity()] {
    moves = ends.map(end => plain_move(grid, ends, end, radius))
    (placements, _) = place(grid, culverts, radius) catch error {
      at = moves.find_where(move => move is none) else panic("every end has a cell to take")
      expect error == :no_surveyed_cell(at / 2, ends[at])
      continue
    }

    expect placements.size == culverts.size
    for at, placed in placements {
      expect moves[2 * at] == placed.a and moves[2 * at + 1] == placed.b
    }
  }
}

// This is the harm alone. It knows nothing of the radius, the other ends or which cell is best.
test "an end that's given on surveyed ground never has to climb to get where it moves" (
  landscape: Landscape,
  seed: Int,
) {
  survey = surveys.generated(landscape, seed, 12).piped(seed)
  grid = survey.grid()
  for radius in [F64(Sim.below(60)), F64.infinity()] {
    for move in place(grid, survey.pipes, radius).0.flat_map(ends => [ends.a, ends.b]) {
      expect below(grid, move.from, surveyed_cells(grid)).has(move.to)
    }
  }
}

const across = Culvert { a: Cell { column: 0, row: 0 }, b: Cell { column: 7, row: 0 } }

test "ground that's exactly the radius away is taken, though 3 * 0.1 rounds up" {
  grid = Grid.new(8, 1, 0.1, [4.0, 3.0, 2.0, 1.0, 5.0, 5.0, 5.0, 5.0], none)
  expect place(grid, [across], 0.3).0[0].a
    == Snap { from: across.a, to: Cell { column: 3, row: 0 }, distance: 0.3 }
  expect place(grid, [across], 0.299_999_999).0[0].a.to.column == 2
}

test "minus zero is no lower than zero" {
  grid = Grid.new(8, 1, 1.0, [0.0, -0.0, 1.0, 1.0, 1.0, 1.0, 1.0, 1.0], none)
  expect place(grid, [across], 2.0).0[0].a.to == across.a
}

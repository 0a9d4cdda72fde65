// Checks the culverts that the caller gives, and moves each end onto low ground.

import ./grid { Cell, Grid, squared_distance }
import ./snap { Snap, radius_in_cells, reach_of }

// A pipe that joins two cells. The ends can be in either order.
pub data Culvert { a: Cell, b: Cell }

// Where each end of a culvert moved.
pub data Placement { a: Snap, b: Snap }

// Why the culverts were refused. `culvert` is the position in the list of the first that's at
// fault.
pub type CulvertError =
  | bad_radius
  | outside_grid(culvert: Size, end: Cell)
  | repeated_end(culvert: Size, end: Cell)
  | no_surveyed_cell(culvert: Size, end: Cell)

CulvertError is Shown {
  fn text(self) -> Text {
    match self {
      :bad_radius => "the radius that a culvert's ends move within must be zero or more"
      :outside_grid(culvert, end) => "{name_end(culvert, end)} is outside the grid"
      :repeated_end(culvert, end) => "{name_end(culvert, end)} repeats an earlier end"
      :no_surveyed_cell(culvert, end) => "{name_end(culvert, end)} has no surveyed cell to take"
    }
  }
}

fn name_end(culvert: Size, end: Cell) -> Text {
  "the end of culvert {culvert} at column {end.column}, row {end.row}"
}

// An end only takes a cell that's nearer to it than to any other, so no two come to the same one.
pub fn place(grid: Grid, culverts: [Culvert], radius: F64) -> List<Placement> fails CulvertError {
  claim if succeeds { radius >= 0.0 and are_placed_from(result, culverts) }

  if not (radius >= 0.0) { fail :bad_radius }

  ends = List.filled_by(2 * culverts.size, at => if at % 2 == 0 {
    culverts[at / 2].a
  } else {
    culverts[at / 2].b
  })

  by_row = ends.filter(end => grid.contains(end)).sorted_by(end => end.row)

  var seen = Set<Cell>(), moves = List<Snap>()
  for at, end in ends {
    invariant moves.size == at and every k, move in moves { move.from == ends[k] }

    culvert = at / 2
    if not grid.contains(end) { fail :outside_grid(culvert, end) }
    if not seen.add(end) { fail :repeated_end(culvert, end) }

    rivals = others_near(by_row, end, 2 * reach_of(grid, radius))
    to = lowest_ground(grid, end, radius, rivals) else fail :no_surveyed_cell(culvert, end)
    moves.push(Snap.within(grid, end, to, radius))
  }

  List.filled_by(culverts.size, at => Placement { a: moves[2 * at], b: moves[2 * at + 1] })
}

// The placements are those of the caller's culverts, in the caller's order.
pub spec fn are_placed_from(placements: [Placement], culverts: [Culvert]) -> Bool {
  placements.size == culverts.size and every at, ends in placements {
    ends.a.from == culverts[at].a and ends.b.from == culverts[at].b
  }
}

// The other ends that are at most `reach` columns and rows from this one.
fn others_near(by_row: [Cell], end: Cell, reach: Int) -> List<Cell> {
  first = by_row.partition_point(other => other.row < end.row - reach)
  last = by_row.partition_point(other => other.row <= end.row + reach)
  by_row[first..last].filter(other => other != end and (other.column - end.column).abs() <= reach)
}

// The lowest surveyed cell within the radius that's nearer to `end` than to each of its rivals.
// Ties go to the nearest, and then to the first.
fn lowest_ground(grid: Grid, end: Cell, radius: F64, rivals: [Cell]) -> Cell? {
  (most_cells, reach) = (radius_in_cells(grid, radius), reach_of(grid, radius))
  var best: Cell? = none, best_key = (F32.infinity(), 0)
  for row in max(end.row - reach, 0)..min(end.row + reach + 1, grid.rows) {
    for column in max(end.column - reach, 0)..min(end.column + reach + 1, grid.columns) {
      cell = Cell { column, row }
      (index, square) = (grid.index_of(cell), squared_distance(end, cell))
      if grid.kinds[index] != :surveyed or F64(square) > most_cells * most_cells { continue }

      key = (grid.ground[index], square)
      if key < best_key and rivals.all(rival => square < squared_distance(rival, cell)) {
        (best, best_key) = (cell, key)
      }
    }
  }

  best
}

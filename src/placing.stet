// Checks the culverts that the caller gives, and moves each end onto low ground.

part leeway, proofs/placing

import ./grid { Cell, Direction, Grid, Kind, eight_neighbors, index_at, squared_distance }
import ./snap { Snap }
import ./territories { share_out }

// A pipe that joins two cells. The ends can be in either order.
pub data Culvert { a: Cell, b: Cell }

// Where each end of a culvert moved.
pub data Placement { a: Snap, b: Snap }

// Why the culverts were refused. `culvert` is the position in the list of the first that's at
// fault.
pub type CulvertError =
  | bad_radius
  | outside_grid(culvert: Size, end: Cell)
  | repeated_end(culvert: Size, end: Cell)
  | no_surveyed_cell(culvert: Size, end: Cell)

CulvertError is Shown {
  fn text(self) -> Text {
    match self {
      :bad_radius => "the radius that a culvert's ends move within must be zero or more"
      :outside_grid(culvert, end) => "{name_end(culvert, end)} is outside the grid"
      :repeated_end(culvert, end) => "{name_end(culvert, end)} repeats an earlier end"
      :no_surveyed_cell(culvert, end) => "{name_end(culvert, end)} has no surveyed cell to take"
    }
  }
}

fn name_end(culvert: Size, end: Cell) -> Text {
  "the end of culvert {culvert} at column {end.column}, row {end.row}"
}

// An end only takes a cell that's nearer to it than to any other, so no two come to the same one.
pub fn place(grid: Grid, culverts: [Culvert], radius: F64) -> (List<Placement>, Leeway)
    fails CulvertError {
  claim if succeeds { radius >= 0.0 and are_placed_from(result.0, culverts) }
  claim if succeeds { no_end_climbs(result.0, grid) }

  if not (radius >= 0.0) { fail :bad_radius }

  ends = List.filled_by(2 * culverts.size, at => if at % 2 == 0 {
    culverts[at / 2].a
  } else {
    culverts[at / 2].b
  })

  territories = share_out(grid, Set.of(ends.filter(end => grid.contains(end))).keys(), radius)
  check_ends(grid, ends, territories)

  moves = move_ends(grid, ends, territories, radius)
  placements = List.filled_by(culverts.size, at => Placement {
    a: moves[2 * at].snap,
    b: moves[2 * at + 1].snap,
  })

  (placements, Leeway.of(grid, moves, territories))
}

// Refuses the first end that's at fault. Each culvert has two in the list, one after the other.
fn check_ends(grid: Grid, ends: [Cell], territories: Map<Cell, List<u32>>) fails CulvertError {
  var seen = Set<Cell>()
  for at, end in ends {
    culvert = at / 2
    if not grid.contains(end) { fail :outside_grid(culvert, end) }
    if not seen.add(end) { fail :repeated_end(culvert, end) }

    // An end on surveyed ground can stay there, and one on missing data can take any of these.
    if not territories[end].any(index => grid.kinds[index] == :surveyed) {
      fail :no_surveyed_cell(culvert, end)
    }
  }
}

// Where an end moved, and whether a wider survey could send it somewhere else.
data Move { snap: Snap, could_change: Bool }

// The ends have to have passed `check_ends`.
fn move_ends(
  grid: Grid,
  ends: [Cell],
  territories: Map<Cell, List<u32>>,
  radius: F64,
) -> List<Move> {
  claim result.size == ends.size and every at, move in result { move.snap.from == ends[at] }
  claim every move in result { is_level_or_downhill(move.snap, grid) }

  var moves = List<Move>(), is_open = List.filled(grid.size(), false)
  for at, end in ends {
    invariant moves.size == at and every k, move in moves { move.snap.from == ends[k] }

    reach = reach_from(grid, grid.index_of(end), territories[end], edit is_open)
    to = reach.choices.min_by(index => rank(grid, end, index))
      else panic("an end that was checked has a choice")

    // Missing data could turn out to be lower ground, or a way to some.
    snap = Snap.within(grid, end, grid.cell_at(to), radius)
    moves.push(Move { snap, could_change: reach.meets_missing_data })
  }

  moves
}

// The part of its territory that an end can get to.
data Reach {
  // The surveyed cells.
  choices: List<u32>,
  // Whether it's given on missing data, or could step onto some from one of those cells.
  meets_missing_data: Bool,
}

// Takes every step from `start` that doesn't climb. An end that's given on missing data has no
// height to keep below, so it can get to all of its territory. `is_open` is scratch space, which is
// all false before and after.
fn reach_from(grid: Grid, start: Int, territory: [u32], edit is_open: [Bool]) -> Reach {
  claim if grid.kinds.get(start) == Kind.surveyed {
    is_descent(result.choices, grid.kinds, grid.ground, grid.columns, start)
  }

  if grid.kinds[start] != :surveyed {
    choices = territory.filter(index => grid.kinds[index] == :surveyed)
    return Reach { choices, meets_missing_data: true }
  }

  for index in territory { is_open[index] = index != start }

  var reached: List<u32> = [u32(start)], done = 0, meets_missing_data = false
  while reached.get(done) is some(index) {
    // The prover finds this itself, but it's why an end never climbs.
    invariant is_descent(reached, grid.kinds, grid.ground, grid.columns, start)
    invariant every each in reached { grid.kinds.get(each) == Kind.surveyed }

    done += 1
    for way in eight_neighbors {
      invariant 0 < done <= reached.size and reached[done - 1] == index

      neighbor = grid.neighbor(index, way)
      if not is_open[neighbor] { continue }

      if grid.kinds[neighbor] != :surveyed {
        meets_missing_data = true
      } else if grid.ground[neighbor] <= grid.ground[index] {
        is_open[neighbor] = false
        reached.push(u32(neighbor))
      }
    }
  }

  for index in territory { is_open[index] = false }
  Reach { choices: reached, meets_missing_data }
}

// An end takes the lowest of its choices. Ties go to the nearest, and then to the first.
fn rank(grid: Grid, end: Cell, index: Int) -> (F32, Int, Int) {
  (grid.ground[index], squared_distance(end, grid.cell_at(index)), index)
}

// The placements are those of the caller's culverts, in the caller's order.
pub spec fn are_placed_from(placements: [Placement], culverts: [Culvert]) -> Bool {
  placements.size == culverts.size and every at, ends in placements {
    ends.a.from == culverts[at].a and ends.b.from == culverts[at].b
  }
}

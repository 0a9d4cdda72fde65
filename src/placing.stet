// Checks the culverts that the caller gives, and moves each end onto low ground.

part proofs/placing

import ./grid { Cell, Direction, Grid, Kind, index_at, squared_distance }
import ./snap { Snap }
import ./territories

// A pipe that joins two cells. The ends can be in either order.
pub data Culvert { a: Cell, b: Cell }

// Where each end of a culvert moved.
pub data Placement { a: Snap, b: Snap }

// The culverts that a wider survey could lay another way, by moving either end.
pub data Leeway {
  // The indexes where their ends are now.
  ends: Set<Int> = Set(),
  // Those, and each other index on the map that one of their ends might then take.
  sites: List<u32> = [],
}

// Why the culverts were refused. `culvert` is the position in the list of the first that's at
// fault.
pub type CulvertError =
  | bad_radius
  | outside_grid(culvert: Size, end: Cell)
  | repeated_end(culvert: Size, end: Cell)
  | no_surveyed_cell(culvert: Size, end: Cell)

CulvertError is Shown {
  fn text(self) -> Text {
    match self {
      :bad_radius => "the radius that a culvert's ends move within must be zero or more"
      :outside_grid(culvert, end) => "{name_end(culvert, end)} is outside the grid"
      :repeated_end(culvert, end) => "{name_end(culvert, end)} repeats an earlier end"
      :no_surveyed_cell(culvert, end) => "{name_end(culvert, end)} has no surveyed cell to take"
    }
  }
}

fn name_end(culvert: Size, end: Cell) -> Text {
  "the end of culvert {culvert} at column {end.column}, row {end.row}"
}

// An end only takes a cell that's nearer to it than to any other, so no two come to the same one.
pub fn place(grid: Grid, culverts: [Culvert], radius: F64) -> (List<Placement>, Leeway)
    fails CulvertError {
  claim if succeeds { radius >= 0.0 and are_placed_from(result.0, culverts) }
  claim if succeeds { never_climb(result.0, grid) }

  if not (radius >= 0.0) { fail :bad_radius }

  ends = List.filled_by(2 * culverts.size, at => if at % 2 == 0 {
    culverts[at / 2].a
  } else {
    culverts[at / 2].b
  })

  shares =
    territories.share_out(grid, Set.of(ends.filter(end => grid.contains(end))).keys(), radius)

  var seen = Set<Cell>(), moves = List<Snap>(), loose = Set<Cell>()
  var is_open = List.filled(grid.size(), false)
  for at, end in ends {
    invariant moves.size == at and every k, move in moves { move.from == ends[k] }
    invariant every move in moves { never_climbs(move, grid) }

    culvert = at / 2
    if not grid.contains(end) { fail :outside_grid(culvert, end) }
    if not seen.add(end) { fail :repeated_end(culvert, end) }

    reached = reach_from(grid, grid.index_of(end), shares[end], edit is_open)
    choices = reached.filter(index => grid.kinds[index] == :surveyed)
    to = choices.min_by(index => rank(grid, end, index)) else fail :no_surveyed_cell(culvert, end)
    prove if grid.kinds[index_at(grid, end)] == :surveyed {
      is_descent(reached, grid.kinds, grid.ground, grid.columns, index_at(grid, end))
        and reached.has(to)
    }

    moves.push(Snap.within(grid, end, grid.cell_at(to), radius))

    // Any ground that it reached with no elevation could turn out to be lower.
    if choices.size < reached.size { loose.add(end) }
  }

  placements =
    List.filled_by(culverts.size, at => Placement { a: moves[2 * at], b: moves[2 * at + 1] })
  (placements, Leeway.of(grid, placements, loose, shares))
}

// The cells of its territory that an end can get to from `start` without climbing. It goes no
// further than the first step onto missing data. One that's given on missing data has no height to
// keep below, so it can get to them all. `is_open` is scratch space, which is all false before and
// after.
fn reach_from(grid: Grid, start: Int, territory: [u32], edit is_open: [Bool]) -> List<u32> {
  claim if grid.kinds.get(start) == Kind.surveyed {
    is_descent(result, grid.kinds, grid.ground, grid.columns, start)
  }

  if grid.kinds[start] != :surveyed { return copy territory }

  for index in territory { is_open[index] = index != start }

  var reached: List<u32> = [u32(start)], done = 0
  while reached.get(done) is some(index) {
    // The prover finds this itself, but it's why an end never climbs.
    invariant is_descent(reached, grid.kinds, grid.ground, grid.columns, start)

    done += 1
    if grid.kinds[index] != :surveyed { continue }

    for way in Direction.all[..Int(Direction.pipe)] {
      invariant 0 < done <= reached.size and reached[done - 1] == index

      neighbor = grid.neighbor(index, way)
      if is_open[neighbor] and grid.ground[neighbor] <= grid.ground[index] {
        is_open[neighbor] = false
        reached.push(u32(neighbor))
      }
    }
  }

  for index in territory { is_open[index] = false }
  reached
}

// An end takes the lowest of its choices. Ties go to the nearest, and then to the first.
fn rank(grid: Grid, end: Cell, index: Int) -> (F32, Int, Int) {
  (grid.ground[index], squared_distance(end, grid.cell_at(index)), index)
}

// `loose` has each end that could move, by the cell where it was given.
fn Leeway.of(
  grid: Grid,
  placements: [Placement],
  loose: Set<Cell>,
  shares: Map<Cell, List<u32>>,
) -> Leeway {
  var leeway = Leeway {}
  for Placement { a, b } in placements {
    if not loose.has(a.from) and not loose.has(b.from) { continue }

    for move in [a, b] {
      to = grid.index_of(move.to)
      leeway.ends.add(to)
      if loose.has(move.from) {
        leeway.sites.extend(shares[move.from].filter(index => could_take(grid, move, index)))
      } else {
        leeway.sites.push(u32(to))
      }
    }
  }

  leeway
}

// Whether a step is through a pipe that a wider survey could take away.
pub fn Leeway.could_cut(self, index: Int, way: Direction) -> Bool {
  way == :pipe and @ends.has(index)
}

// More survey only adds to the choices of an end that's given on surveyed ground, so that never
// takes a worse cell. One that's given on missing data might, once it has a height to keep below.
fn could_take(grid: Grid, move: Snap, index: Int) -> Bool {
  is_no_worse = rank(grid, move.from, index) <= rank(grid, move.from, grid.index_of(move.to))
  grid.is_on_map(index) and (is_no_worse or grid.kinds[grid.index_of(move.from)] != :surveyed)
}

// The placements are those of the caller's culverts, in the caller's order.
pub spec fn are_placed_from(placements: [Placement], culverts: [Culvert]) -> Bool {
  placements.size == culverts.size and every at, ends in placements {
    ends.a.from == culverts[at].a and ends.b.from == culverts[at].b
  }
}

// Each end that was given on surveyed ground can get to where it moved without climbing.
pub spec fn never_climb(placements: [Placement], grid: Grid) -> Bool {
  every ends in placements { never_climbs(ends.a, grid) and never_climbs(ends.b, grid) }
}

// Works out where the culverts could lie in a wider survey.

part of placing

// The culverts that a wider survey could lay another way, by moving either end.
pub data Leeway {
  // The indexes where their ends are now.
  ends: Set<Int> = Set(),
  // Those, and each other index on the map that one of their ends might then take.
  sites: List<u32> = [],
}

// Each culvert has two moves in the list, one after the other.
fn Leeway.of(grid: Grid, moves: [Move], territories: Map<Cell, List<u32>>) -> Leeway {
  var leeway = Leeway {}
  for pair in moves.chunks(2) {
    if not pair.any(move => move.could_change) { continue }

    for Move { snap, could_change } in pair {
      to = grid.index_of(snap.to)
      leeway.ends.add(to)
      if could_change {
        leeway.sites.extend(territories[snap.from].filter(index => could_take(grid, snap, index)))
      } else {
        leeway.sites.push(u32(to))
      }
    }
  }

  leeway
}

// Whether a step is through a pipe that a wider survey could take away.
pub fn Leeway.could_cut(self, index: Int, way: Direction) -> Bool {
  way == :pipe and @ends.has(index)
}

// More survey only adds to the choices of an end that's given on surveyed ground, so that never
// takes a worse cell. One that's given on missing data might, once it has a height to keep below.
fn could_take(grid: Grid, move: Snap, index: Int) -> Bool {
  is_no_worse = rank(grid, move.from, index) <= rank(grid, move.from, grid.index_of(move.to))
  grid.is_on_map(index) and (is_no_worse or grid.kinds[grid.index_of(move.from)] != :surveyed)
}

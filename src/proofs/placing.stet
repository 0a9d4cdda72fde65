// What it means for an end to move without climbing.

part of placing

// Each end that was given on surveyed ground can get to where it moved without climbing.
pub spec fn no_end_climbs(placements: [Placement], grid: Grid) -> Bool {
  every ends in placements {
    is_level_or_downhill(ends.a, grid) and is_level_or_downhill(ends.b, grid)
  }
}

spec fn is_level_or_downhill(move: Snap, grid: Grid) -> Bool {
  (start, end) = (index_at(grid, move.from), index_at(grid, move.to))
  if grid.kinds.get(start) == Kind.surveyed {
    leads_down(grid.kinds, grid.ground, grid.columns, start, end)
  }
}

spec fn leads_down(kinds: [Kind], ground: [F32], columns: Int, start: Int, end: Int) -> Bool {
  any reached: List<u32> {
    is_descent(reached, kinds, ground, columns, start) and any index in reached { index == end }
  }
}

// The first index is `start`, and each other is one step from an earlier one.
spec fn is_descent(reached: [u32], kinds: [Kind], ground: [F32], columns: Int, start: Int) -> Bool {
  reached.size > 0 and reached[0] == start and every k in 1..reached.size {
    any j in 0..k { is_step_down(kinds, ground, columns, reached[j], reached[k]) }
  }
}

// A step from a surveyed cell to one of the eight around it, which is no higher.
spec fn is_step_down(kinds: [Kind], ground: [F32], columns: Int, from: Int, to: Int) -> Bool {
  kinds.get(from) == Kind.surveyed
    and ground.get(from) is some(top)
    and ground.get(to) is some(foot)
    and foot <= top
    and any way: Direction { to == from + way.rows * (columns + 2) + way.columns }
}

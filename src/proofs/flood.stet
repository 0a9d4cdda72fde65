// What holds while the flood runs, and why it reaches every cell.

part of flood

spec fn Flood.is_taken(self, i: Int) -> Bool { 0 <= i < @stages.size and @stages[i] == :taken }

spec fn Flood.is_way_out(self, grid: Grid, i: Int) -> Bool {
  0 <= i < grid.kinds.size and (not is_land(grid, i) or @is_taken(i))
}

// Each cell that the flood has met has a way out.
spec fn Flood.is_sound(self, grid: Grid) -> Bool {
  @stages.size == grid.kinds.size
    and @flow.is_listed(grid)
    and (every k in 0..@flow.order.size { @is_taken(@flow.order[k]) })
    and (every i in 0..@stages.size {
      if @stages[i] != :unreached {
        is_land(grid, i) and @is_way_out(grid, step(grid, i, @flow.directions[i]))
      }
    })
    and (every i in 0..@stages.size {
      if @stages[i] == :taken { @flow.is_drained(grid, i) }
    })
    and (every candidate in @candidates.items() {
      candidate.index < @stages.size and @stages[candidate.index] != :unreached
    })
}

// No reached cell is forgotten.
spec fn Flood.is_queued(self) -> Bool {
  every i in 0..@stages.size {
    if @stages[i] == :reached {
      any candidate in @candidates.items() { candidate.index == i }
    }
  }
}

// The flood starts at the west end of each run of land, and moves east along it.
spec fn Flood.has_border(self, grid: Grid) -> Bool {
  every i in 0..@stages.size {
    if is_land(grid, i) and not is_land(grid, i - 1) { @stages[i] != :unreached }
  }
}

spec fn Flood.has_spread(self, grid: Grid) -> Bool {
  every i in 0..@stages.size {
    if is_land(grid, i) and @is_taken(i - 1) { @stages[i] != :unreached }
  }
}

spec fn Flood.has_only_reached(self, earlier: Flood) -> Bool {
  @stages.size == earlier.stages.size and every i in 0..@stages.size {
    @stages[i] == earlier.stages[i] or earlier.stages[i] == :unreached and @stages[i] == :reached
  }
}

spec fn replaced(ranks: [Int], at: Int, rank: Int) -> [Int] {
  claim result.size == ranks.size
  claim every i in 0..ranks.size {
    result[i] == if i == at { rank } else { ranks[i] }
  }

  if 0 <= at < ranks.size { ranks[..at] + [rank] + ranks[at + 1..] } else { ranks }
}

proof fn reaches_everywhere(flood: Flood, grid: Grid, end: Int) {
  require 0 <= end <= flood.stages.size, flood.stages.size == grid.kinds.size
  require flood.has_border(grid), flood.has_spread(grid)
  require every i in 0..flood.stages.size { flood.stages[i] != :reached }
  claim every i in 0..end {
    if is_land(grid, i) { flood.stages[i] == :taken }
  }

  if end > 0 { reaches_everywhere(flood, grid, end - 1) }
}

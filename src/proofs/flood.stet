// What holds while the flood runs, and why it reaches every cell.

part of flood

spec fn Flood.is_taken(self, i: Int) -> Bool { 0 <= i < @stages.size and @stages[i] == :taken }

spec fn Flood.untaken_count(self) -> Int { @stages.count(stage => stage != :taken) }

spec fn Flood.is_way_out(self, grid: Grid, i: Int) -> Bool {
  0 <= i < grid.kinds.size and (not is_land(grid, i) or @is_taken(i))
}

// Each cell that the flood has met has a way out.
spec fn Flood.is_sound(self, grid: Grid) -> Bool {
  @stages.size == grid.kinds.size
    and @flow.is_listed(grid)
    and (every k in 0..@flow.order.size { @is_taken(@flow.order[k]) })
    and (every i in 0..@stages.size {
      if @stages[i] != :unreached {
        is_land(grid, i) and @is_way_out(grid, step(grid, i, @flow.directions[i]))
      }
    })
    and (every i in 0..@stages.size {
      if @stages[i] == :taken { @flow.is_drained(grid, i) }
    })
    and (every candidate in @candidates.items() {
      candidate.index < @stages.size and @stages[candidate.index] != :unreached
    })
}

// No reached cell is forgotten.
spec fn Flood.is_queued(self) -> Bool {
  every i in 0..@stages.size {
    if @stages[i] == :reached {
      any candidate in @candidates.items() { candidate.index == i }
    }
  }
}

spec fn Flood.is_met(self, grid: Grid, i: Int) -> Bool {
  not is_land(grid, i) or i < @stages.size and @stages[i] != :unreached
}

spec fn Flood.is_met_from_border(self, grid: Grid, i: Int) -> Bool {
  @is_met(grid, i) or every way: Direction { is_land(grid, step(grid, i, way)) }
}

// The flood starts from every cell on the border.
spec fn Flood.has_border(self, grid: Grid) -> Bool {
  every i in 0..@stages.size { @is_met_from_border(grid, i) }
}

// It has met the neighbors of each cell that it has taken, unless that one is still `spreading`.
spec fn Flood.has_spread(self, grid: Grid, spreading: Int) -> Bool {
  every i in 0..@stages.size {
    @is_met(grid, i) or every way: Direction {
      step(grid, i, way) == spreading or not @is_taken(step(grid, i, way))
    }
  }
}

// The lowest ground comes out of the queue first, unless it's already under water.
spec fn Flood.is_ordered(self, grid: Grid) -> Bool {
  is_heap(@candidates.items(), is_before)
    and (every distance in @distances { distance >= 0.0 })
    and @spill_distance >= 0.0
    and every candidate in @candidates.items() {
      candidate.index < grid.ground.size
        and grid.ground[candidate.index] <= candidate.height
        and (candidate.height == grid.ground[candidate.index] or candidate.height <= @water())
        and not candidate.cost.is_nan()
    }
}

// How high the flood has risen, which is the level of the last cell that it took.
spec fn Flood.water(self) -> F32 {
  last = @flow.order.last() else return -F32.infinity()
  @flow.levels.get(last) else -F32.infinity()
}

spec fn Flood.is_under_water(self, grid: Grid, i: Int) -> Bool {
  if is_land(grid, i) { grid.ground[i] <= @water() }
}

// Each taken cell is at or under the water, and each reached one is at the water or dry above it.
spec fn Flood.is_filling(self, grid: Grid) -> Bool {
  @flow.levels.size == grid.kinds.size
    and @stages.size == grid.kinds.size
    and @flow.directions.size == grid.kinds.size
    and not @water().is_nan()
    and (every i in 0..@stages.size {
      if @stages[i] == :taken { @flow.levels[i] <= @water() and @flow.runs_down(grid, i) }
    })
    and (every i in 0..@stages.size {
      if @stages[i] == :reached { @flow.levels[i] == max(grid.ground[i], @water()) }
    })
    and (every i in 0..@stages.size {
      if @stages[i] != :unreached {
        every way: Direction {
          if @is_way_out(grid, step(grid, i, way)) { @flow.is_held(grid, i, step(grid, i, way)) }
        }
      }
    })
}

spec fn Flood.has_only_reached(self, earlier: Flood) -> Bool {
  @stages.size == earlier.stages.size and every i in 0..@stages.size {
    @stages[i] == earlier.stages[i] or earlier.stages[i] == :unreached and @stages[i] == :reached
  }
}

spec fn replaced(ranks: [Int], at: Int, rank: Int) -> [Int] {
  claim result.size == ranks.size
  claim every i in 0..ranks.size {
    result[i] == if i == at { rank } else { ranks[i] }
  }

  if 0 <= at < ranks.size { ranks[..at] + [rank] + ranks[at + 1..] } else { ranks }
}

proof fn reaches_everywhere(flood: Flood, grid: Grid, end: Int) {
  require 0 <= end <= flood.stages.size, flood.stages.size == grid.kinds.size
  require flood.has_border(grid), flood.has_spread(grid, -1)
  require every i in 0..flood.stages.size { flood.stages[i] != :reached }
  claim every i in 0..end {
    if is_land(grid, i) { flood.stages[i] == :taken }
  }

  if end > 0 {
    reaches_everywhere(flood, grid, end - 1)

    // A cell is on the border, or else the flood came to it from the west.
    prove step(grid, end - 1, :west) == end - 2
  }
}

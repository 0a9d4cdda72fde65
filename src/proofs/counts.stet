// Why passing each cell's count on, from the top down, counts the cells that drain to it.

part of flood

// Whether a drop from `start` has come to `outlet`, once the cells from rank `done` up have passed
// their water on.
spec fn Flow.has_arrived(self, grid: Grid, start: Int, outlet: Int, done: Int) -> Bool {
  decreases @rank(start)
  claim if result {
    is_land(grid, outlet) and (start == outlet or @rank(outlet) < @rank(start))
  }

  if not is_land(grid, start) or @rank(start) < done { return false }
  next = @next(grid, start)
  start == outlet
    or is_land(grid, next)
      and @rank(next) < @rank(start)
      and (next == outlet or @has_arrived(grid, next, outlet, done))
}

spec fn Flow.arrived_count(self, grid: Grid, outlet: Int, done: Int) -> Int {
  range_list(0, grid.kinds.size).count(start => @has_arrived(grid, start, outlet, done))
}

proof fn none_have_arrived(flow: Flow, grid: Grid) {
  require flow.drains(grid)
  claim every i in 0..grid.kinds.size { flow.arrived_count(grid, i, flow.order.size) == 0 }
}

proof fn all_have_arrived(flow: Flow, grid: Grid) {
  claim every i in 0..grid.kinds.size {
    flow.arrived_count(grid, i, 0) == flow.drained_count(grid, i)
  } by {
    prove every start in 0..grid.kinds.size {
      flow.has_arrived(grid, start, i, 0) == flow.drains_to(grid, start, i)
    } by {
      arrives_in_the_end(flow, grid, start, i)
    }
  }
}

proof fn arrives_in_the_end(flow: Flow, grid: Grid, start: Int, outlet: Int) {
  decreases flow.rank(start)
  claim flow.has_arrived(grid, start, outlet, 0) == flow.drains_to(grid, start, outlet)

  next = flow.next(grid, start)
  if flow.rank(next) < flow.rank(start) { arrives_in_the_end(flow, grid, next, outlet) }
}

// When the cell of rank `at` has its turn, it gains its own drop, and its receiver gains all of
// its.
proof fn arrivals_move_on(flow: Flow, grid: Grid, at: Int) {
  require flow.drains(grid), 0 <= at < flow.order.size

  spec index = Int(flow.order[at])
  claim every i in 0..grid.kinds.size {
    flow.arrived_count(grid, i, at)
      == flow.arrived_count(grid, i, at + 1)
        + if i == index {
          1
        } else if i == flow.next(grid, index) and is_land(grid, i) {
          flow.arrived_count(grid, index, at)
        } else {
          0
        }
  } by {
    arrivals_at_one_cell(flow, grid, at, i, grid.kinds.size)
  }
}

proof fn arrivals_at_one_cell(flow: Flow, grid: Grid, at: Int, outlet: Int, end: Int) {
  require flow.drains(grid), 0 <= at < flow.order.size, end >= 0

  spec index = Int(flow.order[at])
  claim range_list(0, end).count(start => flow.has_arrived(grid, start, outlet, at))
    == range_list(0, end).count(start => flow.has_arrived(grid, start, outlet, at + 1))
      + if outlet == index {
        Int(index < end)
      } else if outlet == flow.next(grid, index) and is_land(grid, outlet) {
        range_list(0, end).count(start => flow.has_arrived(grid, start, index, at))
      } else {
        0
      }

  if end > 0 {
    arrivals_at_one_cell(flow, grid, at, outlet, end - 1)
    drop_moves_on(flow, grid, at, end - 1, outlet)
  }
}

proof fn drop_moves_on(flow: Flow, grid: Grid, at: Int, start: Int, outlet: Int) {
  require flow.drains(grid), 0 <= at < flow.order.size
  decreases flow.rank(start)

  spec index = Int(flow.order[at])
  claim Int(flow.has_arrived(grid, start, outlet, at))
    == Int(flow.has_arrived(grid, start, outlet, at + 1)) + Int(
      if outlet == index {
        start == index
      } else {
        outlet == flow.next(grid, index)
          and is_land(grid, outlet)
          and flow.has_arrived(grid, start, index, at)
      }
    )

  next = flow.next(grid, start)
  if flow.rank(next) < flow.rank(start) { drop_moves_on(flow, grid, at, next, outlet) }
}

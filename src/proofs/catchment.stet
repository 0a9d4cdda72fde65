// Why walking upstream meets each cell of a catchment once.

part of catchment

// How often `start` is among the cells so far, or upstream of one that's still to be visited.
spec fn times_found(grid: Grid, flow: Flow, cells: [Cell], pending: [Int], start: Int) -> Int {
  cells.count(cell => index_at(grid, cell) == start)
    + pending.count(waiting => flow.drains_to(grid, start, waiting))
}

// By how many neighbors water from `start` enters a cell, leaving out the first `done` directions.
spec fn ways_in(grid: Grid, flow: Flow, start: Int, index: Int, done: Int) -> Int {
  decreases Direction.all.size - done

  way = Direction.all.get(done) else return 0
  neighbor = step(grid, index, way)
  Int(flow.directions.get(neighbor) == way.opposite() and flow.drains_to(grid, start, neighbor))
    + ways_in(grid, flow, start, index, done + 1)
}

// A cell's catchment is that cell, and the separate catchments of the neighbors that feed it.
proof fn feeders_share_out(grid: Grid, flow: Flow, index: Int) {
  require flow.drains(grid), is_land(grid, index)
  claim every start in 0..grid.kinds.size {
    Int(flow.drains_to(grid, start, index))
      == Int(start == index) + ways_in(grid, flow, start, index, 0)
  } by {
    enters_once(grid, flow, start, index)
  }
}

proof fn enters_once(grid: Grid, flow: Flow, start: Int, index: Int) {
  require flow.drains(grid), is_land(grid, index)
  decreases flow.rank(start)
  claim Int(flow.drains_to(grid, start, index))
    == Int(start == index) + ways_in(grid, flow, start, index, 0)

  next = flow.next(grid, start)
  if flow.rank(next) < flow.rank(start) { enters_once(grid, flow, next, index) }
  follows_one_step(grid, flow, start, index, 0)
}

proof fn follows_one_step(grid: Grid, flow: Flow, start: Int, index: Int, done: Int) {
  require flow.drains(grid), is_land(grid, index), 0 <= done <= Direction.all.size
  decreases Direction.all.size - done

  spec next = flow.next(grid, start)
  claim ways_in(grid, flow, start, index, done)
    == if is_land(grid, start) {
      ways_in(grid, flow, next, index, done)
        + Int(next == index and Int(flow.directions[start].opposite()) >= done)
    } else {
      0
    }

  if done < Direction.all.size { follows_one_step(grid, flow, start, index, done + 1) }
}

// A list that has each cell of a catchment once is as long as the catchment is large.
proof fn cells_add_up(grid: Grid, flow: Flow, cells: [Cell], outlet: Int, end: Int) {
  require 0 <= end <= grid.kinds.size, are_above(cells, grid, flow, outlet)
  claim cells.count(cell => 0 <= index_at(grid, cell) < end)
    == range_list(0, end).count(start => flow.drains_to(grid, start, outlet))
  claim cells.count(cell => index_at(grid, cell) < end and is_gap(grid, index_at(grid, cell)))
    == range_list(0, end)
      .count(start => flow.drains_to(grid, start, outlet) and is_gap(grid, start))

  if end > 0 {
    cells_add_up(grid, flow, cells, outlet, end - 1)
    count_grows(grid, cells, end - 1)
  }
}

proof fn count_grows(grid: Grid, cells: [Cell], index: Int) {
  require index >= 0

  spec here = cells.count(cell => index_at(grid, cell) == index)
  claim cells.count(cell => 0 <= index_at(grid, cell) < index + 1)
    == cells.count(cell => 0 <= index_at(grid, cell) < index) + here
  claim cells.count(cell => index_at(grid, cell) < index + 1 and is_gap(grid, index_at(grid, cell)))
    == cells.count(cell => index_at(grid, cell) < index and is_gap(grid, index_at(grid, cell)))
      + if is_gap(grid, index) { here } else { 0 }
}

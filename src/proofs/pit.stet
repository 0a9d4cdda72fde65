// Why the catchment of a pit's spill holds that of each point in the pit.

part of pit

proof fn takes_in_more(grid: Grid, flow: Flow, point: Int, spill: Int) {
  require flow.drains_to(grid, point, spill)
  claim every start: Int {
    if flow.drains_to(grid, start, point) { flow.drains_to(grid, start, spill) }
  } by {
    drains_on(grid, flow, start, point, spill)
  }
}

proof fn drains_on(grid: Grid, flow: Flow, start: Int, point: Int, spill: Int) {
  require flow.drains_to(grid, start, point), flow.drains_to(grid, point, spill)
  decreases flow.rank(start)
  claim flow.drains_to(grid, start, spill)

  if start != point { drains_on(grid, flow, flow.next(grid, start), point, spill) }
}

// Why carrying each cell's own doubts downstream gives those of its catchment.

part of doubts

spec fn Doubts.are_own(self, grid: Grid, index: Int) -> Bool {
  @reaches_edge == touches_edge(grid, index) and @reaches_gap == touches_gap(grid, index)
}

// Just the cells that touch the edge or a gap say so.
spec fn marks_border(doubts: [Doubts], grid: Grid) -> Bool {
  doubts.size == grid.kinds.size and every i in 0..doubts.size {
    if is_land(grid, i) { doubts[i].are_own(grid, i) }
  }
}

// Those cells still say so, and any other that does is downstream of one.
spec fn are_founded(doubts: [Doubts], grid: Grid, flow: Flow) -> Bool {
  doubts.size == grid.kinds.size and every i in 0..doubts.size {
    if is_land(grid, i) {
      (if doubts[i].reaches_edge {
        is_fed_from_edge(grid, flow, i)
      } else {
        not touches_edge(grid, i)
      })
        and (if doubts[i].reaches_gap {
          is_fed_from_gap(grid, flow, i)
        } else {
          not touches_gap(grid, i)
        })
    }
  }
}

proof fn receiver_is_fed_too(grid: Grid, flow: Flow, index: Int) {
  require flow.drains(grid)

  spec next = flow.next(grid, index)
  claim if is_land(grid, next) and is_fed_from_edge(grid, flow, index) {
    is_fed_from_edge(grid, flow, next)
  }

  claim if is_land(grid, next) and is_fed_from_gap(grid, flow, index) {
    is_fed_from_gap(grid, flow, next)
  }

  prove every start in 0..grid.kinds.size {
    if is_land(grid, next) and flow.drains_to(grid, start, index) {
      flow.drains_to(grid, start, next)
    }
  } by {
    flood.drains_further(flow, grid, start, index)
  }
}

// Doubt about a cell reaches each cell that its water does.
proof fn reach_downstream(doubts: [Doubts], grid: Grid, flow: Flow, start: Int, outlet: Int) {
  require doubts.size == grid.kinds.size, flow.drains_to(grid, start, outlet)
  require every i in 0..doubts.size {
    if is_land(grid, i) { is_carried(doubts, grid, flow, i) }
  }

  decreases flow.rank(start)
  claim doubts[outlet].include(doubts[start])

  if start != outlet {
    reach_downstream(doubts, grid, flow, flow.next(grid, start), outlet)
  }
}

// Reports on the filled pit that a point lies in.

part proofs/pit

import ./doubts { Coverage, Doubts, are_thorough, is_mark_at, is_marked_rightly }
import ./flood { Flow, are_counted }
import ./grid { Cell, Grid, Kind, exact_area, index_at, is_land }

// A point under water may drain far less land than its pit does, so this says what the pit takes.
pub data Pit {
  // The filled elevation at the point, less the ground's.
  depth: F64,
  // The first cell on the point's flow path that has an elevation and isn't under water.
  spill: Cell,
  // The area and the coverage of that cell's catchment.
  area: F64,
  coverage: Coverage,
}

// The pit at this cell, or none if the cell isn't under water. `known` may have the spills of some
// indexes, with 0 for the rest.
pub fn Pit.at(
  grid: Grid,
  flow: Flow,
  counts: [u32],
  doubts: [Doubts],
  point: Int,
  known: [u32] = [],
) -> Pit? {
  proved require flow.drains(grid) and flow.fills_pits(grid) and are_counted(counts, grid, flow)
  proved require are_thorough(doubts, grid, flow)
  proved require grid.has_true_gaps() and is_land(grid, point) and are_spills(known, grid, flow)
  claim terminates
  claim is_pit_at(result, grid, flow, doubts, point)

  if grid.kinds[point] == :gap or not flow.is_filled(grid, point) { return none }

  var spill = point
  while grid.kinds[spill] == :gap or flow.is_filled(grid, spill) {
    invariant passes_no_dry_cell(grid, flow, point, spill)
    decreases flow.rank(spill)

    if known.get(spill) is some(found) and found != 0 {
      proof drains_on(grid, flow, point, spill, found)
      spill = found
    } else {
      proof flood.drains_further(flow, grid, point, spill)
      spill = flow.receiver(grid, spill)
    }
  }

  proof takes_in_more(grid, flow, point, spill)
  proof is_marked_rightly(grid, flow, doubts, spill)
  Pit {
    depth: F64(flow.levels[point]) - F64(grid.ground[point]),
    spill: grid.cell_at(spill),
    area: grid.area_of(counts[spill]),
    coverage: doubts[spill].coverage(),
  }
}

// Finds the pits at many cells. They may share one long way to a spill, so it follows each way
// once.
pub type PitFinder { known: List<u32> }

pub fn PitFinder.new(grid: Grid) -> PitFinder {
  PitFinder { known: List.filled(grid.size(), u32(0)) }
}

pub fn PitFinder.pit_at(
  edit self,
  grid: Grid,
  flow: Flow,
  counts: [u32],
  doubts: [Doubts],
  point: Int,
) -> Pit? {
  proved require flow.drains(grid) and flow.fills_pits(grid) and are_counted(counts, grid, flow)
  proved require are_thorough(doubts, grid, flow)
  proved require grid.has_true_gaps() and is_land(grid, point) and @is_sound(grid, flow)
  claim @is_sound(grid, flow) and is_pit_at(result, grid, flow, doubts, point)

  pit = try Pit.at(grid, flow, counts, doubts, point, @known)
  spill = grid.index_of(pit.spill)
  var index = point
  while index != spill and @known[index] == 0 {
    invariant @is_sound(grid, flow) and passes_no_dry_cell(grid, flow, index, spill)

    @known[index] = u32(spill)
    index = flow.receiver(grid, index)
  }

  pit
}

pub spec fn PitFinder.is_sound(self, grid: Grid, flow: Flow) -> Bool {
  are_spills(@known, grid, flow)
}

spec fn are_spills(known: [u32], grid: Grid, flow: Flow) -> Bool {
  every i, spill in known {
    spill == 0 or passes_no_dry_cell(grid, flow, i, spill) and is_dry(grid, flow, spill)
  }
}

// Water from `start` comes to `index`, and to no dry cell before that.
spec fn passes_no_dry_cell(grid: Grid, flow: Flow, start: Int, index: Int) -> Bool {
  flow.drains_to(grid, start, index) and every other: Int {
    if flow.drains_to(grid, start, other) and is_dry(grid, flow, other) {
      flow.drains_to(grid, index, other)
    }
  }
}

// There's a pit exactly if the point is under water, and it has the mark of its spill's catchment.
pub spec fn is_pit_at(report: Pit?, grid: Grid, flow: Flow, doubts: [Doubts], point: Int) -> Bool {
  pit = report else return not is_under_water(grid, flow, point)
  pit.is_true_of(grid, flow, point)
    and is_mark_at(pit.coverage, grid, flow, doubts, index_at(grid, pit.spill))
}

// Whether a cell has an elevation, and its filled elevation is higher.
spec fn is_under_water(grid: Grid, flow: Flow, index: Int) -> Bool {
  grid.kinds.get(index) == Kind.surveyed
    and flow.levels.get(index) is some(level)
    and level > grid.ground[index]
}

spec fn is_dry(grid: Grid, flow: Flow, index: Int) -> Bool {
  grid.kinds.get(index) == Kind.surveyed and not is_under_water(grid, flow, index)
}

// The depth is the point's, the spill is the first dry cell below it, and the area is the spill's.
// All the land that drains to the point drains there too.
spec fn Pit.is_true_of(self, grid: Grid, flow: Flow, point: Int) -> Bool {
  spill = index_at(grid, @spill)
  is_under_water(grid, flow, point)
    and identical(@depth, F64(flow.levels[point]) - F64(grid.ground[point]))
    and grid.contains(@spill)
    and is_dry(grid, flow, spill)
    and flow.drains_to(grid, point, spill)
    and (every other: Int {
      if flow.drains_to(grid, point, other) and is_dry(grid, flow, other) {
        flow.drains_to(grid, spill, other)
      }
    })
    and identical(@area, exact_area(grid, flow.drained_count(grid, spill)))
    and every start: Int {
      if flow.drains_to(grid, start, point) { flow.drains_to(grid, start, spill) }
    }
}

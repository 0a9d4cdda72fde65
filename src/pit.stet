// Reports on the filled pit that a point lies in.

part proofs/pit

import ./doubts { Coverage, Doubts, are_thorough, is_mark_at, is_marked_rightly }
import ./flood { Flow, are_counted }
import ./grid { Cell, Grid, Kind, exact_area, index_at, is_land }

// A point under water may drain far less land than its pit does, so this says what the pit takes.
pub data Pit {
  // The filled elevation at the point, less the ground's.
  depth: F64,
  // The first cell on the point's flow path that has an elevation and isn't under water.
  spill: Cell,
  // The area and the coverage of that cell's catchment.
  area: F64,
  coverage: Coverage,
}

// The pit at this cell, or none if the cell isn't under water.
pub fn Pit.at(grid: Grid, flow: Flow, counts: [u32], doubts: [Doubts], point: Int) -> Pit? {
  proved require is_worked_out(grid, flow, counts, doubts) and is_land(grid, point)
  claim terminates
  claim is_pit_at(result, grid, flow, doubts, point)

  if not is_submerged(grid, flow, point) { return none }
  Pit.of(grid, flow, counts, doubts, point, find_spill(grid, flow, point))
}

fn Pit.of(grid: Grid, flow: Flow, counts: [u32], doubts: [Doubts], point: Int, spill: Int) -> Pit {
  proved require is_worked_out(grid, flow, counts, doubts)
  proved require is_under_water(grid, flow, point) and is_spill(grid, flow, point, spill)
  claim is_pit_at(result, grid, flow, doubts, point)

  proof takes_in_more(grid, flow, point, spill)
  proof is_marked_rightly(grid, flow, doubts, spill)
  Pit {
    depth: F64(flow.levels[point]) - F64(grid.ground[point]),
    spill: grid.cell_at(spill),
    area: grid.area_of(counts[spill]),
    coverage: doubts[spill].coverage(),
  }
}

// A gap has no elevation, so it's neither of these.
fn is_submerged(grid: Grid, flow: Flow, index: Int) -> Bool {
  grid.kinds[index] != :gap and flow.is_filled(grid, index)
}

fn is_dry_ground(grid: Grid, flow: Flow, index: Int) -> Bool {
  grid.kinds[index] != :gap and not flow.is_filled(grid, index)
}

fn find_spill(grid: Grid, flow: Flow, point: Int) -> Int {
  proved require flow.drains(grid) and flow.fills_pits(grid)
  proved require grid.has_true_gaps() and is_land(grid, point)
  claim terminates
  claim is_spill(grid, flow, point, result)

  var index = point
  while not is_dry_ground(grid, flow, index) {
    invariant passes_no_dry_cell(grid, flow, point, index)
    decreases flow.rank(index)

    proof flood.drains_further(flow, grid, point, index)
    index = flow.receiver(grid, index)
  }

  index
}

// Finds the pits at many cells. They may share one long way to a spill, so it remembers the spill
// of each index that it passes. That takes a list as large as the grid, which one cell isn't worth.
pub type PitFinder { spills: List<u32> }

// This index is in the margin, so it's never a spill. An optional would double the list's memory.
const unknown: u32 = 0

pub fn PitFinder.new(grid: Grid) -> PitFinder {
  PitFinder { spills: List.filled(grid.size(), unknown) }
}

// The same as `Pit.at`.
pub fn PitFinder.pit_at(
  edit self,
  grid: Grid,
  flow: Flow,
  counts: [u32],
  doubts: [Doubts],
  point: Int,
) -> Pit? {
  proved require is_worked_out(grid, flow, counts, doubts) and is_land(grid, point)
  proved require @is_sound(grid, flow)
  claim @is_sound(grid, flow) and is_pit_at(result, grid, flow, doubts, point)

  if not is_submerged(grid, flow, point) { return none }

  spill = @look_up_spill(grid, flow, point)
  @remember(grid, flow, point, spill)
  Pit.of(grid, flow, counts, doubts, point, spill)
}

// Follows the water only until it joins a way that has been followed before.
fn PitFinder.look_up_spill(self, grid: Grid, flow: Flow, point: Int) -> Int {
  proved require flow.drains(grid) and flow.fills_pits(grid)
  proved require grid.has_true_gaps() and is_land(grid, point) and @is_sound(grid, flow)
  claim terminates
  claim is_spill(grid, flow, point, result)

  var index = point
  while not is_dry_ground(grid, flow, index) {
    invariant passes_no_dry_cell(grid, flow, point, index)
    decreases flow.rank(index)

    if @spills[index] != unknown {
      proof drains_on(grid, flow, point, index, @spills[index])
      return @spills[index]
    }

    proof flood.drains_further(flow, grid, point, index)
    index = flow.receiver(grid, index)
  }

  index
}

fn PitFinder.remember(edit self, grid: Grid, flow: Flow, point: Int, spill: Int) {
  proved require flow.drains(grid) and @is_sound(grid, flow) and is_spill(grid, flow, point, spill)
  claim @is_sound(grid, flow)

  var index = point
  while index != spill and @spills[index] == unknown {
    invariant @is_sound(grid, flow) and passes_no_dry_cell(grid, flow, index, spill)

    @spills[index] = u32(spill)
    index = flow.receiver(grid, index)
  }
}

pub spec fn PitFinder.is_sound(self, grid: Grid, flow: Flow) -> Bool {
  every i, spill in @spills { spill == unknown or is_spill(grid, flow, i, spill) }
}

// What a terrain knows about its water, all of which a report on a pit relies on.
pub spec fn is_worked_out(grid: Grid, flow: Flow, counts: [u32], doubts: [Doubts]) -> Bool {
  grid.has_true_gaps()
    and flow.drains(grid)
    and flow.fills_pits(grid)
    and are_counted(counts, grid, flow)
    and are_thorough(doubts, grid, flow)
}

// Whether `spill` is the first dry cell that water from `start` comes to.
spec fn is_spill(grid: Grid, flow: Flow, start: Int, spill: Int) -> Bool {
  passes_no_dry_cell(grid, flow, start, spill) and is_dry(grid, flow, spill)
}

// Water from `start` comes to `index`, and to no dry cell before that.
spec fn passes_no_dry_cell(grid: Grid, flow: Flow, start: Int, index: Int) -> Bool {
  flow.drains_to(grid, start, index) and every other: Int {
    if flow.drains_to(grid, start, other) and is_dry(grid, flow, other) {
      flow.drains_to(grid, index, other)
    }
  }
}

// There's a pit exactly if the point is under water, and it has the mark of its spill's catchment.
pub spec fn is_pit_at(report: Pit?, grid: Grid, flow: Flow, doubts: [Doubts], point: Int) -> Bool {
  pit = report else return not is_under_water(grid, flow, point)
  pit.is_true_of(grid, flow, point)
    and is_mark_at(pit.coverage, grid, flow, doubts, index_at(grid, pit.spill))
}

// Whether a cell has an elevation, and its filled elevation is higher.
spec fn is_under_water(grid: Grid, flow: Flow, index: Int) -> Bool {
  grid.kinds.get(index) == Kind.surveyed
    and flow.levels.get(index) is some(level)
    and level > grid.ground[index]
}

spec fn is_dry(grid: Grid, flow: Flow, index: Int) -> Bool {
  grid.kinds.get(index) == Kind.surveyed and not is_under_water(grid, flow, index)
}

// The depth is the point's, the spill is the first dry cell below it, and the area is the spill's.
// All the land that drains to the point drains there too.
spec fn Pit.is_true_of(self, grid: Grid, flow: Flow, point: Int) -> Bool {
  spill = index_at(grid, @spill)
  is_under_water(grid, flow, point)
    and identical(@depth, F64(flow.levels[point]) - F64(grid.ground[point]))
    and grid.contains(@spill)
    and is_spill(grid, flow, point, spill)
    and identical(@area, exact_area(grid, flow.drained_count(grid, spill)))
    and every start: Int {
      if flow.drains_to(grid, start, point) { flow.drains_to(grid, start, spill) }
    }
}

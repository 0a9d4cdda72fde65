// Reports on the filled pit that a point lies in.

part proofs/pit

import ./doubts { Coverage, Doubts }
import ./flood { Flow, are_counted }
import ./grid { Cell, Grid, Kind, exact_area, index_at, is_land }

// A point under water may drain far less land than its pit does, so this says what the pit takes.
pub data Pit {
  // The filled elevation at the point, less the ground's.
  depth: F64,
  // The first cell on the point's flow path that has an elevation and isn't under water.
  spill: Cell,
  // The area and the coverage of that cell's catchment.
  area: F64,
  coverage: Coverage,
}

// The pit at this cell, or none if the cell isn't under water.
pub fn Pit.at(grid: Grid, flow: Flow, counts: [u32], doubts: [Doubts], point: Int) -> Pit? {
  proved require flow.drains(grid) and flow.fills_pits(grid) and are_counted(counts, grid, flow)
  proved require grid.has_true_gaps() and is_land(grid, point)
  claim terminates
  claim (result is not none) == is_under_water(grid, flow, point)
  claim if result is some(pit) {
    pit.is_true_of(grid, flow, point)
      and doubts.get(index_at(grid, pit.spill)) is some(own)
      and pit.coverage == own.coverage()
  }

  if grid.kinds[point] == :gap or not flow.is_filled(grid, point) { return none }

  var spill = point
  while grid.kinds[spill] == :gap or flow.is_filled(grid, spill) {
    invariant flow.drains_to(grid, point, spill)
    invariant every other: Int {
      if flow.drains_to(grid, point, other) and is_dry(grid, flow, other) {
        flow.drains_to(grid, spill, other)
      }
    }

    decreases flow.rank(spill)

    proof flood.drains_further(flow, grid, point, spill)
    spill = flow.receiver(grid, spill)
  }

  proof takes_in_more(grid, flow, point, spill)
  Pit {
    depth: F64(flow.levels[point]) - F64(grid.ground[point]),
    spill: grid.cell_at(spill),
    area: grid.area_of(counts[spill]),
    coverage: doubts[spill].coverage(),
  }
}

// Whether a cell has an elevation, and its filled elevation is higher.
pub spec fn is_under_water(grid: Grid, flow: Flow, index: Int) -> Bool {
  grid.kinds.get(index) == Kind.surveyed
    and flow.levels.get(index) is some(level)
    and level > grid.ground[index]
}

spec fn is_dry(grid: Grid, flow: Flow, index: Int) -> Bool {
  grid.kinds.get(index) == Kind.surveyed and not is_under_water(grid, flow, index)
}

// The depth is the point's, the spill is the first dry cell below it, and the area is the spill's.
// All the land that drains to the point drains there too.
pub spec fn Pit.is_true_of(self, grid: Grid, flow: Flow, point: Int) -> Bool {
  spill = index_at(grid, @spill)
  is_under_water(grid, flow, point)
    and identical(@depth, F64(flow.levels[point]) - F64(grid.ground[point]))
    and grid.contains(@spill)
    and is_dry(grid, flow, spill)
    and flow.drains_to(grid, point, spill)
    and (every other: Int {
      if flow.drains_to(grid, point, other) and is_dry(grid, flow, other) {
        flow.drains_to(grid, spill, other)
      }
    })
    and identical(@area, exact_area(grid, flow.drained_count(grid, spill)))
    and every start: Int {
      if flow.drains_to(grid, start, point) { flow.drains_to(grid, start, spill) }
    }
}

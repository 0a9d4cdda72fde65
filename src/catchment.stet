// Gathers the land that drains to a cell.

part proofs/catchment

import ./doubts { Coverage }
import ./flood { Flow }
import ./grid {
  Cell, Direction, Grid, Kind, eight_neighbors, exact_area, index_at, is_gap, is_land, step,
}
import ./outline { Boundary }
import ./pit { Pit }

// The land that drains through a cell, with that cell itself.
pub data Catchment {
  outlet: Cell,
  boundary: Boundary,
  area: F64,
  // The part of the area that lies in gaps in the survey.
  gap_area: F64,
  coverage: Coverage,
  // This is given just if the outlet is under water.
  pit: Pit?,
}

pub fn Catchment.of(
  grid: Grid,
  flow: Flow,
  outlet: Int,
  coverage: Coverage,
  pit: Pit?,
) -> Catchment {
  proved require flow.drains(grid) and is_land(grid, outlet)
  claim result.is_land_above(grid, flow, outlet) and result.coverage == coverage
  claim identical(result.pit, pit)

  var cells = List<Cell>(), gap_count = 0, pending: List<Int> = [outlet]
  while pending.pop() is some(index) {
    invariant every waiting in pending { is_land(grid, waiting) }
    invariant every cell in cells { grid.contains(cell) }
    invariant gap_count == cells.count(cell => is_gap(grid, index_at(grid, cell)))
    invariant every start in 0..grid.kinds.size {
      times_found(grid, flow, cells, pending, start) == Int(flow.drains_to(grid, start, outlet))
    }

    proof feeders_share_out(grid, flow, index)
    cells.push(grid.cell_at(index))
    if grid.kinds[index] == :gap { gap_count += 1 }
    for at, way in eight_neighbors {
      invariant every waiting in pending { is_land(grid, waiting) }
      invariant every start in 0..grid.kinds.size {
        times_found(grid, flow, cells, pending, start) + ways_in(grid, flow, start, index, at)
          == Int(flow.drains_to(grid, start, outlet))
      }

      if flow.is_fed_from(grid, index, way) { pending.push(grid.neighbor(index, way)) }
    }

    // Water can come by a pipe too, but a loop over all nine directions isn't unrolled.
    if flow.is_fed_from(grid, index, :pipe) { pending.push(grid.neighbor(index, :pipe)) }
  }

  proof cells_add_up(grid, flow, cells, outlet, grid.kinds.size)
  Catchment {
    outlet: grid.cell_at(outlet),
    boundary: outline.trace(cells),
    area: grid.area_of(cells.size),
    gap_area: grid.area_of(gap_count),
    coverage,
    pit,
  }
}

// Whether this is the land that drains to `outlet`, with no cell left out or counted twice.
pub spec fn Catchment.is_land_above(self, grid: Grid, flow: Flow, outlet: Int) -> Bool {
  gap_count = range_list(0, grid.kinds.size)
    .count(start => flow.drains_to(grid, start, outlet) and is_gap(grid, start))
  grid.contains(@outlet)
    and index_at(grid, @outlet) == outlet
    and identical(@area, exact_area(grid, flow.drained_count(grid, outlet)))
    and identical(@gap_area, exact_area(grid, gap_count))
    and any cells: List<Cell> {
      are_above(cells, grid, flow, outlet) and @boundary.goes_round(cells)
    }
}

// Whether these are just the cells that drain to `outlet`.
spec fn are_above(cells: [Cell], grid: Grid, flow: Flow, outlet: Int) -> Bool {
  (every cell in cells { grid.contains(cell) }) and every start in 0..grid.kinds.size {
    cells.count(cell => index_at(grid, cell) == start) == Int(flow.drains_to(grid, start, outlet))
  }
}

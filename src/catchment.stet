// Gathers the land that drains to a cell.

import ./doubts { Coverage }
import ./flood { Flow }
import ./grid { Cell, Direction, Grid }
import ./outline { Boundary }

// The land that drains through a cell, with that cell itself.
pub data Catchment {
  outlet: Cell,
  boundary: Boundary,
  area: F64,
  // The part of the area that lies in gaps in the survey.
  gap_area: F64,
  coverage: Coverage,
}

pub fn Catchment.of(grid: Grid, flow: Flow, outlet: Int, coverage: Coverage) -> Catchment {
  var cells = List<Cell>(), gap_count = 0, pending: List<Int> = [outlet]
  while pending.pop() is some(index) {
    cells.push(grid.cell_at(index))
    if grid.kinds[index] == :gap { gap_count += 1 }
    for way in Direction.all {
      if flow.is_fed_from(grid, index, way) { pending.push(grid.neighbor(index, way)) }
    }
  }

  Catchment {
    outlet: grid.cell_at(outlet),
    boundary: outline.trace(cells),
    area: grid.area_of(cells.size),
    gap_area: grid.area_of(gap_count),
    coverage,
  }
}

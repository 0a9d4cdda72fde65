// Reports on the water that each culvert takes.

import ./doubts { Coverage, Doubts }
import ./flood { Flow }
import ./grid { Cell, Grid }
import ./placing { Placement }

pub data CulvertReport {
  ends: Placement,
  // This is none if the culvert is dry: neither end drains straight to the other.
  intake: Intake?,
}

// The water that passes through a culvert.
pub data Intake {
  // The end where it enters.
  inlet: Cell,
  // The area and the coverage of that cell's catchment.
  area: F64,
  coverage: Coverage,
  // The part of the area whose water passes through no other culvert first.
  direct_area: F64,
  // The position in the list of the next culvert that it passes through, if there is one.
  next: Size?,
}

pub fn report(
  grid: Grid,
  flow: Flow,
  counts: [u32],
  doubts: [Doubts],
  placements: [Placement],
) -> List<CulvertReport> {
  if placements.is_empty() { return [] }

  firsts = first_culverts(grid, flow, placements)
  var direct_counts = List.filled(placements.size + 1, 0)
  for first in firsts { direct_counts[first] += 1 }

  var reports = List<CulvertReport>()
  for at, ends in placements {
    intake = inlet_of(grid, flow, ends).map(inlet => {
      next = firsts[flow.receiver(grid, inlet)]
      Intake {
        inlet: grid.cell_at(inlet),
        area: grid.area_of(counts[inlet]),
        coverage: doubts[inlet].coverage(),
        direct_area: grid.area_of(direct_counts[at]),
        next: if next < placements.size { next } else { none },
      }
    })

    reports.push(CulvertReport { ends, intake })
  }

  reports
}

fn inlet_of(grid: Grid, flow: Flow, ends: Placement) -> Int? {
  (a, b) = (grid.index_of(ends.a.to), grid.index_of(ends.b.to))
  if flow.receiver(grid, a) == b { return a }
  if flow.receiver(grid, b) == a { b } else { none }
}

// For each index, the first culvert that its water passes through, or `placements.size` for none.
// One pass does for them all, where following each culvert's water could cross the map each time.
fn first_culverts(grid: Grid, flow: Flow, placements: [Placement]) -> List<u32> {
  var firsts = List.filled(grid.size(), u32(placements.size))
  for at, ends in placements {
    if inlet_of(grid, flow, ends) is some(inlet) { firsts[inlet] = u32(at) }
  }

  for index in flow.order {
    if firsts[index] == placements.size { firsts[index] = firsts[flow.receiver(grid, index)] }
  }

  firsts
}

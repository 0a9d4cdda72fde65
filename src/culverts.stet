// Reports on the water that each culvert takes.

part proofs/culverts

import ./doubts { Coverage, Doubts, is_mark_at, is_marked_rightly }
import ./flood { Flow }
import ./grid { Cell, Grid, exact_area, index_at, is_land, step }
import ./pit { Pit, PitFinder, is_pit_at, is_worked_out }
import ./placing { Placement }

pub data CulvertReport {
  ends: Placement,
  // This is none if the culvert is dry: neither end drains straight to the other.
  intake: Intake?,
}

// The water that passes through a culvert.
pub data Intake {
  // The end where it enters.
  inlet: Cell,
  // The area and the coverage of that cell's catchment.
  area: F64,
  coverage: Coverage,
  // This is given just if the inlet is under water.
  pit: Pit?,
  // The part of the area whose water passes through no other culvert first.
  direct_area: F64,
  // The position in the list of the next culvert that it passes through, if there is one.
  next: Size?,
}

pub fn report(
  grid: Grid,
  flow: Flow,
  counts: [u32],
  doubts: [Doubts],
  placements: [Placement],
) -> List<CulvertReport> {
  proved require is_worked_out(grid, flow, counts, doubts) and are_laid(placements, grid)
  claim result.size == placements.size
  claim every at, each in result { each.is_true_of(grid, flow, doubts, placements, at) }

  if placements.is_empty() { return [] }

  inlets = placements.map(ends => inlet_of(grid, flow, ends))
  pits = inlet_pits(grid, flow, counts, doubts, inlets)
  firsts = first_culverts(grid, flow, inlets, proof_only(placements))
  var direct_counts = List.filled(placements.size + 1, 0)
  for index, first in firsts {
    invariant every at in 0..placements.size {
      direct_counts[at] == direct_count(grid, flow, placements, at, index)
    }

    direct_counts[first] += 1
  }

  var reports = List<CulvertReport>()
  for at, ends in placements {
    intake = inlets[at].map(inlet => {
      proof is_marked_rightly(grid, flow, doubts, inlet)
      next = firsts[flow.receiver(grid, inlet)]
      Intake {
        inlet: grid.cell_at(inlet),
        area: grid.area_of(counts[inlet]),
        coverage: doubts[inlet].coverage(),
        pit: pits[at],
        direct_area: grid.area_of(direct_counts[at]),
        next: if next < placements.size { next } else { none },
      }
    })

    reports.push(CulvertReport { ends, intake })
  }

  reports
}

fn inlet_of(grid: Grid, flow: Flow, ends: Placement) -> Int? {
  claim (result else -1) == inlet_index(grid, flow, ends) and result != -1

  (a, b) = (grid.index_of(ends.a.to), grid.index_of(ends.b.to))
  if flow.receiver(grid, a) == b { return a }
  if flow.receiver(grid, b) == a { b } else { none }
}

// For each culvert, the pit that its inlet is in, if it has both.
fn inlet_pits(
  grid: Grid,
  flow: Flow,
  counts: [u32],
  doubts: [Doubts],
  inlets: [Int?],
) -> List<Pit?> {
  proved require is_worked_out(grid, flow, counts, doubts)
  proved require every inlet in inlets {
    if inlet is some(index) { is_land(grid, index) }
  }

  claim result.size == inlets.size
  claim every at, pit in result {
    if inlets[at] is some(index) { is_pit_at(pit, grid, flow, doubts, index) }
  }

  var finder = PitFinder.new(grid), pits = List<Pit?>()
  for inlet in inlets {
    pits.push(
      if inlet is some(index) { finder.pit_at(grid, flow, counts, doubts, index) } else { none }
    )
  }

  pits
}

// For each index, the first culvert that its water passes through, or `inlets.size` for none.
// One pass does for them all, where following each culvert's water could cross the map each time.
fn first_culverts(
  grid: Grid,
  flow: Flow,
  inlets: [Int?],
  placements: ProofOnly<[Placement]>,
) -> List<u32> {
  proved require flow.drains(grid) and are_laid(placements, grid) and inlets.size == placements.size
  proved require every at, inlet in inlets {
    (inlet else -1) == inlet_index(grid, flow, placements[at]) and inlet != -1
  }

  claim result.size == grid.kinds.size
  claim every i, first in result { first == first_culvert(grid, flow, placements, i) }

  var firsts = List.filled(grid.size(), u32(inlets.size))
  for at, inlet in inlets {
    invariant every i, first in firsts {
      first
        == if entered_at(grid, flow, placements, i) < at {
          entered_at(grid, flow, placements, i)
        } else {
          placements.size
        }
    }

    if inlet is some(index) { firsts[index] = u32(at) }
  }

  for done, index in flow.order {
    invariant every i, first in firsts {
      first
        == if is_land(grid, i) and flow.ranks[i] < done {
          first_culvert(grid, flow, placements, i)
        } else {
          entered_at(grid, flow, placements, i)
        }
    }

    if firsts[index] == inlets.size { firsts[index] = firsts[flow.receiver(grid, index)] }
  }

  firsts
}

// Each culvert is a pipe in the grid, and no two share an end.
pub spec fn are_laid(placements: [Placement], grid: Grid) -> Bool {
  (every ends in placements { is_laid(grid, ends) }) and every j in 0..placements.size {
    every k in 0..j { are_apart(grid, placements[j], placements[k]) }
  }
}

spec fn is_laid(grid: Grid, ends: Placement) -> Bool {
  (a, b) = (index_at(grid, ends.a.to), index_at(grid, ends.b.to))
  a != b
    and is_land(grid, a)
    and is_land(grid, b)
    and step(grid, a, :pipe) == b
    and step(grid, b, :pipe) == a
}

spec fn are_apart(grid: Grid, one: Placement, other: Placement) -> Bool {
  (a, b) = (index_at(grid, one.a.to), index_at(grid, one.b.to))
  (c, d) = (index_at(grid, other.a.to), index_at(grid, other.b.to))
  a != c and a != d and b != c and b != d
}

// The end that drains straight to the other, or -1, to which nothing drains, if neither does.
pub spec fn inlet_index(grid: Grid, flow: Flow, ends: Placement) -> Int {
  (a, b) = (index_at(grid, ends.a.to), index_at(grid, ends.b.to))
  if flow.next(grid, a) == b { return a }
  if flow.next(grid, b) == a { b } else { -1 }
}

// The culvert that water enters at this cell. Here and below, `placements.size` stands for none.
spec fn entered_at(grid: Grid, flow: Flow, placements: [Placement], index: Int) -> Int {
  placements.find_where(ends => inlet_index(grid, flow, ends) == index) else placements.size
}

// Follows a drop from `start` until it enters a culvert.
spec fn first_culvert(grid: Grid, flow: Flow, placements: [Placement], start: Int) -> Int {
  decreases flow.rank(start)
  claim 0 <= result <= placements.size

  if not is_land(grid, start) { return placements.size }
  (here, next) = (entered_at(grid, flow, placements, start), flow.next(grid, start))
  if here < placements.size or flow.rank(next) >= flow.rank(start) { return here }
  first_culvert(grid, flow, placements, next)
}

spec fn next_culvert(grid: Grid, flow: Flow, placements: [Placement], ends: Placement) -> Int {
  first_culvert(grid, flow, placements, flow.next(grid, inlet_index(grid, flow, ends)))
}

// How many of the indexes before `end` have culvert `at` as their first.
spec fn direct_count(grid: Grid, flow: Flow, placements: [Placement], at: Int, end: Int) -> Int {
  range_list(0, end).count(start => first_culvert(grid, flow, placements, start) == at)
}

// Whether this is the report on culvert `at`.
pub spec fn CulvertReport.is_true_of(
  self,
  grid: Grid,
  flow: Flow,
  doubts: [Doubts],
  placements: [Placement],
  at: Int,
) -> Bool {
  ends = placements.get(at) else return false
  inlet = inlet_index(grid, flow, ends)
  identical(@ends, ends)
    and if @intake is some(water) {
      is_land(grid, inlet)
        and grid.contains(water.inlet)
        and index_at(grid, water.inlet) == inlet
        and identical(water.area, exact_area(grid, flow.drained_count(grid, inlet)))
        and is_mark_at(water.coverage, grid, flow, doubts, inlet)
        and is_pit_at(water.pit, grid, flow, doubts, inlet)
        and identical(
          water.direct_area,
          exact_area(grid, direct_count(grid, flow, placements, at, grid.kinds.size)),
        )
        and (water.next else placements.size) == next_culvert(grid, flow, placements, ends)
        and water.next != placements.size
    } else {
      inlet == -1
    }
}

// The land that drains through culvert `at` is its direct land, and that of the culverts that have
// it as their next. No cell is left out or counted twice.
pub spec fn adds_up(grid: Grid, flow: Flow, placements: [Placement], at: Int) -> Bool {
  ends = placements.get(at) else return false
  flow.drained_count(grid, inlet_index(grid, flow, ends))
    == direct_count(grid, flow, placements, at, grid.kinds.size) + placements.sum(other => {
      if next_culvert(grid, flow, placements, other) == at {
        flow.drained_count(grid, inlet_index(grid, flow, other))
      } else {
        0
      }
    })
}

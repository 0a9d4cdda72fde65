// Works out which catchments may continue beyond the data.
//
// Touching the border isn't the only way. The flood takes each low point of the border as a way
// out, but unsurveyed ground may block it. The water would then rise, and spill into a catchment
// that lies well inside the map.

import graph { UnionFind }
import ./flood { Flow }
import ./grid { Direction, Grid, is_land, step }

// The reasons why more land may drain to a point than the grid shows. Several can hold at once.
pub data Doubts {
  // The catchment reaches the edge of the grid, or missing data that's joined to it.
  reaches_edge: Bool = false,
  // The catchment holds or borders a gap that surveyed land encloses.
  reaches_gap: Bool = false,
  // A flat or a hollow that runs beyond the data may spill into the catchment.
  may_take_overflow: Bool = false,
}

// Whether a catchment is known to end within the data.
pub type Coverage = complete | possibly_incomplete(Doubts)

pub fn Doubts.coverage(self) -> Coverage {
  claim (result != :complete) == has_any(self)

  if self == Doubts {} { :complete } else { :possibly_incomplete(self) }
}

pub spec fn has_any(doubts: Doubts) -> Bool {
  doubts.reaches_edge or doubts.reaches_gap or doubts.may_take_overflow
}

// Whether a cell or one of its eight neighbors has no elevation.
pub spec fn touches_unknown(grid: Grid, index: Int) -> Bool {
  not is_surveyed(grid, index)
    or any way: Direction { not is_surveyed(grid, step(grid, index, way)) }
}

spec fn is_surveyed(grid: Grid, index: Int) -> Bool {
  0 <= index < grid.kinds.size and grid.kinds[index] == :surveyed
}

// Each cell that touches the unknown is in doubt, and so is each that a cell in doubt drains into.
pub spec fn are_thorough(doubts: [Doubts], grid: Grid, flow: Flow) -> Bool {
  marks_border(doubts, grid) and every i in 0..doubts.size {
    if is_land(grid, i) { is_carried(doubts, grid, flow, i) }
  }
}

spec fn marks_border(doubts: [Doubts], grid: Grid) -> Bool {
  doubts.size == grid.kinds.size and every i in 0..doubts.size {
    if is_land(grid, i) and touches_unknown(grid, i) { has_any(doubts[i]) }
  }
}

spec fn is_carried(doubts: [Doubts], grid: Grid, flow: Flow, index: Int) -> Bool {
  next = step(grid, index, flow.directions[index])
  if is_land(grid, next) and has_any(doubts[index]) { has_any(doubts[next]) }
}

// The doubts about the catchment of each index.
pub fn find(grid: Grid, flow: Flow) -> List<Doubts> {
  proved require flow.drains(grid)
  claim are_thorough(result, grid, flow)

  var doubts = List.filled_by(grid.size(), index => own_doubts(grid, index))
  mark_passes(grid, flow, edit doubts)
  spread_over_flats(grid, flow, edit doubts)
  carry_downstream(grid, flow, edit doubts)
  doubts
}

fn own_doubts(grid: Grid, index: Int) -> Doubts {
  claim if is_land(grid, index) and touches_unknown(grid, index) { has_any(result) }

  if not grid.is_on_map(index) { return Doubts {} }
  Doubts {
    reaches_edge: grid.way_off(index) is not none,
    reaches_gap: grid.kinds[index] == :gap
      or Direction.all.any(way => grid.kinds[grid.neighbor(index, way)] == :gap),
  }
}

// Numbers the basins, and gives each surveyed cell its basin's number. A basin is the land whose
// water first meets missing data at the same cell.
fn label_basins(grid: Grid, flow: Flow) -> List<u32> {
  var basins = List.filled(grid.size(), u32(0)), count: u32 = 0
  for index in flow.order {
    receiver = flow.receiver(grid, index)
    if grid.kinds[receiver] == :surveyed {
      basins[index] = basins[receiver]
    } else {
      basins[index] = count
      count += 1
    }
  }

  basins
}

// Marks each place where a blocked basin could spill into another. It raises the water a level at a
// time, and joins the basins that meet. A pass counts only if its two sides weren't joined at a
// lower level, since the water would have escaped there first.
fn mark_passes(grid: Grid, flow: Flow, edit doubts: [Doubts]) {
  proved require marks_border(doubts, grid)
  claim marks_border(doubts, grid)

  basins = label_basins(grid, flow)
  var lakes = UnionFind.new(), meetings = List<(u32, u32)>(), level = -F32.infinity()
  for index in flow.order {
    if grid.kinds[index] != :surveyed { continue }

    // Joining waits until the level rises, so that each of several equal passes is marked.
    if flow.levels[index] > level {
      for (a, b) in meetings { _ = lakes.union(a, b) }
      meetings.clear()
      level = flow.levels[index]
    }

    for way in Direction.all {
      neighbor = grid.neighbor(index, way)
      (here, there) = (basins[index], basins[neighbor])
      if here == there or grid.kinds[neighbor] != :surveyed { continue }
      if flow.levels[neighbor] <= level and lakes.find(here) != lakes.find(there) {
        doubts[index].may_take_overflow = true
        doubts[neighbor].may_take_overflow = true
        meetings.push((here, there))
      }
    }
  }
}

// Water that arrives on a flat from beyond the data could cross it in any direction, so the whole
// flat is in doubt, and so is each of its outlets.
fn spread_over_flats(grid: Grid, flow: Flow, edit doubts: [Doubts]) {
  proved require marks_border(doubts, grid)
  claim marks_border(doubts, grid)

  var pending = List<Int>()
  for index, doubt in doubts {
    if doubt != Doubts {} { pending.push(index) }
  }

  while pending.pop() is some(index) {
    if not flow.is_flat(grid, index) { continue }
    for way in Direction.all {
      neighbor = grid.neighbor(index, way)
      is_level = grid.is_on_map(neighbor) and flow.levels[neighbor] == flow.levels[index]
      if is_level and not doubts[neighbor].may_take_overflow {
        doubts[neighbor].may_take_overflow = true
        pending.push(neighbor)
      }
    }
  }
}

fn carry_downstream(grid: Grid, flow: Flow, edit doubts: [Doubts]) {
  proved require flow.drains(grid) and marks_border(doubts, grid)
  claim are_thorough(doubts, grid, flow)

  for at, index in reverse flow.order {
    invariant every i in 0..doubts.size {
      if is_land(grid, i) and flow.ranks[i] >= at { is_carried(doubts, grid, flow, i) }
    }

    receiver = flow.receiver(grid, index)
    if grid.is_on_map(receiver) { doubts[receiver] = doubts[receiver].joined(doubts[index]) }
  }
}

fn Doubts.joined(self, other: Doubts) -> Doubts {
  Doubts {
    reaches_edge: @reaches_edge or other.reaches_edge,
    reaches_gap: @reaches_gap or other.reaches_gap,
    may_take_overflow: @may_take_overflow or other.may_take_overflow,
  }
}

// Doubt about a cell reaches each cell that its water does.
pub proof fn reach_downstream(doubts: [Doubts], grid: Grid, flow: Flow, start: Int, outlet: Int) {
  require flow.drains(grid), are_thorough(doubts, grid, flow), flow.drains_to(grid, start, outlet)
  decreases flow.rank(start)
  claim if has_any(doubts[start]) { has_any(doubts[outlet]) }

  if start != outlet {
    reach_downstream(doubts, grid, flow, flow.next(grid, start), outlet)
  }
}

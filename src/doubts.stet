// Works out which catchments may continue beyond the data.
//
// Touching the border isn't the only way. The flood takes each low point of the border as a way
// out, but unsurveyed ground may block it. The water would then rise, and spill into a catchment
// that lies well inside the map.
//
// A wider survey can also move the end of a culvert. That's like taking its pipe away, which blocks
// a way out, and laying another, by which water from anywhere could come in.

part proofs/doubts

import graph { UnionFind }
import ./detours { Detours }
import ./flood { Flow }
import ./grid { Cell, Direction, Grid, Kind, eight_neighbors, index_at, is_gap, is_land, step }
import ./placing { Leeway }

// The reasons why more land may drain to a point than the grid shows. Several can hold at once.
pub data Doubts {
  // The catchment reaches the edge of the grid, or missing data that's joined to it.
  reaches_edge: Bool = false,
  // The catchment holds or borders a gap that surveyed land encloses.
  reaches_gap: Bool = false,
  // A flat or a hollow that runs beyond the data may spill into the catchment, or a wider survey
  // may move a culvert and bring water to it.
  may_take_overflow: Bool = false,
}

// Whether a catchment is known to end within the data.
pub type Coverage = complete | possibly_incomplete(Doubts)

pub fn Doubts.coverage(self) -> Coverage {
  claim (result != :complete) == has_any(self)
  claim if result is :possibly_incomplete(why) { why == self }

  if self == Doubts {} { :complete } else { :possibly_incomplete(self) }
}

pub spec fn has_any(doubts: Doubts) -> Bool {
  doubts.reaches_edge or doubts.reaches_gap or doubts.may_take_overflow
}

// Whether a cell or one of its eight neighbors has no elevation.
pub spec fn touches_unknown(grid: Grid, index: Int) -> Bool {
  not is_surveyed(grid, index)
    or any way: Direction { not is_surveyed(grid, step(grid, index, way)) }
}

spec fn is_surveyed(grid: Grid, index: Int) -> Bool {
  0 <= index < grid.kinds.size and grid.kinds[index] == :surveyed
}

spec fn touches_edge(grid: Grid, index: Int) -> Bool {
  any way: Direction { not is_land(grid, step(grid, index, way)) }
}

spec fn touches_gap(grid: Grid, index: Int) -> Bool {
  is_gap(grid, index) or any way: Direction { is_gap(grid, step(grid, index, way)) }
}

spec fn is_fed_from_edge(grid: Grid, flow: Flow, outlet: Int) -> Bool {
  any start in 0..grid.kinds.size {
    touches_edge(grid, start) and flow.drains_to(grid, start, outlet)
  }
}

spec fn is_fed_from_gap(grid: Grid, flow: Flow, outlet: Int) -> Bool {
  any start in 0..grid.kinds.size {
    touches_gap(grid, start) and flow.drains_to(grid, start, outlet)
  }
}

// A catchment is said to reach the edge or a gap exactly if it does, and a mark always has a
// reason.
spec fn Coverage.is_true_of(self, grid: Grid, flow: Flow, outlet: Int) -> Bool {
  match self {
    :complete =>
      not is_fed_from_edge(grid, flow, outlet) and not is_fed_from_gap(grid, flow, outlet)
    :possibly_incomplete(why) => has_any(why) and why.are_true_of(grid, flow, outlet)
  }
}

spec fn Doubts.are_true_of(self, grid: Grid, flow: Flow, outlet: Int) -> Bool {
  @reaches_edge == is_fed_from_edge(grid, flow, outlet)
    and @reaches_gap == is_fed_from_gap(grid, flow, outlet)
}

// Whether this is the mark for a cell's catchment. Streams, culverts and pits get the same one.
pub spec fn is_mark_at(
  coverage: Coverage,
  grid: Grid,
  flow: Flow,
  doubts: [Doubts],
  outlet: Int,
) -> Bool {
  doubts.get(outlet) is some(own)
    and coverage == own.coverage()
    and coverage.is_true_of(grid, flow, outlet)
    and (coverage != :complete or is_enclosed(grid, flow, outlet))
}

// No water comes to this cell from one that touches the edge or a gap.
spec fn is_enclosed(grid: Grid, flow: Flow, outlet: Int) -> Bool {
  every start: Int {
    if flow.drains_to(grid, start, outlet) { not touches_unknown(grid, start) }
  }
}

// Each cell has the doubts that are true of its catchment, and passes all that it has downstream.
pub spec fn are_thorough(doubts: [Doubts], grid: Grid, flow: Flow) -> Bool {
  doubts.size == grid.kinds.size and every i in 0..doubts.size {
    if is_land(grid, i) {
      doubts[i].are_true_of(grid, flow, i) and is_carried(doubts, grid, flow, i)
    }
  }
}

spec fn is_carried(doubts: [Doubts], grid: Grid, flow: Flow, index: Int) -> Bool {
  next = flow.next(grid, index)
  if is_land(grid, next) { doubts[next].include(doubts[index]) }
}

spec fn Doubts.include(self, other: Doubts) -> Bool {
  (@reaches_edge or not other.reaches_edge)
    and (@reaches_gap or not other.reaches_gap)
    and (@may_take_overflow or not other.may_take_overflow)
}

// The doubts about the catchment of each index.
pub fn find(grid: Grid, flow: Flow, leeway: Leeway) -> List<Doubts> {
  proved require flow.drains(grid)
  claim are_thorough(result, grid, flow)

  var doubts = List.filled_by(grid.size(), index => own_doubts(grid, index))
  for index in leeway.sites { doubts[index].may_take_overflow = true }
  mark_passes(grid, flow, leeway, edit doubts)
  mark_detours(grid, flow, edit doubts)
  carry_downstream(grid, flow, edit doubts)
  doubts
}

fn own_doubts(grid: Grid, index: Int) -> Doubts {
  claim if is_land(grid, index) { result.are_own(grid, index) }

  if not grid.is_on_map(index) { return Doubts {} }
  Doubts {
    reaches_edge: grid.way_off(index) is not none,
    reaches_gap: grid.kinds[index] == :gap
      or eight_neighbors.any(way => grid.kinds[grid.neighbor(index, way)] == :gap),
  }
}

// Numbers the basins, and gives each surveyed cell its basin's number. A basin is the land whose
// water first meets missing data at the same cell, or first enters the same pipe that could move.
fn label_basins(grid: Grid, flow: Flow, leeway: Leeway) -> List<u32> {
  var basins = List.filled(grid.size(), u32(0)), count: u32 = 0
  for index in flow.order {
    receiver = flow.receiver(grid, index)
    if grid.kinds[receiver] == :surveyed and not leeway.could_cut(index, flow.directions[index]) {
      basins[index] = basins[receiver]
    } else {
      basins[index] = count
      count += 1
    }
  }

  basins
}

// Marks each place where a blocked basin could spill into another. It raises the water a level at a
// time, and joins the basins that meet. A pass counts only if its two sides weren't joined at a
// lower level, since the water would have escaped there first.
fn mark_passes(grid: Grid, flow: Flow, leeway: Leeway, edit doubts: [Doubts]) {
  proved require marks_border(doubts, grid)
  claim marks_border(doubts, grid)

  basins = label_basins(grid, flow, leeway)
  var lakes = UnionFind.new(), meetings = List<(u32, u32)>(), level = -F32.infinity()

  // On a flat, basins meet at nearly every cell, so a meeting is only kept if it joins new ones.
  var have_met = UnionFind.new()
  for index in flow.order {
    if grid.kinds[index] != :surveyed { continue }

    // Joining waits until the level rises, so that each of several equal passes is marked.
    if flow.levels[index] > level {
      for (a, b) in meetings { _ = lakes.union(a, b) }
      meetings.clear()
      level = flow.levels[index]
    }

    for way in Direction.all {
      neighbor = grid.neighbor(index, way)
      (here, there) = (basins[index], basins[neighbor])
      if here == there or grid.kinds[neighbor] != :surveyed or leeway.could_cut(index, way) {
        continue
      }

      if flow.levels[neighbor] <= level and lakes.find(here) != lakes.find(there) {
        doubts[index].may_take_overflow = true
        doubts[neighbor].may_take_overflow = true
        if have_met.union(here, there) { meetings.push((here, there)) }
      }
    }
  }
}

// Water from a cell that's in doubt needn't keep to its flow path in a wider survey.
fn mark_detours(grid: Grid, flow: Flow, edit doubts: [Doubts]) {
  proved require marks_border(doubts, grid)
  claim marks_border(doubts, grid)

  var detours = Detours.new(grid, flow)
  for index, doubt in doubts {
    if doubt != Doubts {} { detours.search_from(grid, flow, index) }
  }

  for index in 0..doubts.size {
    if detours.pass_through(index) { doubts[index].may_take_overflow = true }
  }
}

fn carry_downstream(grid: Grid, flow: Flow, edit doubts: [Doubts]) {
  proved require flow.drains(grid) and marks_border(doubts, grid)
  claim are_thorough(doubts, grid, flow)

  for at, index in reverse flow.order {
    invariant every i in 0..doubts.size {
      if is_land(grid, i) and flow.ranks[i] >= at { is_carried(doubts, grid, flow, i) }
    }

    invariant are_founded(doubts, grid, flow)

    proof receiver_is_fed_too(grid, flow, index)
    receiver = flow.receiver(grid, index)
    if grid.is_on_map(receiver) { doubts[receiver] = doubts[receiver].joined(doubts[index]) }
  }

  prove every i in 0..doubts.size {
    if is_land(grid, i) { doubts[i].are_true_of(grid, flow, i) }
  } by {
    prove every start in 0..doubts.size {
      if flow.drains_to(grid, start, i) { doubts[i].include(doubts[start]) }
    } by {
      reach_downstream(doubts, grid, flow, start, i)
    }
  }
}

fn Doubts.joined(self, other: Doubts) -> Doubts {
  Doubts {
    reaches_edge: @reaches_edge or other.reaches_edge,
    reaches_gap: @reaches_gap or other.reaches_gap,
    may_take_overflow: @may_take_overflow or other.may_take_overflow,
  }
}

pub proof fn is_marked_rightly(grid: Grid, flow: Flow, doubts: [Doubts], outlet: Int) {
  require are_thorough(doubts, grid, flow), is_land(grid, outlet)
  claim is_mark_at(doubts[outlet].coverage(), grid, flow, doubts, outlet)
}

// The directions leave out none of the cells around one.
pub proof fn neighbors_are_surveyed(grid: Grid, cell: Cell, near: Cell) {
  require -1 <= near.column - cell.column <= 1, -1 <= near.row - cell.row <= 1
  require not touches_unknown(grid, index_at(grid, cell))
  claim grid.kinds.get(index_at(grid, near)) == Kind.surveyed
}

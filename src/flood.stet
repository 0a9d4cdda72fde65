// Fills the pits, and decides which way water leaves each cell.
//
// The flood starts from the border of the map and always takes the lowest ground that it has
// reached. A cell only drains into one that was taken before it, or off the map, so water can't go
// round in a circle.

part proofs/flood, proofs/counts

import ./grid { Cell, Direction, Grid, index_at, is_land, step }

pub type Flow {
  // The height of the ground once the pits are filled.
  pub readonly levels: List<F32>,
  pub readonly directions: List<Direction>,
  // The index of each cell on the map. Levels never fall along this list, and a cell comes after
  // the one that it drains into.
  pub readonly order: List<u32>,
  // Where each cell on the map stands in `order`.
  pub readonly ranks: ProofOnly<List<Int>>,
}

// Every cell on the map is in `order` once, and drains off the map or into an earlier one.
pub spec fn Flow.drains(self, grid: Grid) -> Bool {
  @is_listed(grid) and every i in 0..grid.kinds.size {
    if is_land(grid, i) { @is_drained(grid, i) }
  }
}

pub spec fn Flow.is_listed(self, grid: Grid) -> Bool {
  @directions.size == grid.kinds.size
    and @ranks.size == grid.kinds.size
    and every k in 0..@order.size { is_land(grid, @order[k]) and @ranks[@order[k]] == k }
}

pub spec fn Flow.is_drained(self, grid: Grid, i: Int) -> Bool {
  next = step(grid, i, @directions[i])
  0 <= @ranks[i] < @order.size
    and @order[@ranks[i]] == i
    and 0 <= next < grid.kinds.size
    and (not is_land(grid, next) or @ranks[next] < @ranks[i])
}

// Water never climbs, and no cell is under more water than it takes to reach a neighbor's level or
// to leave the map. So each pit is filled exactly to where it spills.
pub spec fn Flow.fills_pits(self, grid: Grid) -> Bool {
  @levels.size == grid.kinds.size
    and @directions.size == grid.kinds.size
    and every i in 0..grid.kinds.size {
      if is_land(grid, i) {
        @runs_down(grid, i) and every way: Direction { @is_held(grid, i, step(grid, i, way)) }
      }
    }
}

pub spec fn Flow.runs_down(self, grid: Grid, i: Int) -> Bool {
  next = step(grid, i, @directions[i])
  @levels[i] >= grid.ground[i] and (not is_land(grid, next) or @levels[next] <= @levels[i])
}

// A cell is dry, or else this neighbor is high enough to hold its water back.
pub spec fn Flow.is_held(self, grid: Grid, i: Int, neighbor: Int) -> Bool {
  @levels[i] == grid.ground[i] or is_land(grid, neighbor) and @levels[i] <= @levels[neighbor]
}

// A cell that the flood has reached, with the step that it was offered as a way out.
data Candidate {
  // The ground at the higher end of the step.
  height: F32,
  // How far its water has to go over level ground. For a climb it's minus the slope instead.
  cost: F32,
  index: u32,
}

fn Candidate.climbing(grid: Grid, index: Int, way: Direction) -> Candidate {
  height = grid.ground[grid.neighbor(index, way)]
  cost = (grid.ground[index] - height) / grid.step_length(index, way)
  Candidate { height, cost, index: u32(index) }
}

// The flood goes down into a pit by the steepest way, so the pit's water climbs out along cells
// that would drain to its bottom. Which side a pit spills on then changes the flow only on the ways
// down from its passes, and the mark for overflow relies on that. Distance makes water take the
// shortest way over a dead flat. The index settles ties in a way that doesn't depend on the rest of
// the map.
fn is_before(a: Candidate, b: Candidate) -> Bool {
  if a.height != b.height { return a.height < b.height }
  if a.cost != b.cost { return a.cost < b.cost }
  a.index < b.index
}

// A cell is reached once it's next to the flood, and taken once its direction is final.
type Stage = unreached | reached | taken

type Flood {
  flow: Flow,
  stages: List<Stage>,
  // How far each reached cell's water has to go over level ground, by the way that it now has.
  distances: List<F32>,
  candidates: Heap<Candidate>,
  // The distance of the last dry cell that was taken, which in a pit is the one where it spills.
  spill_distance: F32 = 0.0,
}

pub fn Flow.new(grid: Grid) -> Flow {
  claim result.drains(grid)
  claim result.fills_pits(grid)
  claim terminates

  var flood = Flood.from_border(grid)
  while flood.candidates.pop(is_before) is some(candidate) {
    invariant flood.is_sound(grid) and flood.has_border(grid) and flood.has_spread(grid, -1)
    invariant flood.is_queued() and flood.is_ordered(grid) and flood.is_filling(grid)
    decreases (flood.untaken_count(), flood.candidates.size)

    // A cell is queued again if a better way out of it turns up.
    if flood.stages[candidate.index] == :taken { continue }
    flood.take_cell(grid, candidate.index)
    flood.spread_from(grid, candidate.index)
  }

  proof reaches_everywhere(flood, grid, grid.kinds.size)
  flood.flow
}

fn Flood.from_border(grid: Grid) -> Flood {
  claim result.is_sound(grid) and result.has_border(grid) and result.has_spread(grid, -1)
  claim result.is_queued() and result.is_ordered(grid) and result.is_filling(grid)

  directions = List.filled(grid.size(), Direction.east)
  var flood = Flood {
    flow: Flow {
      levels: grid.ground,
      directions,
      order: [],
      ranks: proof_only(List.filled(grid.size(), 0)),
    },
    stages: List.filled(grid.size(), Stage.unreached),
    distances: List.filled(grid.size(), F32(0.0)),
    candidates: Heap(),
  }

  for index in 0..grid.size() {
    invariant every i in 0..index { flood.is_met_from_border(grid, i) }

    if grid.is_on_map(index) and grid.way_off(index) is some(way) {
      flood.reach(grid, index, way, 0.0)
    }
  }

  flood
}

// Queues a cell, to drain by `way` unless a better one turns up.
fn Flood.reach(edit self, grid: Grid, index: Int, way: Direction, distance: F32) {
  proved require @is_sound(grid) and is_land(grid, index) and @stages[index] != :taken
  proved require @is_way_out(grid, step(grid, index, way))
  proved require @is_under_water(grid, step(grid, index, way))
  claim @is_sound(grid)
  claim if (old self).is_queued() { @is_queued() }
  claim if (old self).is_ordered(grid) and distance >= 0.0 { @is_ordered(grid) }
  claim identical(@flow.levels, old @flow.levels) and @flow.order == old @flow.order
  claim every i in 0..@stages.size {
    i == index or @flow.directions[i] == (old @flow.directions)[i]
  }

  claim @stages[index] == :reached and @untaken_count() == (old self).untaken_count()
  claim every i in 0..@stages.size { i == index or @stages[i] == (old @stages)[i] }

  @stages[index] = :reached
  @flow.directions[index] = way
  @distances[index] = distance

  candidate = if @flow.climbs(grid, index) {
    Candidate.climbing(grid, index, way)
  } else {
    Candidate { height: grid.ground[index], cost: distance, index: u32(index) }
  }

  prove if distance >= 0.0 {
    not candidate.cost.is_nan() and not candidate.height.is_nan()
  }

  @candidates.push(candidate, is_before)
}

fn Flood.take_cell(edit self, grid: Grid, index: u32) {
  proved require @is_sound(grid) and is_land(grid, index) and @stages[index] == :reached
  proved require @is_filling(grid)
  proved require every i in 0..@stages.size {
    if @stages[i] == :reached { grid.ground[index] <= max(grid.ground[i], @water()) }
  }

  claim @is_sound(grid)
  claim @is_filling(grid) and @water() == @flow.levels[index] and @water() >= (old self).water()
  claim identical(@candidates, old @candidates) and identical(@distances, old @distances)
  claim identical(@spill_distance, old @spill_distance)
  claim @stages[index] == :taken and @untaken_count() < (old self).untaken_count()
  claim every i in 0..@stages.size { i == index or @stages[i] == (old @stages)[i] }

  other_end = grid.neighbor(index, :pipe)
  if @stages[other_end] == :taken and @flow.levels[other_end] < @flow.levels[index] {
    @flow.directions[index] = :pipe
  } else if @steepest_descent(grid, index) is some(way) {
    @flow.directions[index] = way
  }

  @stages[index] = :taken
  @flow.ranks = proof_only(replaced(@flow.ranks, index, @flow.order.size))
  @flow.order.push(index)
}

// Offers a cell that has just been taken to each of its neighbors, as a way out.
fn Flood.spread_from(edit self, grid: Grid, index: Int) {
  proved require @is_sound(grid) and is_land(grid, index) and @stages[index] == :taken
  proved require @is_queued()
    and @is_ordered(grid)
    and @has_border(grid)
    and @has_spread(grid, index)
  proved require @is_filling(grid) and @water() == @flow.levels[index]
  claim @is_sound(grid) and @is_queued() and @is_ordered(grid) and @is_filling(grid)
  claim @has_only_reached(old self) and @has_border(grid) and @has_spread(grid, -1)
  claim @untaken_count() == (old self).untaken_count()

  level = @flow.levels[index]
  if level == grid.ground[index] { @spill_distance = @distances[index] }

  for at, way in Direction.all {
    invariant @is_sound(grid) and @is_queued() and @has_only_reached(old self)
    invariant @is_ordered(grid)
      and @is_filling(grid)
      and @water() == level
      and @flow.levels[index] == level
    invariant every done: Direction {
      if Int(done) < at { @is_met(grid, step(grid, index, done)) }
    }

    neighbor = grid.neighbor(index, way)
    if @stages[neighbor] == :taken or not grid.is_on_map(neighbor) { continue }

    // Slopes in a pit add no distance, so a terrace there drains to its own lower edge. They don't
    // start again from 0, or one pit in a flat would draw water away from the flat's other outlets.
    ground = grid.ground[neighbor]
    distance: F32 = if ground > level {
      0.0
    } else if ground == grid.ground[index] {
      @distances[index] + grid.step_length(index, way)
    } else {
      @spill_distance
    }

    prove distance >= 0.0

    // The flood came here without taking the neighbor's climb, so this step is no higher.
    if @stages[neighbor] == :unreached
        or distance < @distances[neighbor]
        or @flow.climbs(grid, neighbor) {
      @reach(grid, neighbor, way.opposite(), distance)
      @flow.levels[neighbor] = max(ground, level)
    }
  }
}

// The steepest way down to a cell that's already taken, if there is one. Water runs down the real
// ground, so how full a pit is changes neither what drains into it nor the way to its bottom.
fn Flood.steepest_descent(self, grid: Grid, index: Int) -> Direction? {
  claim if result is some(way) { @is_taken(step(grid, index, way)) }

  // A way to a lower level, or off the map, comes before any into a pit that's filled to this one.
  levels = @flow.levels[..]
  is_on_border = not grid.is_on_map(@flow.receiver(grid, index))
  var best: Direction? = none, best_fall = (is_on_border, 0.0)
  for way in Direction.all {
    neighbor = grid.neighbor(index, way)
    if @stages[neighbor] != :taken { continue }

    height = if grid.kinds[neighbor] == :gap { levels[neighbor] } else { grid.ground[neighbor] }
    fall = (levels[neighbor] < levels[index], slope(grid, index, way, height))
    if fall > best_fall { (best, best_fall) = (way, fall) }
  }

  best
}

fn slope(grid: Grid, top: Int, way: Direction, bottom: F32) -> F64 {
  (F64(grid.ground[top]) - F64(bottom)) / F64(grid.step_length(top, way))
}

// Whether water would run down from a cell by one of these two ways, but a lake's water would climb
// to it by the other. That takes slopes that are equal, or that differ only by rounding.
pub fn are_rival_ways(grid: Grid, top: Int, a: Direction, b: Direction) -> Bool {
  (foot_a, foot_b) = (grid.neighbor(top, a), grid.neighbor(top, b))
  climb_a = Candidate.climbing(grid, foot_a, a.opposite())
  climb_b = Candidate.climbing(grid, foot_b, b.opposite())
  is_steeper(grid, top, a, b) != is_before(climb_a, climb_b)
}

// Of two ways down that are equally steep, the earlier direction counts as the steeper.
pub fn is_steeper(grid: Grid, top: Int, a: Direction, b: Direction) -> Bool {
  slope_a = slope(grid, top, a, grid.ground[grid.neighbor(top, a)])
  slope_b = slope(grid, top, b, grid.ground[grid.neighbor(top, b)])
  slope_a > slope_b or slope_a == slope_b and Int(a) < Int(b)
}

// The cell that this one drains into, which may be off the map.
pub fn Flow.receiver(self, grid: Grid, index: Int) -> Int {
  grid.neighbor(index, @directions[index])
}

// Whether water leaves this cell up the real ground, as it does on its way out of a pit.
fn Flow.climbs(self, grid: Grid, index: Int) -> Bool {
  receiver = @receiver(grid, index)
  grid.is_on_map(receiver) and grid.ground[receiver] > grid.ground[index]
}

// These are `receiver` and `ranks` for claims, where any index is allowed.
pub spec fn Flow.next(self, grid: Grid, index: Int) -> Int {
  step(grid, index, @directions.get(index) else Direction.east)
}

pub spec fn Flow.rank(self, index: Int) -> Int { max(@ranks.get(index) else 0, 0) }

// Whether a drop that lands on `start` passes through `outlet`, which may be the same cell. The
// ranks only show that the recursion ends, since they fall at every step of a flow that `drains`.
pub spec fn Flow.drains_to(self, grid: Grid, start: Int, outlet: Int) -> Bool {
  decreases @rank(start)
  claim if result {
    is_land(grid, outlet) and (start == outlet or @rank(outlet) < @rank(start))
  }

  if not is_land(grid, start) { return false }
  next = @next(grid, start)
  start == outlet or @rank(next) < @rank(start) and @drains_to(grid, next, outlet)
}

// Whether the cells are on the map, and each drains into the one after it.
pub spec fn Flow.leads_along(self, grid: Grid, cells: [Cell]) -> Bool {
  (every cell in cells { grid.contains(cell) and is_land(grid, index_at(grid, cell)) })
    and every k in 1..cells.size {
      index_at(grid, cells[k]) == @next(grid, index_at(grid, cells[k - 1]))
    }
}

// How many cells drain to `outlet`.
pub spec fn Flow.drained_count(self, grid: Grid, outlet: Int) -> Int {
  claim 0 <= result <= grid.kinds.size

  range_list(0, grid.kinds.size).count(start => @drains_to(grid, start, outlet))
}

pub spec fn are_counted(counts: [u32], grid: Grid, flow: Flow) -> Bool {
  counts.size == grid.kinds.size
    and every i in 0..counts.size { counts[i] == flow.drained_count(grid, i) }
}

// Whether the cell has no lower neighbor on the map, once the pits are filled.
pub fn Flow.is_flat(self, grid: Grid, index: Int) -> Bool {
  receiver = @receiver(grid, index)
  not grid.is_on_map(receiver) or @levels[receiver] == @levels[index]
}

// Whether the flood raised this cell, which is then in a pit or a gap.
pub fn Flow.is_filled(self, grid: Grid, index: Int) -> Bool { @levels[index] > grid.ground[index] }

// Whether the neighbor in this direction drains into the cell.
pub fn Flow.is_fed_from(self, grid: Grid, index: Int, way: Direction) -> Bool {
  neighbor = grid.neighbor(index, way)
  grid.is_on_map(neighbor) and @directions[neighbor] == way.opposite()
}

// How many cells drain through each cell, counting itself. It's 0 off the map.
pub fn Flow.accumulate(self, grid: Grid) -> List<u32> {
  proved require @drains(grid)
  claim are_counted(result, grid, self)

  var counts = List.filled(grid.size(), u32(0))
  proof none_have_arrived(self, grid)
  for at, index in reverse @order {
    invariant every i in 0..counts.size { counts[i] == @arrived_count(grid, i, at) }

    proof arrivals_move_on(self, grid, at)
    counts[index] += 1
    receiver = @receiver(grid, index)
    if grid.is_on_map(receiver) { counts[receiver] += counts[index] }
  }

  proof all_have_arrived(self, grid)
  counts
}

// Water that comes to a cell also comes to the one that it drains into.
pub proof fn drains_further(flow: Flow, grid: Grid, start: Int, index: Int) {
  require flow.drains(grid),
    flow.drains_to(grid, start, index),
    is_land(grid, flow.next(grid, index))
  decreases flow.rank(start)
  claim flow.drains_to(grid, start, flow.next(grid, index))

  if start != index { drains_further(flow, grid, flow.next(grid, start), index) }
}

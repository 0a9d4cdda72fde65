// Finds where water could leave its flow path, if ground beyond the data held back a lake.
//
// The flood would then come to the same land from another side. Where all heights differ, it still
// joins up the same cells, though water may run along them the other way. But it can settle a tie
// differently, and there are two kinds: a fork, and two ways down that are equally steep. It
// can also drown a pipe, whose upper end then drains by the steepest way like any other cell.

import ./flood { Flow, are_rival_ways, is_steeper }
import ./grid { Direction, Grid, eight_neighbors }

data Marks {
  // Water that comes here could cross the flat or the pit at this level in any direction.
  is_fork: Bool = false,
  is_reached: Bool = false,
  is_detour: Bool = false,
}

pub type Detours { marks: List<Marks>, pending: Deque<u32> }

// Finds the forks. A pit with no equal heights has none.
pub fn Detours.new(grid: Grid, flow: Flow) -> Detours {
  // The flood takes one pit at a time, starting where it spills, and takes a whole hollow in it
  // before any higher ground. `peaks` has the pit's cells that are higher than all taken since.
  var marks = List.filled(grid.size(), Marks {}), spill = 0, peaks = List<u32>()
  for index in flow.order {
    if not flow.is_filled(grid, index) {
      if flow.is_flat(grid, index) { marks[index].is_fork = true }
      continue
    }

    receiver = flow.receiver(grid, index)
    if not flow.is_filled(grid, receiver) {
      spill = receiver
      peaks.clear()
    }

    // Two cells of one height, with lower ground between them, may be passes into the same hollow.
    while peaks.last() is some(peak) and grid.ground[peak] <= grid.ground[index] {
      if grid.ground[peak] == grid.ground[index] {
        (marks[peak].is_fork, marks[index].is_fork) = (true, true)
      }

      _ = peaks.pop()
    }

    peaks.push(index)

    // Any dry cell that's level with the pit could be the way into it, or out of it.
    for way in Direction.all {
      shore = grid.neighbor(index, way)
      if shore != spill and grid.ground[shore] == flow.levels[index] {
        (marks[spill].is_fork, marks[shore].is_fork) = (true, true)
      }
    }
  }

  Detours { marks, pending: Deque() }
}

// Whether a detour that has been found so far passes through this cell.
pub fn Detours.pass_through(self, index: Int) -> Bool { @marks[index].is_detour }

// Follows every way that could be taken by water that comes to `start` from beyond the data.
pub fn Detours.search_from(edit self, grid: Grid, flow: Flow, start: Int) {
  @reach(start, is_fork: flow.is_flat(grid, start))
  while @pending.pop_front() is some(index) {
    if @marks[index].is_fork { @fan_out(grid, flow, index) }

    (receiver, way) = (flow.receiver(grid, index), flow.directions[index])
    if not grid.is_on_map(receiver) { continue }
    @reach(receiver)
    if grid.ground[index] > grid.ground[receiver] {
      @take_rivals(grid, index, way, is_forced: way == :pipe and not flow.is_flat(grid, index))
    } else if grid.ground[index] < grid.ground[receiver] {
      @take_rivals(grid, receiver, way.opposite())
    }
  }
}

// Spreads over a whole flat, with its pits, and to each of its outlets. From an outlet water would
// sooner run downhill, so it only spreads into a pit.
fn Detours.fan_out(edit self, grid: Grid, flow: Flow, index: Int) {
  is_flat = flow.is_flat(grid, index)
  for way in Direction.all {
    neighbor = grid.neighbor(index, way)
    if neighbor == index { continue }

    is_level = grid.is_on_map(neighbor) and flow.levels[neighbor] == flow.levels[index]
    if is_level and (is_flat or flow.is_filled(grid, neighbor)) {
      @marks[neighbor].is_detour = true
      @reach(neighbor, is_fork: flow.is_flat(grid, neighbor))
    }
  }
}

// Takes each way down from `top` that water could use in place of the way `down`. That one
// `is_forced` if water takes it now however steep the others are.
fn Detours.take_rivals(edit self, grid: Grid, top: Int, down: Direction, is_forced: Bool = false) {
  for way in Direction.all {
    foot = grid.neighbor(top, way)
    is_lower = grid.kinds[foot] == :surveyed and grid.ground[foot] < grid.ground[top]
    if not is_lower or foot == grid.neighbor(top, down) { continue }

    (taken, other) = (earliest_way(grid, top, down), earliest_way(grid, top, way))
    if are_rival_ways(grid, top, taken, other)
        or is_forced and is_steeper(grid, top, other, taken) {
      @marks[foot].is_detour = true
      @reach(foot)
    }
  }
}

// If a pipe's ends are side by side, two directions make the same step. Ties go by the earlier.
fn earliest_way(grid: Grid, from: Int, way: Direction) -> Direction {
  if way != :pipe { return way }
  for other in eight_neighbors {
    if grid.neighbor(from, other) == grid.neighbor(from, way) { return other }
  }

  way
}

// Queues a cell when it's first reached, and once more if it then becomes a fork.
fn Detours.reach(edit self, index: Int, is_fork: Bool = false) {
  edit marks = @marks[index]
  if marks.is_reached and (marks.is_fork or not is_fork) { return }
  marks.is_reached = true
  if is_fork { marks.is_fork = true }
  @pending.push_back(u32(index))
}

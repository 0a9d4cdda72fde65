// Why the culverts' areas add up: a drop comes to a culvert directly, or else from just one other.

part of culverts

// By how many of the first `done` culverts a drop from `start` is handed on to culvert `at`.
spec fn times_handed(
  grid: Grid,
  flow: Flow,
  placements: [Placement],
  at: Int,
  done: Int,
  start: Int,
) -> Int {
  decreases done

  ends = placements.get(done - 1) else return 0
  times_handed(grid, flow, placements, at, done - 1, start) + Int(
    next_culvert(grid, flow, placements, ends) == at
      and flow.drains_to(grid, start, inlet_index(grid, flow, ends))
  )
}

// The same for all the drops from before `end`, counted a culvert at a time.
spec fn handed_count(
  grid: Grid,
  flow: Flow,
  placements: [Placement],
  at: Int,
  done: Int,
  end: Int,
) -> Int {
  decreases done

  ends = placements.get(done - 1) else return 0
  earlier = handed_count(grid, flow, placements, at, done - 1, end)
  if next_culvert(grid, flow, placements, ends) != at { return earlier }
  earlier
    + range_list(0, end).count(start => flow.drains_to(grid, start, inlet_index(grid, flow, ends)))
}

proof fn inlets_differ(grid: Grid, flow: Flow, placements: [Placement], at: Int) {
  require are_laid(placements, grid), 0 <= at < placements.size

  spec inlet = inlet_index(grid, flow, placements[at])
  claim inlet == -1 or is_land(grid, inlet) and entered_at(grid, flow, placements, inlet) == at
}

pub proof fn areas_add_up(grid: Grid, flow: Flow, placements: [Placement], at: Int) {
  require flow.drains(grid), are_laid(placements, grid), 0 <= at < placements.size
  claim adds_up(grid, flow, placements, at)

  drops_add_up(grid, flow, placements, at, grid.kinds.size)
}

proof fn drops_add_up(grid: Grid, flow: Flow, placements: [Placement], at: Int, end: Int) {
  require flow.drains(grid), are_laid(placements, grid), 0 <= at < placements.size, end >= 0

  spec inlet = inlet_index(grid, flow, placements[at])
  claim range_list(0, end).count(start => flow.drains_to(grid, start, inlet))
    == direct_count(grid, flow, placements, at, end)
      + handed_count(grid, flow, placements, at, placements.size, end)

  handed_count_grows(grid, flow, placements, at, placements.size, end)
  if end > 0 {
    drops_add_up(grid, flow, placements, at, end - 1)
    drop_comes_once(grid, flow, placements, at, end - 1)
  }
}

proof fn handed_count_grows(
  grid: Grid,
  flow: Flow,
  placements: [Placement],
  at: Int,
  done: Int,
  end: Int,
) {
  require 0 <= done <= placements.size, end >= 0
  claim handed_count(grid, flow, placements, at, done, end)
    == if end == 0 {
      0
    } else {
      handed_count(grid, flow, placements, at, done, end - 1)
        + times_handed(grid, flow, placements, at, done, end - 1)
    }

  if done > 0 {
    handed_count_grows(grid, flow, placements, at, done - 1, end)
  }
}

proof fn drop_comes_once(grid: Grid, flow: Flow, placements: [Placement], at: Int, start: Int) {
  require flow.drains(grid), are_laid(placements, grid), 0 <= at < placements.size
  decreases (Int(is_land(grid, start)), flow.rank(start))
  claim Int(flow.drains_to(grid, start, inlet_index(grid, flow, placements[at])))
    == Int(first_culvert(grid, flow, placements, start) == at)
      + times_handed(grid, flow, placements, at, placements.size, start)

  inlets_differ(grid, flow, placements, at)
  follows_one_step(grid, flow, placements, at, placements.size, start)
  if is_land(grid, start) {
    drop_comes_once(grid, flow, placements, at, flow.next(grid, start))
  }
}

proof fn follows_one_step(
  grid: Grid,
  flow: Flow,
  placements: [Placement],
  at: Int,
  done: Int,
  start: Int,
) {
  require flow.drains(grid), are_laid(placements, grid), 0 <= done <= placements.size

  spec next = flow.next(grid, start)
  claim times_handed(grid, flow, placements, at, done, start)
    == if is_land(grid, start) {
      times_handed(grid, flow, placements, at, done, next) + Int(
        entered_at(grid, flow, placements, start) < done
          and first_culvert(grid, flow, placements, next) == at
      )
    } else {
      0
    }

  if done > 0 {
    inlets_differ(grid, flow, placements, done - 1)
    follows_one_step(grid, flow, placements, at, done - 1, start)
  }
}

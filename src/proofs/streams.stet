// Why the stretches that run from each start make up the whole network.

part of streams

// Each start is on a stream and knows its position, and each other stream cell before `end` is fed
// by a stream.
spec fn are_starts(
  starts: Map<Int, Size>,
  grid: Grid,
  flow: Flow,
  counts: [u32],
  min_area: F64,
  end: Int,
) -> Bool {
  (every k, entry in starts.entry_list() {
    entry.value == k and entry.key < end and drains_enough(grid, counts, min_area, entry.key)
  })
    and every i in 0..end {
      if drains_enough(grid, counts, min_area, i) and not starts.has(i) {
        any way: Direction { feeds(grid, flow, counts, min_area, step(grid, i, way), i) }
      }
    }
}

spec fn feeds(grid: Grid, flow: Flow, counts: [u32], min_area: F64, from: Int, to: Int) -> Bool {
  drains_enough(grid, counts, min_area, from) and flow.next(grid, from) == to
}

// It follows the flow from `start` until it comes to another start or leaves the map.
spec fn Stream.runs_from(
  self,
  grid: Grid,
  flow: Flow,
  counts: [u32],
  starts: Map<Int, Size>,
  start: Int,
) -> Bool {
  next = flow.next(grid, @mouth(grid))
  @own_count() > 0
    and flow.leads_along(grid, @cells)
    and index_at(grid, @cells[0]) == start
    and 0 <= @mouth(grid) < counts.size
    and identical(@area, exact_area(grid, counts[@mouth(grid)]))
    and @flows_into == starts.get(next)
    and (@flows_into is not none) == is_land(grid, next)
}

proof fn network_is_whole(
  streams: [Stream],
  grid: Grid,
  flow: Flow,
  counts: [u32],
  min_area: F64,
  starts: Map<Int, Size>,
) {
  require flow.drains(grid),
    are_counted(counts, grid, flow),
    are_starts(starts, grid, flow, counts, min_area, grid.kinds.size)
  require run_from_starts(streams, grid, flow, counts, starts)
  claim every stream in streams { stream.is_stretch(grid, flow, counts, min_area) } by {
    prove every k in 0..stream.cells.size {
      drains_enough(grid, counts, min_area, index_at(grid, stream.cells[k]))
    } by {
      stays_a_stream(grid, flow, counts, min_area, stream.cells, k)
    }
  }

  claim are_joined(streams, grid, flow) by {
    prove every stream in streams {
      if stream.flows_into is some(position) {
        position < streams.size
          and streams[position].cells[0] == stream.cells[stream.cells.size - 1]
      }
    } by {
      if stream.flows_into is some(position) {
        index_names_one_cell(grid, streams[position].cells[0], stream.cells[stream.cells.size - 1])
      }
    }
  }

  claim every i in 0..counts.size {
    if drains_enough(grid, counts, min_area, i) { is_drawn(streams, grid, i) }
  } by {
    is_reached_from_a_start(streams, grid, flow, counts, min_area, starts, i)
  }
}

spec fn run_from_starts(
  streams: [Stream],
  grid: Grid,
  flow: Flow,
  counts: [u32],
  starts: Map<Int, Size>,
) -> Bool {
  streams.size == starts.size and every k, stream in streams {
    stream.runs_from(grid, flow, counts, starts, starts.entry_list()[k].key)
  }
}

// The area only grows downstream, so a stream never dries up.
proof fn stays_a_stream(
  grid: Grid,
  flow: Flow,
  counts: [u32],
  min_area: F64,
  cells: [Cell],
  k: Int,
) {
  require flow.drains(grid),
    are_counted(counts, grid, flow),
    flow.leads_along(grid, cells),
    0 <= k < cells.size
  require drains_enough(grid, counts, min_area, index_at(grid, cells[0]))
  claim drains_enough(grid, counts, min_area, index_at(grid, cells[k]))

  if k > 0 {
    stays_a_stream(grid, flow, counts, min_area, cells, k - 1)
    (above, here) = (index_at(grid, cells[k - 1]), index_at(grid, cells[k]))
    count_grows(grid, flow, above)
    area_grows(counts[above], counts[here], grid.cell_size * grid.cell_size)
  }
}

proof fn count_grows(grid: Grid, flow: Flow, index: Int) {
  require flow.drains(grid), is_land(grid, index), is_land(grid, flow.next(grid, index))
  claim flow.drained_count(grid, index) <= flow.drained_count(grid, flow.next(grid, index))

  prove every start in 0..grid.kinds.size {
    if flow.drains_to(grid, start, index) { flow.drains_to(grid, start, flow.next(grid, index)) }
  } by {
    flood.drains_further(flow, grid, start, index)
  }
}

proof fn area_grows(fewer: u32, more: u32, cell_area: F64) {
  require fewer <= more, cell_area > 0.0, cell_area.is_finite()
  claim F64(fewer) * cell_area <= F64(more) * cell_area

  prove F64(fewer) <= F64(more)
}

proof fn is_reached_from_a_start(
  streams: [Stream],
  grid: Grid,
  flow: Flow,
  counts: [u32],
  min_area: F64,
  starts: Map<Int, Size>,
  index: Int,
) {
  require flow.drains(grid), are_starts(starts, grid, flow, counts, min_area, grid.kinds.size)
  require run_from_starts(streams, grid, flow, counts, starts),
    drains_enough(grid, counts, min_area, index)
  decreases flow.order.size - flow.rank(index)
  claim is_drawn(streams, grid, index)

  // A stretch stops only at a start, so it carries on into any other cell that it feeds.
  if not starts.has(index) {
    prove every way: Direction {
      if feeds(grid, flow, counts, min_area, step(grid, index, way), index) {
        is_drawn(streams, grid, index)
      }
    } by {
      is_reached_from_a_start(streams, grid, flow, counts, min_area, starts, step(grid, index, way))
    }
  }
}

proof fn index_names_one_cell(grid: Grid, a: Cell, b: Cell) {
  require grid.contains(a), grid.contains(b), index_at(grid, a) == index_at(grid, b)
  claim a == b
}

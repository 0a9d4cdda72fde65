// Picks out the cells that carry a stream, and joins them into a network.

part proofs/streams

import ./doubts { Coverage, Doubts }
import ./flood { Flow, are_counted }
import ./grid {
  Cell, Direction, Grid, exact_area, index_at, is_land, rounding, squared_distance, step,
}

// A stretch of stream, from a source or a junction to the next junction or the border of the map.
pub data Stream {
  // In downstream order. If it flows into another stream, its last cell is that one's first.
  cells: List<Cell>,
  // The position in the list of the stream that it flows into, or none if it leaves the map.
  flows_into: Size?,
  // The sum of the straight lines from the middle of each of its cells to the middle of the next.
  length: F64,
  // The area that drains to it, just above the junction or where it leaves the map.
  area: F64,
  // Whether that area is known to end within the data.
  coverage: Coverage,
}

pub fn is_stream(grid: Grid, counts: [u32], min_area: F64, index: Int) -> Bool {
  claim result == drains_enough(grid, counts, min_area, index)

  grid.is_on_map(index) and grid.area_of(counts[index]) >= min_area * (1.0 - rounding)
}

// This is `is_stream` for claims. It has its own figure for rounding, so that it checks the code's.
pub spec fn drains_enough(grid: Grid, counts: [u32], min_area: F64, index: Int) -> Bool {
  is_land(grid, index)
    and index < counts.size
    and exact_area(grid, counts[index]) >= min_area * (1.0 - 1e-12)
}

// The streams, in the order of their first cells, row by row.
pub fn network(
  grid: Grid,
  flow: Flow,
  counts: [u32],
  doubts: [Doubts],
  min_area: F64,
) -> List<Stream> {
  proved require flow.drains(grid)
    and are_counted(counts, grid, flow)
    and doubts.size == counts.size
  claim every stream in result {
    stream.is_stretch(grid, flow, counts, min_area)
      and stream.coverage == doubts[stream.mouth(grid)].coverage()
  }

  claim are_joined(result, grid, flow)
  claim every i in 0..counts.size {
    if drains_enough(grid, counts, min_area, i) { is_drawn(result, grid, i) }
  }

  starts = find_starts(grid, flow, counts, min_area)
  streams = starts.map((start, _) => stretch_from(grid, flow, counts, doubts, starts, start))
  proof network_is_whole(streams, grid, flow, counts, min_area, starts)
  streams
}

// A stretch starts at a source, which no stream feeds, or at a junction, which several do. Each is
// given with its position in the list of streams.
fn find_starts(grid: Grid, flow: Flow, counts: [u32], min_area: F64) -> Map<Int, Size> {
  proved require flow.drains(grid)
  claim are_starts(result, grid, flow, counts, min_area, grid.kinds.size)

  var starts = Map<Int, Size>()
  for index in 0..grid.size() {
    if not is_stream(grid, counts, min_area, index) { continue }
    feeders = Direction.all.count(way => {
      flow.is_fed_from(grid, index, way)
        and is_stream(grid, counts, min_area, grid.neighbor(index, way))
    })

    // A cell that's left out has one feeder, so a stream does come to it.
    prove if feeders == 1 {
      any way: Direction {
        feeds(grid, flow, counts, min_area, step(grid, index, way), index)
      }
    }

    if feeders != 1 { starts.put(index, starts.size) }
  }

  starts
}

fn stretch_from(
  grid: Grid,
  flow: Flow,
  counts: [u32],
  doubts: [Doubts],
  starts: Map<Int, Size>,
  start: Int,
) -> Stream {
  proved require flow.drains(grid) and counts.size == grid.kinds.size and doubts.size == counts.size
  proved require is_land(grid, start) and every index, _ in starts { is_land(grid, index) }
  claim result.runs_from(grid, flow, counts, starts, start)
  claim result.coverage == doubts[result.mouth(grid)].coverage()

  var cells: List<Cell> = [grid.cell_at(start)], last = start, next = flow.receiver(grid, start)
  while grid.is_on_map(next) {
    invariant index_at(grid, cells[cells.size - 1]) == last and next == flow.next(grid, last)

    cells.push(grid.cell_at(next))
    if starts.has(next) { break }
    (last, next) = (next, flow.receiver(grid, next))
  }

  (length, area) = (length_in_cells(cells) * grid.cell_size, grid.area_of(counts[last]))
  Stream { cells, flows_into: starts.get(next), length, area, coverage: doubts[last].coverage() }
}

// Each addition makes up for the rounding of the one before, as in Kahan's sum. A plain sum of
// 100,000 diagonal steps would be out by more than `rounding` allows for.
fn length_in_cells(cells: [Cell]) -> F64 {
  var total = 0.0, excess = 0.0
  for k in 1..cells.size {
    added = F64(squared_distance(cells[k - 1], cells[k])).sqrt() - excess
    rounded = total + added
    (total, excess) = (rounded, (rounded - total) - added)
  }

  total
}

// How many of its cells are its own, which leaves out a junction that it ends at.
pub spec fn Stream.own_count(self) -> Int { @cells.size - Int(@flows_into is not none) }

// The index of the last of those.
pub spec fn Stream.mouth(self, grid: Grid) -> Int {
  if @cells.get(@own_count() - 1) is some(cell) { index_at(grid, cell) } else { -1 }
}

// It follows the flow, over cells that drain enough, and its area is what drains to its mouth.
pub spec fn Stream.is_stretch(self, grid: Grid, flow: Flow, counts: [u32], min_area: F64) -> Bool {
  @own_count() > 0
    and is_land(grid, @mouth(grid))
    and flow.leads_along(grid, @cells)
    and (every cell in @cells { drains_enough(grid, counts, min_area, index_at(grid, cell)) })
    and identical(@area, exact_area(grid, flow.drained_count(grid, @mouth(grid))))
}

// Each stream ends on the first cell of the one that it flows into, or else where it leaves the
// map.
pub spec fn are_joined(streams: [Stream], grid: Grid, flow: Flow) -> Bool {
  every stream in streams {
    if stream.flows_into is some(position) {
      position < streams.size and streams[position].cells.first() == stream.cells.last()
    } else {
      not is_land(grid, flow.next(grid, stream.mouth(grid)))
    }
  }
}

// Whether some stream has this cell as its own.
pub spec fn is_drawn(streams: [Stream], grid: Grid, index: Int) -> Bool {
  any stream in streams {
    any k in 0..stream.own_count() { index_at(grid, stream.cells[k]) == index }
  }
}

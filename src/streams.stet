// Picks out the cells that carry a stream, and joins them into a network.

import ./doubts { Coverage, Doubts }
import ./flood { Flow }
import ./grid { Cell, Direction, Grid, exact_area, is_land, rounding }

// A stretch of stream, from a source or a junction to the next junction or the border of the map.
pub data Stream {
  // In downstream order. If it flows into another stream, its last cell is that one's first.
  cells: List<Cell>,
  // The position in the list of the stream that it flows into, or none if it leaves the map.
  flows_into: Size?,
  // The area that drains to it, just above the junction or where it leaves the map.
  area: F64,
  // Whether that area is known to end within the data.
  coverage: Coverage,
}

pub fn is_stream(grid: Grid, counts: [u32], min_area: F64, index: Int) -> Bool {
  claim result == drains_enough(grid, counts, min_area, index)

  grid.is_on_map(index) and grid.area_of(counts[index]) >= min_area * (1.0 - rounding)
}

// This is `is_stream` for claims. It has its own figure for rounding, so that it checks the code's.
pub spec fn drains_enough(grid: Grid, counts: [u32], min_area: F64, index: Int) -> Bool {
  is_land(grid, index)
    and index < counts.size
    and exact_area(grid, counts[index]) >= min_area * (1.0 - 1e-12)
}

// The streams, in the order of their first cells, row by row.
pub fn network(
  grid: Grid,
  flow: Flow,
  counts: [u32],
  doubts: [Doubts],
  min_area: F64,
) -> List<Stream> {
  // A stretch starts at a source, which no stream feeds, or at a junction, which several do.
  var starts = Map<Int, Size>()
  for index in 0..grid.size() {
    if not is_stream(grid, counts, min_area, index) { continue }
    feeders = Direction.all.count(way => {
      flow.is_fed_from(grid, index, way)
        and is_stream(grid, counts, min_area, grid.neighbor(index, way))
    })

    if feeders != 1 { starts.put(index, starts.size) }
  }

  starts.map((start, _) => {
    var cells: List<Cell> = [grid.cell_at(start)], last = start, next = flow.receiver(grid, start)
    while grid.is_on_map(next) {
      cells.push(grid.cell_at(next))
      if starts.has(next) { break }
      (last, next) = (next, flow.receiver(grid, next))
    }

    area = grid.area_of(counts[last])
    Stream { cells, flows_into: starts.get(next), area, coverage: doubts[last].coverage() }
  })
}

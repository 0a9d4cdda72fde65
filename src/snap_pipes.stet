// A stream has no cells along a pipe, so a point is measured to the line between its ends instead.

part of snap

// The square of a distance in cells. It's kept as a fraction, so that ties are exact.
data SquaredDistance { top: i128, bottom: Int }

// A pipe that a point could snap to.
data Pipe {
  inlet: Cell,
  // From the point to the pipe's line.
  distance: SquaredDistance,
  // How many cells drain to the inlet.
  count: u32,
}

// Of the inlets that are stream cells within the radius, the one whose pipe passes nearest.
fn nearest_pipe(grid: Grid, flow: Flow, counts: [u32], min_area: F64, search: Search) -> Pipe? {
  require search.is_inside(grid)
  proved require search.covers_radius(grid)

  spec point = search.point
  spec radius = search.radius.length
  claim if result is some(pipe) {
    is_offered(grid, flow, counts, min_area, point, radius, pipe.inlet)
      and pipe.is_measured(grid, counts, point)
  }

  claim every other: Cell {
    if is_offered(grid, flow, counts, min_area, point, radius, other) {
      result is some(pipe) and is_no_worse_pipe(grid, counts, point, pipe.inlet, other)
    }
  }

  var best: Pipe? = none
  for row in search.top..search.bottom {
    for column in search.left..search.right {
      invariant if best is some(leader) {
        is_offered(grid, flow, counts, min_area, point, radius, leader.inlet)
          and leader.is_measured(grid, counts, point)
          and (leader.inlet.row < row or leader.inlet.row == row and leader.inlet.column < column)
      }

      invariant every other: Cell {
        if (other.row < row or other.row == row and other.column < column)
            and is_offered(grid, flow, counts, min_area, point, radius, other) {
          best is some(leader) and is_no_worse_pipe(grid, counts, point, leader.inlet, other)
        }
      }

      inlet = Cell { column, row }
      proof separation_fits(grid, point, inlet)
      index = grid.index_of(inlet)
      if not is_stream(grid, counts, min_area, index) { continue }

      outlet = grid.neighbor(index, :pipe)
      if outlet == index or flow.receiver(grid, index) != outlet { continue }
      if not search.radius.reaches(search.point, inlet) { continue }

      distance = SquaredDistance.to_line(search.point, inlet, grid.cell_at(outlet))
      pipe = Pipe { inlet, distance, count: counts[index] }
      if best is some(leader) and not pipe.beats(leader) { continue }

      prove every other: Cell {
        if best is some(leader) and is_no_worse_pipe(grid, counts, point, leader.inlet, other) {
          is_no_worse_pipe(grid, counts, point, inlet, other)
        }
      } by {
        if best is some(leader) {
          pipes_keep_order(grid, counts, point, inlet, leader.inlet, other)
        }
      }

      best = pipe
    }
  }

  best
}

// The nearer pipe wins, and then the one that drains less. If they tie on both, neither does, so
// the search keeps the first, row by row.
fn Pipe.beats(self, other: Pipe) -> Bool {
  if @distance.is_less_than(other.distance) { return true }
  if other.distance.is_less_than(@distance) { return false }
  @count < other.count
}

fn SquaredDistance.between(a: Cell, b: Cell) -> SquaredDistance {
  SquaredDistance { top: squared_distance(a, b), bottom: 1 }
}

// From a point to the nearest part of the straight line between two other cells.
fn SquaredDistance.to_line(point: Cell, a: Cell, b: Cell) -> SquaredDistance {
  claim result.is_exactly(line_separation(point, a, b))

  (across, down) = (b.column - a.column, b.row - a.row)
  along = (point.column - a.column) * across + (point.row - a.row) * down
  if along <= 0 { return SquaredDistance.between(point, a) }
  if along >= squared_distance(a, b) { return SquaredDistance.between(point, b) }

  aside = i128((point.column - a.column) * down - (point.row - a.row) * across)
  SquaredDistance { top: aside * aside, bottom: squared_distance(a, b) }
}

// A grid has under 2^32 cells, so a top is under 2^64, a bottom under 2^62, and the products fit.
fn SquaredDistance.is_less_than(self, other: SquaredDistance) -> Bool {
  @top * other.bottom < other.top * @bottom
}

// Whether a cell is the inlet of a pipe, and a stream cell within the radius.
spec fn is_offered(
  grid: Grid,
  flow: Flow,
  counts: [u32],
  min_area: F64,
  point: Cell,
  radius: F64,
  cell: Cell,
) -> Bool {
  index = index_at(grid, cell)
  is_choice(grid, counts, min_area, point, radius, cell)
    and step(grid, index, :pipe) != index
    and flow.next(grid, index) == step(grid, index, :pipe)
}

// Whether the pipe from `inlet` passes strictly nearer to the point than `cell` is.
spec fn passes_nearer(grid: Grid, point: Cell, inlet: Cell, cell: Cell) -> Bool {
  pipe_separation(grid, point, inlet).is_under(Fraction { top: separation(point, cell), bottom: 1 })
}

// Whether the pipe from `a` passes nearer than the one from `b`, or else drains less, or else `a`
// is no later, row by row.
spec fn is_no_worse_pipe(grid: Grid, counts: [u32], point: Cell, a: Cell, b: Cell) -> Bool {
  (to_a, to_b) = (pipe_separation(grid, point, a), pipe_separation(grid, point, b))
  (a_count, b_count) = (counts.get(index_at(grid, a)) else 0, counts.get(index_at(grid, b)) else 0)
  if to_a.is_under(to_b) or to_b.is_under(to_a) { return to_a.is_under(to_b) }
  if a_count != b_count { return a_count < b_count }
  a.row < b.row or a.row == b.row and a.column <= b.column
}

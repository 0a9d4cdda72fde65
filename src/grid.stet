// The survey, checked and laid out for the rest of the library.
//
// Cells are stored row by row, with a margin of one cell all round. The margin is off the map, so
// every cell on the map has eight neighbors. An *index* is a position in that layout, and a Cell is
// a position as the caller counts it. The end of a pipe has a ninth neighbor, its other end.

part proofs/grid

// A cell of the caller's grid. Column 0 of row 0 is the first elevation, at the top left.
pub data Cell { column: Int, row: Int }

// Why a grid was refused.
pub type GridError =
  | empty
  | too_large
  | wrong_count(expected: Int, given: Int)
  | bad_cell_size
  | infinite_elevation(Cell)

GridError is Shown {
  fn text(self) -> Text {
    match self {
      :empty => "a grid needs at least one column and one row"
      :too_large => "a grid and a margin of one cell around it must have fewer than 2^32 cells"
      :wrong_count(expected, given) => "expected {expected} elevations, but got {given}"
      :bad_cell_size => "the cell size must be positive, and give areas that a float can hold"
      :infinite_elevation(cell) =>
        "the elevation at column {cell.column}, row {cell.row} is infinite"
    }
  }
}

// Where there's a choice between equals, the earliest row here wins. Where `pipe` leads, and how
// far, depends on the cell, so ask the grid. From a cell with no pipe, it leads back to that cell.
pub table Direction | columns: Int | rows: Int | length: F32 {
  east              | 1            | 0         | 1.0
  south             | 0            | 1         | 1.0
  west              | -1           | 0         | 1.0
  north             | 0            | -1        | 1.0
  south_east        | 1            | 1         | 1.4142135
  south_west        | -1           | 1         | 1.4142135
  north_west        | -1           | -1        | 1.4142135
  north_east        | 1            | -1        | 1.4142135
  pipe              | 0            | 0         | 0.0
}

// The directions without the pipe. A loop over these stays on the surface, while one over
// `Direction.all` follows a pipe too.
pub const eight_neighbors: [Direction; 8] = [
  :east,
  :south,
  :west,
  :north,
  :south_east,
  :south_west,
  :north_west,
  :north_east,
]

pub table Direction.opposite(self) -> Direction {
  :east       => :west
  :south      => :north
  :west       => :east
  :north      => :south
  :south_east => :north_west
  :south_west => :north_east
  :north_west => :south_east
  :north_east => :south_west
  :pipe       => :pipe
}

// A `gap` has no elevation, but surveyed land encloses it. Missing data that reaches the grid's
// edge, such as the sea, is `off_map`.
pub type Kind = surveyed | gap | off_map

pub type Grid {
  pub readonly columns: Size,
  pub readonly rows: Size,
  pub readonly cell_size: F64,
  pub readonly kinds: List<Kind>,
  // A cell with no elevation is bottomless, so that the flood fills a gap as it would a pit.
  pub readonly ground: List<F32>,
  // For the index of each end of a pipe, that of the other.
  other_ends: Map<Int, Int>,
  // Whether each block of indexes holds an end. It spares nearly every cell a look in that map.
  piped_blocks: List<Bool>,
  // What a step in each direction adds to an index. That's quicker to look up than to work out.
  offsets: [Int; 9],
}
  claim @kinds.size == (@columns + 2) * (@rows + 2) and @kinds.size <= max_indexes
  claim @ground.size == @kinds.size and every height in @ground { not height.is_nan() }
  claim @cell_size > 0.0 and @cell_size * @cell_size > 0.0 and (@cell_size * @cell_size).is_finite()
  claim has_margin(@kinds, @columns, @rows)
  claim every way: Direction { @offsets[Int(way)] == beside(0, way, @columns + 2) }
  claim @piped_blocks.size == @kinds.size / block_size + 1
  claim every end, other in @other_ends {
    is_kind(@kinds, end, :surveyed)
      and @other_ends.get(other) == end
      and @piped_blocks[end / block_size]
  }

// Indexes and counts of cells are kept in 32 bits, which halves the memory that they take.
const max_indexes = (1 << 32) - 1

const block_size = 64

// A length or an area that misses a limit by this share of it still meets the limit. Decimals
// aren't exact as floats, so three cells of 0.1 would otherwise be farther than 0.3.
pub const rounding = 1e-12

// An elevation is missing if it's NaN, or equal to `no_data`.
pub fn Grid.new(columns: Size, rows: Size, cell_size: F64, elevations: [F32], no_data: F32?) -> Grid
    fails GridError {
  claim succeeds == is_acceptable(columns, rows, cell_size, elevations, no_data)
  claim if succeeds {
    result.columns == columns and result.rows == rows and result.cell_size == cell_size
  }

  claim if succeeds { result.shows(elevations, no_data) and result.has_true_gaps() }

  if columns == 0 or rows == 0 { fail :empty }
  size = (columns + 2).checked_mul(rows + 2) else fail :too_large
  if size > max_indexes { fail :too_large }
  if elevations.size != columns * rows { fail :wrong_count(columns * rows, elevations.size) }

  cell_area = cell_size * cell_size
  if not (cell_size > 0.0 and cell_area > 0.0 and (cell_area * F64(size)).is_finite()) {
    fail :bad_cell_size
  }

  stride = columns + 2
  var kinds = List.filled(size, Kind.off_map), ground = List.filled(size, -F32.infinity())
  for row in 0..rows {
    invariant is_read_to(kinds, ground, columns, rows, elevations, no_data, row, 0)

    for column in 0..columns {
      // Each cell has a place of its own, so reading one leaves the earlier ones alone.
      invariant is_read_to(kinds, ground, columns, rows, elevations, no_data, row, column)

      elevation = elevations[row * columns + column]
      index = (row + 1) * stride + column + 1
      if elevation.is_nan() or no_data == elevation {
        kinds[index] = :gap
      } else if elevation.is_finite() {
        kinds[index] = :surveyed
        ground[index] = elevation
      } else {
        fail :infinite_elevation(Cell { column, row })
      }
    }
  }

  remove_open_gaps(edit kinds, stride)
  piped_blocks = List.filled(size / block_size + 1, false)
  offsets = all_offsets(stride)
  Grid { columns, rows, cell_size, kinds, ground, other_ends: Map(), piped_blocks, offsets }
}

// Makes two cells neighbors.
pub fn Grid.lay_pipe(edit self, a: Int, b: Int) {
  require @kinds.get(a) == Kind.surveyed, @kinds.get(b) == Kind.surveyed
  require a != b, not @other_ends.has(a), not @other_ends.has(b)

  @other_ends[a] = b
  @other_ends[b] = a
  @piped_blocks[a / block_size] = true
  @piped_blocks[b / block_size] = true
}

pub fn Grid.has_pipes(self) -> Bool {
  claim result or every index: Int { step(self, index, :pipe) == index }

  not @other_ends.is_empty()
}

// Takes off the map each gap that's joined to the margin, even by a corner.
fn remove_open_gaps(edit kinds: [Kind], stride: Int) {
  claim only_opens_gaps(old kinds, kinds)
  claim every i in 0..kinds.size { is_shut(kinds, stride, i) }
  claim keeps_enclosed(old kinds, kinds, stride)

  var pending = List<Int>()
  for start in 0..kinds.size {
    invariant only_opens_gaps(old kinds, kinds) and keeps_enclosed(old kinds, kinds, stride)
    invariant pending.is_empty()
    invariant every i in 0..start { is_shut(kinds, stride, i) }

    if kinds[start] != :gap { continue }
    if not eight_neighbors.any(way => kinds[start + offset(way, stride)] == :off_map) { continue }

    kinds[start] = :off_map
    pending.push(start)
    while pending.pop() is some(index) {
      invariant only_opens_gaps(old kinds, kinds) and keeps_enclosed(old kinds, kinds, stride)
      invariant kinds[start] == :off_map
      invariant every i in pending { 0 <= i < kinds.size and kinds[i] == :off_map }
      invariant every i in 0..start { is_shut_but_for(kinds, stride, i, pending) }

      for at, way in eight_neighbors {
        invariant only_opens_gaps(old kinds, kinds) and keeps_enclosed(old kinds, kinds, stride)
        invariant kinds[start] == :off_map and kinds[index] == :off_map
        invariant every i in pending { 0 <= i < kinds.size and kinds[i] == :off_map }
        invariant every i in 0..start { is_shut_but_for(kinds, stride, i, pending + [index]) }
        invariant every done: Direction {
          if Int(done) < at { not is_kind(kinds, beside(index, done, stride), :gap) }
        }

        neighbor = index + offset(way, stride)
        if kinds[neighbor] == :gap {
          kinds[neighbor] = :off_map
          pending.push(neighbor)
        }
      }
    }
  }
}

fn offset(way: Direction, stride: Int) -> Int { way.rows * stride + way.columns }

fn all_offsets(stride: Int) -> [Int; 9] {
  claim every way: Direction { result[Int(way)] == beside(0, way, stride) }

  var offsets = [0; 9]
  for at, way in Direction.all { offsets[at] = offset(way, stride) }
  offsets
}

// How many indexes there are, with the margin's.
pub fn Grid.size(self) -> Size { @kinds.size }

pub fn Grid.area_of(self, cell_count: Int) -> F64 { F64(cell_count) * (@cell_size * @cell_size) }

pub fn Grid.contains(self, cell: Cell) -> Bool {
  // Many claims call this, so it's held to the caller's bounds here.
  claim result
    == not (min(cell.column, cell.row) < 0 or cell.column >= @columns or cell.row >= @rows)

  0 <= cell.column < @columns and 0 <= cell.row < @rows
}

pub fn Grid.index_of(self, cell: Cell) -> Int {
  require @contains(cell)
  claim result == index_at(self, cell) and 0 <= result < @kinds.size
  claim @cell_at(result) == cell

  @index_with_margin(cell)
}

// The same, for a cell that may be in the margin.
pub fn Grid.index_with_margin(self, cell: Cell) -> Int {
  require -1 <= cell.column <= @columns, -1 <= cell.row <= @rows

  (cell.row + 1) * (@columns + 2) + cell.column + 1
}

pub fn Grid.cell_at(self, index: Int) -> Cell {
  claim if is_land(self, index) { @contains(result) and index_at(self, result) == index }

  Cell { column: index % (@columns + 2) - 1, row: index / (@columns + 2) - 1 }
}

pub inline fn Grid.neighbor(self, index: Int, way: Direction) -> Int {
  claim result == step(self, index, way) and step(self, result, way.opposite()) == index

  if way == :pipe and @piped_blocks[index / block_size] { return @other_end(index) }
  index + @offsets[Int(way)]
}

fn Grid.other_end(self, index: Int) -> Int { @other_ends.get(index) else index }

// How far that neighbor is, in cells.
pub inline fn Grid.step_length(self, index: Int, way: Direction) -> F32 {
  claim result >= 0.0 and result.is_finite()

  if way == :pipe { @pipe_length(index) } else { way.length }
}

fn Grid.pipe_length(self, end: Int) -> F32 {
  square_root(squared_distance(@cell_at(end), @cell_at(@other_end(end))))
}

fn square_root(square: Int) -> F32 {
  require square >= 0
  claim result >= 0.0 and result.is_finite()

  F32(F64(square).sqrt())
}

pub fn squared_distance(a: Cell, b: Cell) -> Int {
  (across, down) = (a.column - b.column, a.row - b.row)
  across * across + down * down
}

pub fn Grid.is_on_map(self, index: Int) -> Bool { @kinds[index] != :off_map }

// The first direction in which a single step leaves the map, if there is one.
pub fn Grid.way_off(self, index: Int) -> Direction? {
  proved require is_land(self, index)
  claim if result is some(way) {
    0 <= step(self, index, way) < @kinds.size and not is_land(self, step(self, index, way))
  }

  claim if result is none {
    every way: Direction { is_land(self, step(self, index, way)) }
  }

  // A pipe never does, since both of its ends are surveyed.
  for way in eight_neighbors {
    if not @is_on_map(index + @offsets[Int(way)]) { return way }
  }

  none
}

// These are `is_on_map` and `neighbor` for claims, where any index is allowed.
pub spec fn is_land(grid: Grid, index: Int) -> Bool {
  0 <= index < grid.kinds.size and grid.kinds[index] != :off_map
}

pub spec fn step(grid: Grid, index: Int, way: Direction) -> Int {
  if way == :pipe { return grid.other_ends.get(index) else index }
  index + way.rows * (grid.columns + 2) + way.columns
}

pub spec fn is_gap(grid: Grid, index: Int) -> Bool { is_kind(grid.kinds, index, :gap) }

spec fn beside(index: Int, way: Direction, stride: Int) -> Int {
  index + way.rows * stride + way.columns
}

// The area of some of a grid's cells, for claims.
pub spec fn exact_area(grid: Grid, cell_count: Int) -> F64 {
  if 0 <= cell_count <= max_indexes {
    F64(cell_count) * (grid.cell_size * grid.cell_size)
  } else {
    F64.nan()
  }
}

// This is `index_of` for claims, where any cell is allowed.
pub spec fn index_at(grid: Grid, cell: Cell) -> Int { place(grid.columns, cell.column, cell.row) }

spec fn place(columns: Int, column: Int, row: Int) -> Int { (row + 1) * (columns + 2) + column + 1 }

// Whether an index is one of the caller's cells, and not in the margin.
pub spec fn is_inside(columns: Int, rows: Int, index: Int) -> Bool {
  columns >= 0 and 1 <= index % (columns + 2) <= columns and 1 <= index / (columns + 2) <= rows
}

spec fn has_margin(kinds: [Kind], columns: Int, rows: Int) -> Bool {
  every i in 0..kinds.size { is_inside(columns, rows, i) or kinds[i] == :off_map }
}

pub spec fn is_missing(elevation: F32, no_data: F32?) -> Bool {
  elevation.is_nan() or no_data is some(mark) and elevation == mark
}

// Whether a grid makes sense, and is small enough to hold.
pub spec fn is_acceptable(
  columns: Int,
  rows: Int,
  cell_size: F64,
  elevations: [F32],
  no_data: F32?,
) -> Bool {
  size = (columns + 2) * (rows + 2)
  columns > 0
    and rows > 0
    and 0 <= size < 1 << 32
    and elevations.size == columns * rows
    and cell_size > 0.0
    and cell_size * cell_size > 0.0
    and (cell_size * cell_size * F64(size)).is_finite()
    and every elevation in elevations { is_missing(elevation, no_data) or elevation.is_finite() }
}

// A cell is surveyed exactly if the caller gave it an elevation, and then that's its ground. Any
// other is bottomless.
pub spec fn Grid.shows(self, elevations: [F32], no_data: F32?) -> Bool {
  every column: Int, row: Int {
    if 0 <= column < @columns and 0 <= row < @rows {
      is_read(
        @kinds,
        @ground,
        place(@columns, column, row),
        elevations,
        given_at(@columns, column, row),
        no_data,
      )
    }
  }
}

// Where a column and a row are in the caller's list of elevations.
pub spec fn given_at(columns: Int, column: Int, row: Int) -> Int { row * columns + column }

spec fn is_read(
  kinds: [Kind],
  ground: [F32],
  index: Int,
  elevations: [F32],
  at: Int,
  no_data: F32?,
) -> Bool {
  0 <= index < kinds.size
    and index < ground.size
    and 0 <= at < elevations.size
    and if is_missing(elevations[at], no_data) {
      kinds[index] != :surveyed and ground[index] == -F32.infinity()
    } else {
      kinds[index] == :surveyed and ground[index] == elevations[at]
    }
}

// No gap touches a cell that's off the map, and all missing data that land encloses is a gap.
pub spec fn Grid.has_true_gaps(self) -> Bool {
  (every i in 0..@kinds.size { is_shut(@kinds, @columns + 2, i) }) and every patch: Set<Int> {
    if is_enclosed(@kinds, @columns + 2, patch)
        and (every i in patch { is_inside(@columns, @rows, i) }) {
      every i in patch { is_kind(@kinds, i, :gap) }
    }
  }
}

spec fn is_kind(kinds: [Kind], index: Int, kind: Kind) -> Bool {
  0 <= index < kinds.size and kinds[index] == kind
}

spec fn is_shut(kinds: [Kind], stride: Int, index: Int) -> Bool {
  if is_kind(kinds, index, :gap) {
    every way: Direction { not is_kind(kinds, beside(index, way, stride), :off_map) }
  }
}

// Whether a patch is all missing data, with surveyed land on every side of it.
spec fn is_enclosed(kinds: [Kind], stride: Int, patch: Set<Int>) -> Bool {
  every i in patch {
    0 <= i < kinds.size and kinds[i] != :surveyed and every way: Direction {
      patch.has(beside(i, way, stride)) or is_kind(kinds, beside(i, way, stride), :surveyed)
    }
  }
}

// A surveyed cell beside one of the caller's is the caller's too, and was given an elevation.
pub proof fn surveyed_was_given(
  grid: Grid,
  elevations: [F32],
  no_data: F32?,
  cell: Cell,
  near: Cell,
) {
  require grid.shows(elevations, no_data), grid.contains(cell)
  require -1 <= near.column - cell.column <= 1, -1 <= near.row - cell.row <= 1
  require grid.kinds.get(index_at(grid, near)) == Kind.surveyed

  spec at = near.row * grid.columns + near.column
  claim grid.contains(near)
    and 0 <= at < elevations.size
    and not is_missing(elevations[at], no_data)
}

// Traces the boundary of a set of cells, along the cells' sides.

part pieces, proofs/outline

import ./grid { Cell }

// A corner of a cell. The cell at column c and row r lies between x = c and c + 1, and between y =
// r and r + 1.
pub data Corner { x: Int, y: Int }

pub data Boundary {
  // First the piece that holds the point, and then the rest by their first cells, row by row.
  pieces: List<Piece>,
}

// A polygon around cells that are joined by their sides or their corners. Each ring lists only the
// corners where it turns, and ends with its first one again. Rings never cross, but they can touch
// where cells meet at just a corner.
pub data Piece {
  // Clockwise, when row 0 is drawn at the top.
  outline: List<Corner>,
  // Counterclockwise. These go round land that drains out by a pipe, or between two diagonal cells.
  holes: List<List<Corner>>,
}

// The smallest rectangle around the cells, with a state for each cell in it.
type Mask { left: Int, top: Int, columns: Int, rows: Int, states: List<State> }
type State = outside | inside | top_traced

// The piece that holds `cells[0]` comes first.
pub fn trace(cells: [Cell]) -> Boundary {
  require not cells.is_empty()
  claim result.goes_round(cells)

  // Each ring runs along the top of some cell.
  var mask = Mask.of(cells), rings = List<List<Corner>>()
  spec frame = mask
  for y in mask.top..mask.top + mask.rows {
    invariant are_tops_traced(cells, rings, mask.left, y)

    for x in mask.left..mask.left + mask.columns {
      invariant mask.has_frame(frame) and mask.is_tracing(cells, rings) and are_whole(cells, rings)
      invariant are_tops_traced(cells, rings, x, y)

      if mask.states[mask.position(x, y)] == :inside and not mask.has(x, y - 1) {
        rings.push(mask.trace_ring(Corner { x, y }, proof_only(cells), proof_only(rings)))
      }
    }
  }

  prove every side: Side { passes(rings, side) == Int(side.is_edge_of(cells)) } by {
    if side.is_edge_of(cells) { leads_to_a_top(mask, cells, rings, side) }
  }

  Boundary { pieces: gather(rings, cells[0]) }
}

fn Mask.of(cells: [Cell]) -> Mask {
  claim result.is_tracing(cells, [])

  var left = cells[0].column, right = left, top = cells[0].row, bottom = top
  for at, cell in cells {
    invariant left <= right and top <= bottom
    invariant every done in cells[..at] {
      left <= done.column <= right and top <= done.row <= bottom
    }

    (left, right) = (min(left, cell.column), max(right, cell.column))
    (top, bottom) = (min(top, cell.row), max(bottom, cell.row))
  }

  (columns, rows) = (right - left + 1, bottom - top + 1)
  var mask = Mask { left, top, columns, rows, states: List.filled(columns * rows, State.outside) }
  for at, cell in cells {
    invariant every spot: Spot {
      mask.state_at(spot.x, spot.y)
        == if holds(cells[..at], spot.x, spot.y) { State.inside } else { State.outside }
    }

    proof positions_differ(mask, cell.column, cell.row)
    mask.states[mask.position(cell.column, cell.row)] = :inside
  }

  mask
}

fn Mask.position(self, x: Int, y: Int) -> Int { (y - @top) * @columns + x - @left }

fn Mask.has(self, x: Int, y: Int) -> Bool {
  0 <= x - @left < @columns and 0 <= y - @top < @rows and @states[@position(x, y)] != :outside
}

// Whether the cell that's ahead of a corner, on the right of the heading (dx, dy), is inside.
fn Mask.has_ahead_right(self, at: Corner, dx: Int, dy: Int) -> Bool {
  @has(at.x + min(dx - dy, 0), at.y + min(dx + dy, 0))
}

// Sets off east with the inside on the right, and walks until it's about to repeat that first step.
fn Mask.trace_ring(
  edit self,
  start: Corner,
  cells: ProofOnly<List<Cell>>,
  earlier: ProofOnly<List<List<Corner>>>,
) -> List<Corner> {
  spec first = Side { x: start.x, y: start.y, dx: 1, dy: 0 }
  proved require @is_tracing(cells, earlier) and are_whole(cells, earlier)
  proved require first.is_edge_of(cells) and passes(earlier, first) == 0
  proved require are_tops_traced(cells, earlier, start.x, start.y)
  claim @has_frame(old self)
    and @is_tracing(cells, earlier + [result])
    and are_whole(cells, earlier + [result])
  claim ring_passes(result, first) == 1

  var ring: List<Corner> = [start], at = start, dx = 1, dy = 0
  loop {
    invariant @has_frame(old self) and @shows(cells)
    invariant @is_walking(cells, earlier, ring, start, at, dx, dy)

    spec here = Side { x: at.x, y: at.y, dx, dy }
    spec (ring_before, at_before) = (ring, at)
    proof positions_differ(self, at.x, at.y)
    proof follows_one_side(cells, here)
    if dx == 1 { @states[@position(at.x, at.y)] = :top_traced }
    at = Corner { x: at.x + dx, y: at.y + dy }

    // Turning left whenever it can keeps cells that meet at a corner within one ring.
    if @has_ahead_right(at, dy, -dx) {
      (dx, dy) = (dy, -dx)
      ring.push(at)
    } else if not @has_ahead_right(at, dx, dy) {
      (dx, dy) = (-dy, dx)
      ring.push(at)
    }

    prove Side { x: at.x, y: at.y, dx, dy } == here.following(cells)
    prove every side: Side {
      walked(earlier, ring, at, side)
        == walked(earlier, ring_before, at_before, side) + Int(side == here)
    }

    if at == start and dx == 1 {
      // It came back by a turn, since the scan has already passed the top of the cell to the west.
      prove here != Spot { x: start.x - 1, y: start.y }.top()
      prove ring[ring.size - 1] == start
      prove every side: Side {
        passes(earlier + [ring], side) == walked(earlier, ring, at, side)
      }

      return ring
    }
  }
}

// One side of a cell, as a step from the corner (x, y).
pub spec data Side { x: Int, y: Int, dx: Int, dy: Int }

// The rings are closed, and run along the sides of cells. They pass once along each side that has
// one of `cells` on its right and none on its left, and along no other.
pub spec fn Boundary.goes_round(self, cells: [Cell]) -> Bool {
  (every piece in @pieces { piece.has_closed_rings() })
    and every side: Side { pieces_pass(@pieces, side) == Int(side.is_edge_of(cells)) }
}

spec fn Piece.has_closed_rings(self) -> Bool {
  is_closed(@outline) and every hole in @holes { is_closed(hole) }
}

spec fn pieces_pass(pieces: [Piece], side: Side) -> Int {
  pieces.sum(piece => ring_passes(piece.outline, side) + passes(piece.holes, side))
}

spec fn is_closed(ring: [Corner]) -> Bool { is_square(ring) and ring[0] == ring[ring.size - 1] }

spec fn is_square(ring: [Corner]) -> Bool {
  ring.size > 0
    and every i in 1..ring.size { ring[i - 1].x == ring[i].x or ring[i - 1].y == ring[i].y }
}

spec fn Side.is_edge_of(self, cells: [Cell]) -> Bool {
  match (@dx, @dy) {
    (1, 0) => holds(cells, @x, @y) and not holds(cells, @x, @y - 1)
    (0, 1) => holds(cells, @x - 1, @y) and not holds(cells, @x, @y)
    (-1, 0) => holds(cells, @x - 1, @y - 1) and not holds(cells, @x - 1, @y)
    (0, -1) => holds(cells, @x, @y - 1) and not holds(cells, @x - 1, @y - 1)
    else => false
  }
}

spec fn holds(cells: [Cell], x: Int, y: Int) -> Bool {
  any cell in cells { cell.column == x and cell.row == y }
}

spec fn passes(rings: [List<Corner>], side: Side) -> Int {
  claim result >= 0

  rings.sum(ring => ring_passes(ring, side))
}

spec fn ring_passes(ring: [Corner], side: Side) -> Int {
  claim result >= 0

  if ring.size < 2 { return 0 }
  ring_passes(ring[..ring.size - 1], side)
    + Int(side.lies_between(ring[ring.size - 2], ring[ring.size - 1]))
}

spec fn Side.lies_between(self, from: Corner, to: Corner) -> Bool {
  match (@dx, @dy) {
    (1, 0) => from.y == @y and to.y == @y and from.x <= @x < to.x
    (0, 1) => from.x == @x and to.x == @x and from.y <= @y < to.y
    (-1, 0) => from.y == @y and to.y == @y and to.x < @x <= from.x
    (0, -1) => from.x == @x and to.x == @x and to.y < @y <= from.y
    else => false
  }
}

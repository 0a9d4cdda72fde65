// Traces the boundary of a set of cells, along the cells' sides.

import ./grid { Cell }

// A corner of a cell. The cell at column c and row r lies between x = c and c + 1, and between y =
// r and r + 1.
pub data Corner { x: Int, y: Int }

// A polygon. Each ring lists only the corners where it turns, and ends with its first one again.
// Rings never cross, but they can touch where cells meet at just a corner.
pub data Boundary {
  // Clockwise, when row 0 is drawn at the top.
  outline: List<Corner>,
  // Counterclockwise. These are rare, and go round land that drains out between two diagonal cells.
  holes: List<List<Corner>>,
}

// The smallest rectangle around the cells, with a state for each cell in it.
type Mask { left: Int, top: Int, columns: Int, rows: Int, states: List<State> }
type State = outside | inside | top_traced

// The cells have to be joined to each other, by their sides or their corners.
pub fn trace(cells: [Cell]) -> Boundary {
  require not cells.is_empty()

  // Each ring runs along the top of some cell, and the first that a scan meets is the outer one.
  var mask = Mask.of(cells), rings = List<List<Corner>>()
  for y in mask.top..mask.top + mask.rows {
    for x in mask.left..mask.left + mask.columns {
      if mask.states[mask.position(x, y)] == :inside and not mask.has(x, y - 1) {
        rings.push(mask.trace_ring(Corner { x, y }))
      }
    }
  }

  outline = rings.remove(0)
  Boundary { outline, holes: rings }
}

fn Mask.of(cells: [Cell]) -> Mask {
  var left = cells[0].column, right = left, top = cells[0].row, bottom = top
  for cell in cells {
    (left, right) = (min(left, cell.column), max(right, cell.column))
    (top, bottom) = (min(top, cell.row), max(bottom, cell.row))
  }

  (columns, rows) = (right - left + 1, bottom - top + 1)
  var mask = Mask { left, top, columns, rows, states: List.filled(columns * rows, State.outside) }
  for cell in cells { mask.states[mask.position(cell.column, cell.row)] = :inside }
  mask
}

fn Mask.position(self, x: Int, y: Int) -> Int { (y - @top) * @columns + x - @left }

fn Mask.has(self, x: Int, y: Int) -> Bool {
  0 <= x - @left < @columns and 0 <= y - @top < @rows and @states[@position(x, y)] != :outside
}

// Whether the cell that's ahead of a corner, on the right of the heading (dx, dy), is inside.
fn Mask.has_ahead_right(self, at: Corner, dx: Int, dy: Int) -> Bool {
  @has(at.x + min(dx - dy, 0), at.y + min(dx + dy, 0))
}

// Sets off east with the inside on the right, and walks until it's about to repeat that first step.
fn Mask.trace_ring(edit self, start: Corner) -> List<Corner> {
  var ring: List<Corner> = [start], at = start, dx = 1, dy = 0
  loop {
    if dx == 1 { @states[@position(at.x, at.y)] = :top_traced }
    at = Corner { x: at.x + dx, y: at.y + dy }

    // Turning left whenever it can keeps cells that meet at a corner within one ring.
    if @has_ahead_right(at, dy, -dx) {
      (dx, dy) = (dy, -dx)
      ring.push(at)
    } else if not @has_ahead_right(at, dx, dy) {
      (dx, dy) = (-dy, dx)
      ring.push(at)
    }

    if at == start and dx == 1 { return ring }
  }
}

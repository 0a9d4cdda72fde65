// Why the rings pass once along each edge of a set of cells. Each edge is followed by just one
// other, and follows just one, so a walk can't meet an edge that was walked before, except its
// first.

part of outline

spec data Spot { x: Int, y: Int }

spec fn Spot.top(self) -> Side { Side { x: @x, y: @y, dx: 1, dy: 0 } }

// The edge that a walk takes after this one: to the left if it can, or else ahead, or else right.
spec fn Side.following(self, cells: [Cell]) -> Side {
  ahead = Side { x: @x + @dx, y: @y + @dy, dx: @dx, dy: @dy }
  left = Side { ..ahead, dx: @dy, dy: -@dx }
  if left.is_edge_of(cells) { return left }
  if ahead.is_edge_of(cells) { ahead } else { Side { ..ahead, dx: -@dy, dy: @dx } }
}

proof fn follows_one_side(cells: [Cell], side: Side) {
  require side.is_edge_of(cells)
  claim side.following(cells).is_edge_of(cells)
  claim every other: Side {
    if other.is_edge_of(cells) and other.following(cells) == side.following(cells) { other == side }
  }
}

spec fn Mask.spans(self, x: Int, y: Int) -> Bool {
  0 <= x - @left < @columns and 0 <= y - @top < @rows
}

spec fn Mask.place(self, x: Int, y: Int) -> Int { (y - @top) * @columns + x - @left }

spec fn Mask.state_at(self, x: Int, y: Int) -> State {
  if @spans(x, y) { @states.get(@place(x, y)) else State.outside } else { :outside }
}

proof fn positions_differ(mask: Mask, x: Int, y: Int) {
  claim every other: Spot {
    if mask.spans(x, y)
        and mask.spans(other.x, other.y)
        and mask.place(x, y) == mask.place(other.x, other.y) {
      other.x == x and other.y == y
    }
  }
}

spec fn Mask.has_frame(self, other: Mask) -> Bool {
  @left == other.left and @top == other.top and @columns == other.columns and @rows == other.rows
}

spec fn Mask.shows(self, cells: [Cell]) -> Bool {
  every spot: Spot {
    (@state_at(spot.x, spot.y) != :outside) == holds(cells, spot.x, spot.y)
  }
}

spec fn Mask.is_tracing(self, cells: [Cell], rings: [List<Corner>]) -> Bool {
  @shows(cells) and every spot: Spot {
    (@state_at(spot.x, spot.y) == :top_traced) == (passes(rings, spot.top()) == 1)
  }
}

// The rings keep to the edges, pass none twice, and pass the one that follows each that they pass.
spec fn are_whole(cells: [Cell], rings: [List<Corner>]) -> Bool {
  (every ring in rings { is_closed(ring) })
    and (every side: Side { passes(rings, side) <= Int(side.is_edge_of(cells)) })
    and every side: Side {
      if side.is_edge_of(cells) { passes(rings, side) == passes(rings, side.following(cells)) }
    }
}

// The scan has dealt with each cell before (x, y).
spec fn are_tops_traced(cells: [Cell], rings: [List<Corner>], x: Int, y: Int) -> Bool {
  every spot: Spot {
    if (spot.y < y or spot.y == y and spot.x < x) and spot.top().is_edge_of(cells) {
      passes(rings, spot.top()) == 1
    }
  }
}

// The walk has gone straight from the ring's last corner to the side that it's about to take.
spec fn is_under_way(ring: [Corner], start: Corner, side: Side) -> Bool {
  last = ring.last() else return false
  is_square(ring) and ring[0] == start and match (side.dx, side.dy) {
    (1, 0) => last.y == side.y and last.x <= side.x
    (0, 1) => last.x == side.x and last.y <= side.y
    (-1, 0) => last.y == side.y and last.x >= side.x
    else => last.x == side.x and last.y >= side.y
  }
}

// How often a side has been passed, with the ring that's under way and has come to `at`.
spec fn walked(earlier: [List<Corner>], ring: [Corner], at: Corner, side: Side) -> Int {
  passes(earlier, side)
    + ring_passes(ring, side)
    + Int(ring.last() is some(last) and side.lies_between(last, at))
}

// A walk from `start` has come to `at`, and is about to take a new edge. Apart from at its two
// ends, each edge has been passed as often as the one that follows it.
spec fn Mask.is_walking(
  self,
  cells: [Cell],
  earlier: [List<Corner>],
  ring: [Corner],
  start: Corner,
  at: Corner,
  dx: Int,
  dy: Int,
) -> Bool {
  first = Side { x: start.x, y: start.y, dx: 1, dy: 0 }
  next = Side { x: at.x, y: at.y, dx, dy }
  next.is_edge_of(cells)
    and is_under_way(ring, start, next)
    and walked(earlier, ring, at, next) == 0
    and (next == first or walked([], ring, at, first) == 1)
    and (every side: Side {
      walked(earlier, ring, at, side) <= Int(side.is_edge_of(cells))
    })
    and (every side: Side {
      if side.is_edge_of(cells) {
        walked(earlier, ring, at, side) + Int(side.following(cells) == first)
          == walked(earlier, ring, at, side.following(cells)) + Int(side.following(cells) == next)
      }
    })
    and every spot: Spot {
      (@state_at(spot.x, spot.y) == :top_traced) == (walked(earlier, ring, at, spot.top()) == 1)
    }
}

// A walk that never heads east would leave the mask, so each edge shares a ring with a cell's top.
proof fn leads_to_a_top(mask: Mask, cells: [Cell], rings: [List<Corner>], side: Side) {
  require mask.shows(cells), are_whole(cells, rings), side.is_edge_of(cells)
  require are_tops_traced(cells, rings, mask.left, mask.top + mask.rows)
  decreases (
    if side.dx == 1 { 0 } else { max(2 * (side.x - mask.left) + side.dy.abs(), 0) + 1 },
    max(if side.dy == 1 { mask.top + mask.rows - side.y } else { side.y - mask.top }, 0),
  )
  claim passes(rings, side) == 1

  if side.dx != 1 {
    leads_to_a_top(mask, cells, rings, side.following(cells))
  } else {
    prove Spot { x: side.x, y: side.y }.top() == side
  }
}

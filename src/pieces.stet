// Sorts the rings of a boundary into pieces.

part of outline

import graph { UnionFind }

// Where a ring passes the cells of row `y`, on the line `x`.
data Crossing { y: Int, x: Int, ring: Int }

// The rings are in the order that a scan meets them, so a piece's outline is before its holes.
fn gather(take rings: List<List<Corner>>, point: Cell) -> List<Piece> {
  proved require every ring in rings { is_closed(ring) }
  claim every piece in result { piece.has_closed_rings() }
  claim every side: Side { pieces_pass(result, side) == passes(old rings, side) }

  (owners, home) = number_pieces(rings, point)
  var pieces = List<Piece>()
  for at, ring in take rings {
    invariant every piece in pieces { piece.has_closed_rings() }
    invariant every side: Side { pieces_pass(pieces, side) == passes((old rings)[..at], side) }

    if owners[at] == pieces.size {
      pieces.push(Piece { outline: ring, holes: [] })
    } else {
      pieces[owners[at]].holes.push(ring)
    }
  }

  first = pieces.remove(home)
  pieces.insert(0, first)
  pieces
}

// Numbers the pieces by their first rings, and gives each ring's piece and the one that holds
// `point`. The rings at the two ends of a run of cells belong to one piece, and such runs lead west
// from any hole to its outline.
fn number_pieces(rings: [List<Corner>], point: Cell) -> (List<Int>, Int) {
  if rings.count(ring => is_clockwise(ring)) == 1 { return (List.filled(rings.size, 0), 0) }

  var joined = UnionFind.new(), home: Int? = none
  for run in crossings_by_row(rings).chunks(2) {
    (west, east) = (run[0], run[1])
    _ = joined.union(west.ring, east.ring)
    if west.y == point.row and west.x <= point.column < east.x { home = west.ring }
  }

  var numbers = Map<Int, Int>(), owners = List<Int>()
  for ring in 0..rings.size {
    owners.push(numbers.get_or_insert(joined.find(ring), numbers.size))
  }

  (owners, owners[home else panic("the point is one of the cells")])
}

fn is_clockwise(ring: [Corner]) -> Bool {
  var area = 0
  for i in 1..ring.size { area += ring[i].x * (ring[i].y - ring[i - 1].y) }
  area > 0
}

fn crossings_by_row(rings: [List<Corner>]) -> List<Crossing> {
  var crossings = List<Crossing>()
  for ring, corners in rings {
    for i in 1..corners.size {
      (from, to) = (corners[i - 1], corners[i])
      for y in min(from.y, to.y)..max(from.y, to.y) {
        crossings.push(Crossing { y, x: to.x, ring })
      }
    }
  }

  crossings.sort_by(crossing => (crossing.y, crossing.x))
  crossings
}

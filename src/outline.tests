import random

fn cells_of(pairs: [(Int, Int)]) -> List<Cell> {
  pairs.map(((column, row)) => Cell { column, row })
}

fn ring_of(pairs: [(Int, Int)]) -> List<Corner> { pairs.map(((x, y)) => Corner { x, y }) }

fn only_piece(cells: [Cell]) -> Piece {
  pieces = trace(cells).pieces
  expect pieces.size == 1
  pieces[0]
}

// How many times a ring goes clockwise round the middle of a cell.
fn winding(ring: [Corner], cell: Cell) -> Int {
  var turns = 0
  for i in 1..ring.size {
    (from, to) = (ring[i - 1], ring[i])
    if from.x <= cell.column { continue }
    if from.y <= cell.row < to.y { turns += 1 }
    if to.y <= cell.row < from.y { turns -= 1 }
  }

  turns
}

test "a row of cells is one rectangle" {
  piece = only_piece(cells_of([(3, 5), (2, 5)]))
  expect piece.outline == ring_of([(2, 5), (4, 5), (4, 6), (2, 6), (2, 5)])
  expect piece.holes.is_empty()
}

test "cells that meet at a corner share a ring" {
  piece = only_piece(cells_of([(0, 0), (1, 1)]))
  expect piece.outline
    == ring_of([(0, 0), (1, 0), (1, 1), (2, 1), (2, 2), (1, 2), (1, 1), (0, 1), (0, 0)])
  expect piece.holes.is_empty()
}

test "a cell that's surrounded is a hole" {
  piece = only_piece(cells_of([(1, 0), (0, 1), (2, 1), (1, 2)]))
  expect piece.holes == [ring_of([(1, 2), (2, 2), (2, 1), (1, 1), (1, 2)])]
}

test "a boundary goes once round each of its cells, and round no other" (seed: Int) {
  var rng = random.new(seed), cell = Cell { column: 4, row: 4 }, cells = Set<Cell>()
  for _ in 0..=rng.below(150) {
    cells.add(cell)
    cell.column = (cell.column + rng.below(3) - 1).clamp(0, 8)
    cell.row = (cell.row + rng.below(3) - 1).clamp(0, 8)
  }

  piece = only_piece(cells.keys())
  for ring in [piece.outline] + piece.holes {
    expect ring[0] == ring[ring.size - 1]
    for i in 1..ring.size {
      (from, corner, to) = (ring[i - 1], ring[i], ring[i % (ring.size - 1) + 1])
      expect (from.x == corner.x) != (from.y == corner.y)
      expect from.x != to.x and from.y != to.y
    }
  }

  for row in -1..10 {
    for column in -1..10 {
      here = Cell { column, row }
      expect winding(piece.outline, here) is 0 | 1
      expect winding(piece.outline, here) + piece.holes.sum(hole => winding(hole, here))
        == Int(cells.has(here))
    }
  }
}

test "a piece in another's hole keeps its own hole" {
  square = List.filled_by(49, i => Cell { column: i % 7, row: i / 7 })
  cells = square.filter(cell => max((cell.column - 3).abs(), (cell.row - 3).abs()) is 1 | 3)
  [outer, inner] = trace(cells).pieces else panic("there should be two pieces")
  expect outer.holes == [ring_of([(1, 6), (6, 6), (6, 1), (1, 1), (1, 6)])]
  expect inner.outline == ring_of([(2, 2), (5, 2), (5, 5), (2, 5), (2, 2)])
  expect inner.holes == [ring_of([(3, 4), (4, 4), (4, 3), (3, 3), (3, 4)])]
}

// Grows a piece from the first cell, and then from each that's left, row by row.
fn plain_pieces(cells: [Cell]) -> List<List<Cell>> {
  var pieces = List<List<Cell>>(), seen = Set<Cell>()
  for start in [cells[0]] + cells.sorted_by(cell => (cell.row, cell.column)) {
    if not seen.add(start) { continue }

    var piece = List<Cell>(), pending: List<Cell> = [start]
    while pending.pop() is some(cell) {
      piece.push(cell)
      for other in cells {
        touches = (other.column - cell.column).abs() <= 1 and (other.row - cell.row).abs() <= 1
        if touches and seen.add(other) { pending.push(other) }
      }
    }

    pieces.push(piece)
  }

  pieces
}

test "each piece is traced as it would be alone, and the first cell's comes first" (seed: Int) {
  var rng = random.new(seed)
  var cells = List.filled_by(196, i => Cell { column: i % 14, row: i / 14 })
  rng.shuffle(edit cells)
  cells.truncate(1 + rng.below(140))
  expect trace(cells).pieces == plain_pieces(cells).map(piece => only_piece(piece))
}

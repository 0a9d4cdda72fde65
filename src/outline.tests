import random

fn cells_of(pairs: [(Int, Int)]) -> List<Cell> {
  pairs.map(((column, row)) => Cell { column, row })
}

fn ring_of(pairs: [(Int, Int)]) -> List<Corner> { pairs.map(((x, y)) => Corner { x, y }) }

// How many times a ring goes clockwise round the middle of a cell.
fn winding(ring: [Corner], cell: Cell) -> Int {
  var turns = 0
  for i in 1..ring.size {
    (from, to) = (ring[i - 1], ring[i])
    if from.x <= cell.column { continue }
    if from.y <= cell.row < to.y { turns += 1 }
    if to.y <= cell.row < from.y { turns -= 1 }
  }

  turns
}

test "a row of cells is one rectangle" {
  boundary = trace(cells_of([(3, 5), (2, 5)]))
  expect boundary.outline == ring_of([(2, 5), (4, 5), (4, 6), (2, 6), (2, 5)])
  expect boundary.holes.is_empty()
}

test "cells that meet at a corner share a ring" {
  boundary = trace(cells_of([(0, 0), (1, 1)]))
  expect boundary.outline
    == ring_of([(0, 0), (1, 0), (1, 1), (2, 1), (2, 2), (1, 2), (1, 1), (0, 1), (0, 0)])
  expect boundary.holes.is_empty()
}

test "a cell that's surrounded is a hole" {
  boundary = trace(cells_of([(1, 0), (0, 1), (2, 1), (1, 2)]))
  expect boundary.holes == [ring_of([(1, 2), (2, 2), (2, 1), (1, 1), (1, 2)])]
}

test "a boundary goes once round each of its cells, and round no other" (seed: Int) {
  var rng = random.new(seed), cell = Cell { column: 4, row: 4 }, cells = Set<Cell>()
  for _ in 0..=rng.below(150) {
    cells.add(cell)
    cell.column = (cell.column + rng.below(3) - 1).clamp(0, 8)
    cell.row = (cell.row + rng.below(3) - 1).clamp(0, 8)
  }

  boundary = trace(cells.keys())
  for ring in [boundary.outline] + boundary.holes {
    expect ring[0] == ring[ring.size - 1]
    for i in 1..ring.size {
      (from, corner, to) = (ring[i - 1], ring[i], ring[i % (ring.size - 1) + 1])
      expect (from.x == corner.x) != (from.y == corner.y)
      expect from.x != to.x and from.y != to.y
    }
  }

  for row in -1..10 {
    for column in -1..10 {
      here = Cell { column, row }
      expect winding(boundary.outline, here) is 0 | 1
      expect winding(boundary.outline, here) + boundary.holes.sum(hole => winding(hole, here))
        == Int(cells.has(here))
    }
  }
}

// Shares out the ground among the ends of the culverts.
//
// An end's territory is the cells within the radius that are strictly nearer to it than to every
// other end. Trying each cell against each end would take minutes. So the map is halved again and
// again, and each half keeps only the ends that could be nearest to some cell in it.

import ./grid { Cell, Grid, squared_distance }
import ./radius { Radius }

// A rectangle of cells, which includes its top left and bottom right corners.
data Block { first: Cell, last: Cell }

// The indexes in the territory of each end, in no special order. They include the margin's, since a
// wider survey would cover it. No two ends may be the same.
pub fn share_out(grid: Grid, ends: [Cell], radius: F64) -> Map<Cell, List<u32>> {
  var territories = Map.of(ends, end => (end, List<u32>()))
  whole = Block {
    first: Cell { column: -1, row: -1 },
    last: Cell { column: grid.columns, row: grid.rows },
  }

  share_block(grid, whole, ends, Radius.new(grid, radius), edit territories)
  territories
}

fn share_block(
  grid: Grid,
  block: Block,
  ends: [Cell],
  radius: Radius,
  edit territories: Map<Cell, List<u32>>,
) {
  // If an end is farther than another from all four corners, it's farther from every cell between.
  middle = block.middle()
  favorite = ends.min_by(end => squared_distance(end, middle)) else return
  rivals = ends.filter(end => {
    radius.reaches(end, block.nearest_to(end))
      and block.corners()
        .any(cell => squared_distance(end, cell) <= squared_distance(favorite, cell))
  })

  if rivals is [owner] {
    edit territory = territories[owner]
    for row in block.first.row..=block.last.row {
      for column in block.first.column..=block.last.column {
        cell = Cell { column, row }
        if radius.reaches(owner, cell) { territory.push(u32(grid.index_with_margin(cell))) }
      }
    }
  } else if block.first != block.last {
    for half in block.halves() { share_block(grid, half, rivals, radius, edit territories) }
  }
}

fn Block.middle(self) -> Cell {
  Cell {
    column: @first.column + (@last.column - @first.column) / 2,
    row: @first.row + (@last.row - @first.row) / 2,
  }
}

fn Block.nearest_to(self, cell: Cell) -> Cell {
  Cell {
    column: cell.column.clamp(@first.column, @last.column),
    row: cell.row.clamp(@first.row, @last.row),
  }
}

fn Block.corners(self) -> [Cell; 4] {
  [@first, Cell { ..@first, row: @last.row }, Cell { ..@last, row: @first.row }, @last]
}

// Cuts across the longer side.
fn Block.halves(self) -> [Block; 2] {
  Cell { column, row } = @middle()
  (end, start) = if @last.column - @first.column > @last.row - @first.row {
    (Cell { ..@last, column }, Cell { ..@first, column: column + 1 })
  } else {
    (Cell { ..@last, row }, Cell { ..@first, row: row + 1 })
  }

  [Block { ..self, last: end }, Block { ..self, first: start }]
}

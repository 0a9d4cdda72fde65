import ./surveys

fn Grid.kind_at(self, column: Int, row: Int) -> Kind { @kinds[@index_of(Cell { column, row })] }

test "a grid's shape has to fit its elevations" {
  expect Grid.new(0, 3, 1.0, [], none) fails :empty
  expect Grid.new(3, 0, 1.0, [], none) fails :empty
  expect Grid.new(2, 2, 1.0, [1.0, 2.0, 3.0], none) fails :wrong_count(4, 3)
  expect Grid.new(each(70_000, 1 << 50), each(70_000, 1 << 50), 1.0, [], none) fails :too_large
}

test "a cell size has to give real areas" {
  cell_size = each(0.0, -1.0, F64.nan(), F64.infinity(), 1e200, 1e-200)
  expect Grid.new(1, 1, cell_size, [1.0], none) fails :bad_cell_size
}

test "an infinite elevation is refused, unless it stands for no data" {
  infinite = each(F32.infinity(), -F32.infinity())
  expect Grid.new(2, 1, 1.0, [1.0, infinite], none) fails :infinite_elevation(Cell {
    column: 1,
    row: 0,
  })

  expect Grid.new(2, 1, 1.0, [1.0, infinite], infinite).kind_at(1, 0) == :off_map
}

test "missing data is a gap if land encloses it, and off the map if it reaches the edge" {
  survey = surveys.drawn("""
    111111
    1.1.11
    1111.1
    11111.
    """)
  grid = Grid.new(survey.columns, survey.rows, 1.0, survey.elevations, none)
  expect grid.kind_at(0, 0) == :surveyed and grid.kind_at(1, 1) == :gap
  expect grid.kind_at(3, 1) == :off_map and grid.kind_at(5, 3) == :off_map
}

test "the value for no data isn't an elevation" {
  expect Grid.new(1, 1, 1.0, [-9999.0], -9999.0).kind_at(0, 0) == :off_map
  expect Grid.new(1, 1, 1.0, [-9999.0], none).kind_at(0, 0) == :surveyed
}

test "a cell and its index name the same place" {
  grid = Grid.new(3, 2, 1.0, [0.0, 1.0, 2.0, 3.0, 4.0, 5.0], none)
  cell = Cell { column: each(0..3), row: each(0..2) }
  expect grid.cell_at(grid.index_of(cell)) == cell
  expect grid.ground[grid.index_of(cell)] == F32(cell.row * 3 + cell.column)
}

test "the eight neighbors are all the directions but the pipe, in their order" {
  expect eight_neighbors[..] == Direction.all.filter(way => way != :pipe)
}

import ./src/surveys { Survey }

// Cells are 10 a side, so each has an area of 100.
fn terrain_of(survey: Survey) -> Terrain {
  Terrain.new(survey.columns, survey.rows, 10.0, survey.elevations, none)
}

fn drawn(picture: Str) -> Terrain { terrain_of(surveys.drawn(picture)) }
fn at(column: Int, row: Int) -> Cell { Cell { column, row } }

test "filled elevations are in the caller's layout, and missing ones stay missing" {
  filled = drawn("""
    9999.
    91999
    91.99
    95999
    """)
    .filled_elevations()
  expect filled.size == 20 and filled[0] == 9.0 and filled[6] == 5.0 and filled[11] == 5.0
  expect filled[4].is_nan() and filled[12].is_nan()
}

test "a flow path runs to the last cell on the map" {
  terrain = drawn("""
    99999
    8132.
    99999
    """)
  expect terrain.flow_path(at(0, 1)) == [at(0, 1), at(1, 1), at(2, 1), at(3, 1)]
  expect terrain.flow_path(at(4, 1)) fails :off_map(Cell { column: 4, row: 1 })
  expect terrain.flow_path(each(at(-1, 0), at(5, 0), at(0, 3))) fails :outside_grid(_)
}

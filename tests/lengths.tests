// The lengths of streams, as a caller sees them.

import sim
import /drainage { Terrain }
import /src/grid { Cell }
import /src/placing { Culvert }
import /src/surveys { Landscape, Survey }

const fork = "...9..../98765432"

fn at(column: Int, row: Int) -> Cell { Cell { column, row } }

fn terrain_of(survey: Survey, cell_size: F64 = 10.0) -> Terrain {
  Survey { columns, rows, elevations, pipes } = survey
  culverts = pipes.map(((a, b)) => Culvert { a, b })
  Terrain.with_culverts(columns, rows, cell_size, elevations, none, culverts, 0.0)
}

fn drawn(rows: Str, pipes: [(Cell, Cell)] = [], cell_size: F64 = 10.0) -> Terrain {
  terrain_of(Survey { ..surveys.drawn(rows.replace("/", "\n")), pipes }, cell_size)
}

test "a stream's length includes the step to its junction" {
  [side, upper, trunk] = drawn(fork).streams(0.0) else panic("there should be three streams")
  expect side.cells == [at(3, 0), at(3, 1)]
  expect upper.cells == [at(0, 1), at(1, 1), at(2, 1), at(3, 1)]
  expect trunk.cells == [at(3, 1), at(4, 1), at(5, 1), at(6, 1), at(7, 1)]
  expect side.length == 10.0 and side.area == 100.0 and side.flows_into == 2
  expect upper.length == 30.0 and upper.area == 300.0 and upper.flows_into == 2
  expect trunk.length == 40.0 and trunk.area == 900.0 and trunk.flows_into is none
}

test "a stream of one cell has no length" {
  expect drawn("5").streams(0.0).map(stream => stream.length) == [0.0]
}

test "a diagonal step is as long as the diagonal" {
  terrain = drawn("3../.2./..1")
  expect terrain.streams(0.0).map(stream => stream.length.to_fixed(10)) == ["28.2842712475"]
}

test "a step through a culvert is the straight line between its ends" {
  terrain = drawn("5..../...../...../...../...21", [(at(0, 0), at(3, 4))])
  [stream] = terrain.streams(0.0) else panic("there should be one stream")
  expect stream.cells == [at(0, 0), at(3, 4), at(4, 4)] and stream.length == 60.0
}

test "rounding doesn't build up along a stream that zigzags for 200,000 steps" {
  (steps, columns) = (200_000, 200_001)
  var elevations = List.filled(2 * columns, F32.nan())
  for column in 0..columns { elevations[column % 2 * columns + column] = F32(-column) }

  terrain = terrain_of(Survey { columns, rows: 2, elevations })
  length = 10.0 * F64(2 * steps * steps).sqrt()
  [stream] = terrain.streams(0.0) else panic("there should be one stream")
  expect (stream.length / length - 1.0).abs() < 1e-15
}

test "lengths agree with measuring each step" (landscape: Landscape, seed: Int) {
  cell_size = F64(1 + Sim.below(999)) / 100.0
  terrain = terrain_of(surveys.generated(landscape, seed, 14).bare_and_piped(seed), cell_size)
  for stream in terrain.streams(cell_size * cell_size * F64(Sim.below(8))) {
    var length = 0.0, last = stream.cells[0]
    for cell in stream.cells {
      length += (F64(cell.column - last.column) * cell_size).hypot(
        F64(cell.row - last.row) * cell_size
      )
      last = cell
    }

    expect (stream.length - length).abs() <= 1e-13 * length
  }
}

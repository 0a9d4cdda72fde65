// The lengths of streams, and leaving out the short ones, as a caller sees them.

import sim
import /src/streams { Stream }
import /src/surveys { Landscape, Survey, at, pipe }
import ./terrains { drawn, terrain_of }

const fork = "...9..../98765432"

test "a stream's length includes the step to its junction" {
  [side, upper, trunk] = drawn(fork).streams(0.0) else panic("there should be three streams")
  expect side.cells == [at(3, 0), at(3, 1)]
  expect upper.cells == [at(0, 1), at(1, 1), at(2, 1), at(3, 1)]
  expect trunk.cells == [at(3, 1), at(4, 1), at(5, 1), at(6, 1), at(7, 1)]
  expect side.length == 10.0 and side.area == 100.0 and side.flows_into == 2
  expect upper.length == 30.0 and upper.area == 300.0 and upper.flows_into == 2
  expect trunk.length == 40.0 and trunk.area == 900.0 and trunk.flows_into is none
}

test "a stream of one cell has no length" {
  expect drawn("5").streams(0.0).map(stream => stream.length) == [0.0]
}

test "a diagonal step is as long as the diagonal" {
  terrain = drawn("3../.2./..1")
  expect terrain.streams(0.0).map(stream => stream.length.to_fixed(10)) == ["28.2842712475"]
}

test "a step through a culvert is the straight line between its ends" {
  terrain = drawn("5..../...../...../...../...21", [pipe((0, 0), (3, 4))])
  [stream] = terrain.streams(0.0) else panic("there should be one stream")
  expect stream.cells == [at(0, 0), at(3, 4), at(4, 4)] and stream.length == 60.0
}

test "rounding doesn't build up along a stream that zigzags for 200,000 steps" {
  (steps, columns) = (200_000, 200_001)
  var elevations = List.filled(2 * columns, F32.nan())
  for column in 0..columns { elevations[column % 2 * columns + column] = F32(-column) }

  terrain = terrain_of(Survey { columns, rows: 2, elevations })
  length = 10.0 * F64(2 * steps * steps).sqrt()
  [stream] = terrain.streams(0.0) else panic("there should be one stream")
  expect (stream.length / length - 1.0).abs() < 1e-15
  expect terrain.streams_at_least(0.0, length).size == 1
  expect terrain.streams_at_least(0.0, length * (1.0 + 2e-12)).is_empty()
}

test "lengths agree with measuring each step" (landscape: Landscape, seed: Int) {
  cell_size = F64(1 + Sim.below(999)) / 100.0
  terrain =
    terrain_of(surveys.generated(landscape, seed, 14).bare_and_piped(seed), cell_size: cell_size)
  for stream in terrain.streams(cell_size * cell_size * F64(Sim.below(8))) {
    var length = 0.0, last = stream.cells[0]
    for cell in stream.cells {
      length += (F64(cell.column - last.column) * cell_size).hypot(
        F64(cell.row - last.row) * cell_size
      )
      last = cell
    }

    expect (stream.length - length).abs() <= 1e-13 * length
  }
}

test "a least length that every stream meets leaves nothing out" {
  expect drawn(fork).streams_at_least(0.0, each(0.0, 10.0)) == drawn(fork).streams(0.0)
}

test "a short stream is left out, and positions count in the list that's given" {
  terrain = drawn(fork)
  [upper, trunk] = terrain.streams_at_least(0.0, 30.0) else panic("there should be two streams")
  expect upper.length == 30.0 and upper.area == 300.0 and upper.flows_into == 1
  expect trunk.length == 40.0 and trunk.area == 900.0 and trunk.flows_into is none

  (moved, catchment) = terrain.catchment_near(at(3, 0), 0.0, 10.0)
  expect moved.to == at(3, 0) and catchment.area == 100.0
}

test "if every stream is shorter, the list is empty" {
  expect drawn(fork).streams_at_least(0.0, each(41.0, F64.infinity())).is_empty()
}

test "a long creek is left out if scraps cut it into short streams" {
  terrain = drawn(".9.9.9.9./987654321")
  lengths = terrain.streams(0.0).map(stream => stream.length)
  expect lengths.size == 9 and lengths.max() == 20.0
  expect terrain.streams_at_least(0.0, 20.0).size == 5
  expect terrain.streams_at_least(0.0, 30.0).is_empty()
}

test "a short stream that runs off the map by itself is left out" {
  terrain = drawn("12965432")
  [west, east] = terrain.streams(0.0) else panic("there should be two streams")
  expect west.cells == [at(2, 0), at(1, 0), at(0, 0)] and west.length == 20.0
  expect east.cells == [at(3, 0), at(4, 0), at(5, 0), at(6, 0), at(7, 0)] and east.length == 40.0
  expect terrain.streams_at_least(0.0, 30.0) == [east]
}

test "a stream of just the least length stays, though 3 * 0.7 rounds down" {
  (terrain, met, missed) = each(
    (drawn("5"), 0.0, 0.001),
    (drawn("3../.2./..1"), 28.28, 28.29),
    (drawn("5..../...../...../...../...21", [pipe((0, 0), (3, 4))]), 60.0, 61.0),
    (drawn("4321", cell_size: 0.7), 2.1, 2.1001),
    (drawn("21"), 10.0 * (1.0 + 0.9e-12), 10.0 * (1.0 + 1.1e-12)),
  )
  expect terrain.streams(0.0).size == 1
  expect terrain.streams_at_least(0.0, met) == terrain.streams(0.0)
  expect terrain.streams_at_least(0.0, missed).is_empty()
}

test "a bad least length is refused, once the area has been checked" {
  min_length = each(-1.0, F64.nan(), -F64.infinity())
  expect drawn(fork).streams_at_least(0.0, min_length) fails :bad_min_length
  expect drawn(fork).streams_at_least(each(-1.0, F64.nan()), min_length) fails :bad_min_area
}

test "short streams stay where a long one drains through them" {
  terrain = drawn("....z...z./a987654321/......z...")
  expect terrain.streams(0.0).map(stream => stream.length)
    == [10.0, 10.0, 40.0, 20.0, 20.0, 10.0, 10.0]

  [creek, upper, lower, mouth] = terrain.streams_at_least(0.0, 40.0) else panic("four should stay")
  expect creek.cells[0] == at(0, 1) and creek.flows_into == 1
  expect upper.cells[0] == at(4, 1) and upper.flows_into == 2
  expect lower.cells[0] == at(6, 1) and lower.flows_into == 3
  expect mouth.cells == [at(8, 1), at(9, 1)] and mouth.flows_into is none
  expect terrain.streams_at_least(0.0, 41.0).is_empty()
}

test "a junction on the border stays, with the area that leaves the map there" {
  [creek, mouth] = drawn("543212").streams_at_least(0.0, 40.0) else panic("two should stay")
  expect creek.length == 40.0 and creek.area == 400.0 and creek.flows_into == 1
  expect mouth.cells == [at(4, 0)] and mouth.area == 600.0 and mouth.flows_into is none
}

test "just the streams that a long one's water comes to stay" (landscape: Landscape, seed: Int) {
  terrain = terrain_of(surveys.generated(landscape, seed, 14).bare_and_piped(seed))
  (min_area, min_length) = (100.0 * F64(Sim.below(8)), 5.0 * F64(Sim.below(14)))
  network = terrain.streams(min_area)
  long = network.filter(stream => stream.length >= min_length)
  wet = Set.of(long.flat_map(stream => terrain.flow_path(stream.cells[0])))
  staying = network.filter(stream => wet.has(stream.cells[0]))

  expected = staying.map(stream => {
    next = stream.flows_into else return stream
    Stream { ..stream, flows_into: staying.find(network[next]) else panic("it should stay too") }
  })

  expect terrain.streams_at_least(min_area, min_length) == expected
}

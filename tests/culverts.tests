// Culverts, as a caller sees them.

import sim
import /drainage { Terrain }
import /src/culverts { Intake }
import /src/doubts { Coverage, Doubts }
import /src/grid { Cell }
import /src/outline { Corner, Piece }
import /src/pit { Pit }
import /src/placing { Culvert }
import /src/snap { Snap }
import /src/surveys { Landscape, at, pipe }
import ./terrains { drawn, terrain_of }

const pond = "0000000/0999990/0965690/0954560/0999990/0993990/0000000"
const hollows = "00000000000/09999099990/09659094390/09899099790/00000000000"
const divide = "88888888888/89999999998/12345965432/89999999998/88888888888"

fn rectangle(left: Int, top: Int, right: Int, bottom: Int) -> Piece {
  corners: List<(Int, Int)> = [
    (left, top),
    (right, top),
    (right, bottom),
    (left, bottom),
    (left, top),
  ]
  Piece { outline: corners.map(((x, y)) => Corner { x, y }), holes: [] }
}

test "a culvert drains a pond, whichever end is given first" {
  expect drawn(pond, []).catchment_at(at(3, 3)).pit is some(pit)
    and pit.depth == 2.0
    and pit.spill == at(5, 3)
  expect drawn(pond, []).catchment_at(at(3, 5)).area == 400.0

  terrain = drawn(pond, [each(pipe((3, 3), (3, 5)), pipe((3, 5), (3, 3)))])
  expect terrain.filled_elevations() == surveys.drawn(pond).elevations
  expect terrain.flow_path(at(3, 2)) == [at(3, 2), at(3, 3), at(3, 5), at(3, 6)]
  expect terrain.culverts()[0].intake == Intake {
    inlet: at(3, 3),
    area: 600.0,
    coverage: :complete,
    pit: none,
    direct_area: 600.0,
    next: none,
  }

  expect terrain.catchment_at(at(3, 4)).area == 100.0
  below = terrain.catchment_at(at(3, 5))
  expect below.area == 1000.0 and below.boundary.pieces.size == 1
}

test "a stream runs through a culvert uncut, and the bank above it is no stream" {
  terrain = drawn(pond, [pipe((3, 3), (3, 5))])
  [stream] = terrain.streams(600.0) else panic("there should be one stream")
  expect stream.cells == [at(3, 3), at(3, 5), at(3, 6)] and stream.area == 1100.0
  expect terrain.catchment_near(at(3, 4), 600.0, 10.0).0.to == at(3, 3)
}

test "a point that's nearer to a pipe than to any stream cell snaps to the inlet" {
  terrain = drawn("9.../8.../..../..54/..../2.../1...", [pipe((0, 1), (0, 5))])
  (moved, catchment) = terrain.catchment_near(at(0, 3), 0.0, 30.0)
  expect moved == Snap { from: at(0, 3), to: at(0, 1), distance: 20.0 } and catchment.area == 200.0
  expect terrain.catchment_near(at(0, 4), 0.0, 30.0).0
    == Snap { from: at(0, 4), to: at(0, 1), distance: 30.0 }

  // The inlet is out of reach, the creek is as near, the point is on a stream, the inlet isn't.
  expect terrain.catchment_near(at(0, 4), 0.0, 20.0).0
    == Snap { from: at(0, 4), to: at(0, 5), distance: 10.0 }
  expect terrain.catchment_near(at(1, 3), 0.0, 50.0).0.to == at(2, 3)
  expect terrain.catchment_near(at(0, 5), 0.0, 50.0).0.to == at(0, 5)
  expect terrain.catchment_near(at(0, 3), 300.0, 30.0).0.to == at(0, 5)
}

test "of two pipes that pass equally near, a point takes the smaller, and then the first" {
  pipes: List<Culvert> = [pipe((0, 1), (0, 5)), pipe((2, 1), (2, 5))]
  (top, column) = each(("9..", 2), ("..9", 0), ("9.9", 0))
  terrain =
    drawn("{top}/8.8/.../.../.../2.2", if each(false, true) { pipes.reversed() } else { pipes })
  expect terrain.catchment_near(at(1, 3), 0.0, 30.0).0.to == at(column, 1)
}

const three_corners = "8...5/...../...../...../....2"

test "a point near a diagonal pipe snaps to the inlet, even from beside the outlet" {
  terrain = drawn(three_corners, [pipe((0, 0), (4, 4))])
  expect terrain.catchment_near(each(at(2, 0), at(3, 2)), 0.0, 100.0).0.to == at(0, 0)
  expect terrain.catchment_near(at(4, 3), 0.0, 100.0).0
    == Snap { from: at(4, 3), to: at(0, 0), distance: 50.0 }
}

test "a point that's just as near to a stream cell as to a pipe snaps to the cell" {
  terrain = drawn(three_corners, [pipe((0, 0), (4, 4))])
  expect terrain.catchment_near(at(3, 1), 0.0, 100.0).0.to == at(4, 0)
}

test "a snap doesn't see a dry culvert" {
  terrain = drawn(three_corners.replace("2", "8"), [pipe((0, 0), (4, 4))])
  expect terrain.culverts()[0].intake is none
  expect terrain.catchment_near(at(3, 2), 0.0, 100.0).0.to == at(4, 0)
}

test "the ends move to the lowest ground within the radius" {
  report = drawn(pond, [pipe((2, 3), (2, 5))], 10.0).culverts()[0]
  expect report.ends.a == Snap { from: at(2, 3), to: at(3, 3), distance: 10.0 }
  expect report.ends.b == Snap { from: at(2, 5), to: at(2, 6), distance: 10.0 }
  expect report.intake?.area == 600.0
}

test "an end takes the lowest ground, then the nearest, and then the first" {
  (rows, to) = each(
    ("299999/953999/999999", at(0, 0)),
    ("399999/953999/999999", at(2, 1)),
    ("939999/353999/999999", at(1, 0)),
  )
  expect drawn(rows, [pipe((1, 1), (5, 1))], 15.0).culverts()[0].ends.a.to == to
}

const banked_pond =
  "000000000/099999000/096569000/095456000/099999000/099399000/000000000/000000000"

test "an end doesn't jump over a bank to lower ground" {
  report = drawn(banked_pond, [pipe(each((3, 3), (2, 2)), (6, 5))], 20.0).culverts()[0]
  expect report.ends.a.to == at(3, 3) and report.ends.b.to == at(6, 5)
  expect report.intake is some(water)
    and (water.inlet, water.area) == (at(3, 3), 600.0)
    and water.coverage == :complete
    and water.pit is none
}

test "an end that's given on top of a bank can land below it, and leave the pond full" {
  terrain = drawn(banked_pond, [pipe((3, 4), (6, 5))], 10.0)
  report = terrain.culverts()[0]
  expect report.ends.a.to == at(3, 5)
  expect report.intake?.inlet == at(3, 5) and report.intake?.area == 400.0
  expect terrain.catchment_at(at(3, 3)).pit?.depth == 2.0
}

test "an end crosses level ground, but no rise and no missing data, unless it's given on that" {
  (row, column) = each(("5553.999", 3), ("5563.999", 0), ("55.3.999", 0), (".563.999", 3))
  expect drawn(row, [pipe((0, 0), (7, 0))], 30.0).culverts()[0].ends.a.to == at(column, 0)
}

test "an end moves off a cell with no data" {
  expect drawn(pond.replace("3", "."), [pipe((3, 3), (3, 5))], 10.0).culverts()[0].ends.b.to
    == at(3, 6)
}

test "a pond's bottom is equally near both ends, so the pond spills into the culvert" {
  terrain = drawn(pond, [pipe((2, 3), (3, 4))], 10.0)
  report = terrain.culverts()[0]
  expect report.ends.a == Snap { from: at(2, 3), to: at(2, 3), distance: 0.0 }
  expect report.ends.b == Snap { from: at(3, 4), to: at(3, 5), distance: 10.0 }
  expect report.intake?.inlet == at(2, 3) and report.intake?.area == 600.0
  expect terrain.catchment_at(at(3, 3)).pit
    == Pit { depth: 1.0, spill: at(2, 3), area: 600.0, coverage: :complete }
}

test "a pond fills until it spills from a culvert that runs uphill" {
  terrain = drawn(pond.replace("3", "5"), [pipe((3, 3), (3, 5))])
  intake = terrain.culverts()[0].intake
  expect intake?.inlet == at(3, 3) and intake?.area == 900.0
  expect terrain.catchment_at(at(3, 3)).pit
    == Pit { depth: 1.0, spill: at(3, 5), area: 1000.0, coverage: :complete }
}

test "water that steps between ends that are side by side passes through their culvert" {
  terrain = drawn("321", [pipe((2, 0), (1, 0))])
  intake = terrain.culverts()[0].intake else panic("it isn't dry")
  expect (intake.inlet, intake.area, intake.direct_area) == (at(1, 0), 200.0, 200.0)
  expect terrain.streams(0.0).map(stream => (stream.length, stream.area)) == [(20.0, 300.0)]
}

test "a catchment is in two pieces, and a ditch crosses between them" {
  terrain = drawn(hollows, [pipe((3, 2), (7, 2)), pipe((10, 2), (8, 2)), pipe((0, 0), (10, 4))])
  [some(first), some(second), none] =
    terrain.culverts().map(report => report.intake) else panic("just the third should be dry")
  expect (first.inlet, first.area, first.direct_area) == (at(3, 2), 200.0, 200.0)
  expect (second.inlet, second.area, second.direct_area) == (at(8, 2), 400.0, 200.0)
  expect first.next == 1 and second.next is none

  expect terrain.catchment_at(at(8, 2)).boundary.pieces
    == [rectangle(7, 2, 9, 3), rectangle(2, 2, 4, 3)]
  expect terrain.catchment_at(at(5, 2)).area == 300.0
  expect drawn(hollows, []).catchment_at(at(5, 2)).area == 300.0
}

test "two hollows that a drowned culvert joins are one pit" {
  terrain = drawn(hollows, [pipe((3, 2), (7, 2))])
  expect terrain.filled_elevations()[2 * 11 + each(2, 3, 7, 8)] == 7.0
  intake = terrain.culverts()[0].intake
  expect intake?.inlet == at(3, 2) and intake?.area == 200.0
  pit = terrain.catchment_at(at(3, 2)).pit else panic("it should be under water")
  expect pit.depth == 2.0 and pit.spill == at(8, 3) and pit.area == 500.0
}

test "the list says that an inlet is under water" {
  intake = drawn(hollows, [pipe((3, 2), (7, 2))]).culverts()[0].intake else panic("it isn't dry")
  expect (intake.inlet, intake.area) == (at(3, 2), 200.0) and intake.coverage == :complete
  expect intake.pit == Pit { depth: 2.0, spill: at(8, 3), area: 500.0, coverage: :complete }
}

test "a lake beyond the data could back up through a culvert" {
  before = drawn(divide, []).catchment_at(at(7, 2))
  expect before.area == 600.0 and before.coverage == :complete

  after = drawn(divide, [pipe((4, 2), (6, 2))]).catchment_at(at(7, 2))
  expect after.area == 300.0
  expect after.coverage == :possibly_incomplete(Doubts { may_take_overflow: true })

  wider = drawn("9" + divide.replace("/", "/9"), [pipe((5, 2), (7, 2))])
  expect wider.flow_path(at(0, 2)).has(at(8, 2))
}

test "a lake could back up through a culvert that's dry" {
  level = divide.replace("965", "955")
  expect drawn(level, []).catchment_at(at(8, 2)).coverage == :complete

  terrain = drawn(level, [pipe((4, 2), (7, 2))])
  expect terrain.culverts()[0].intake is none
  expect terrain.catchment_at(at(8, 2)).coverage
    == :possibly_incomplete(Doubts { may_take_overflow: true })
}

const overflow = Coverage.possibly_incomplete(Doubts { may_take_overflow: true })

test "a culvert may take overflow if a wider survey could move one of its ends" {
  rows = "7766/2344/0770/2319"
  wider = drawn("6529/{rows}", [pipe((2, 1), (3, 4))], 10.0).culverts()[0].intake
  expect wider?.area == 600.0 and wider?.inlet.row == 0

  intake = drawn(rows, [pipe((2, 0), (3, 3))], 10.0).culverts()[0].intake
  expect intake?.area == 100.0 and intake?.coverage == overflow
}

test "land that isn't below a pipe may take overflow if a wider survey could move an end" {
  rows = "96957/94029/88269/80798/40209"
  expect drawn("14078/{rows}", [pipe((2, 1), (1, 3))], 10.0).catchment_at(at(2, 3)).area == 1300.0

  catchment = drawn(rows, [pipe((2, 0), (1, 2))], 10.0).catchment_at(at(2, 2))
  expect catchment.area == 100.0 and catchment.coverage == overflow
}

// Generated land seldom has these two.
test "a surveyed cell may take overflow if an end could get to it by way of new ground" {
  rows = "675900098/884100099/093000000/000000000"
  wider = drawn("659999999/{rows}", [pipe((0, 1), (8, 1))], 30.0)
  expect wider.flow_path(at(8, 0))[..3] == [at(8, 0), at(8, 1), at(2, 3)]

  expect drawn(rows, [pipe((0, 0), (8, 0))], 0.0).catchment_at(at(2, 2)).coverage == :complete
  expect drawn(rows, [pipe((0, 0), (8, 0))], 30.0).catchment_at(at(2, 2)).coverage == overflow
}

test "a higher cell may take overflow if an end that's given on missing data could stop there" {
  rows = "00.000040/074622987/093669950/069.86990/069999990/069998690/900000000"
  culverts = [pipe((3, 3), (2, 0))]
  expect drawn(rows.replace("9.8", "988"), culverts, 40.0).culverts()[0].ends.a.to == at(5, 1)
  expect drawn(rows, culverts, 40.0).catchment_at(at(5, 1)).coverage == overflow
}

test "culverts in a ring send no water round it" {
  terrain = drawn(pond, [pipe((2, 2), (4, 3)), pipe((4, 2), (2, 3)), pipe((3, 2), (3, 3))])
  expect terrain.catchment_at(at(5, 3)).area == drawn(pond, []).catchment_at(at(5, 3)).area
}

test "a catchment reaches the edge, or a gap, through a culvert" {
  catchment = drawn(divide, [pipe((5, 0), (7, 2))]).catchment_at(at(7, 2))
  expect catchment.area == 700.0
  expect catchment.coverage is :possibly_incomplete(Doubts { reaches_edge: true, .. })
  expect drawn(pond.replace("656", "6.6"), [pipe((3, 3), (3, 5))]).catchment_at(at(3, 5)).coverage
    is :possibly_incomplete(Doubts { reaches_gap: true, .. })
}

test "bad culverts are refused, with the first that's at fault" {
  good = pipe((3, 3), (3, 5))
  expect drawn(pond, [good][..each(0, 1)], each(-1.0, F64.nan())) fails :bad_radius
  expect drawn(pond, [pipe((3, 3), (7, 5))]) fails :outside_grid(0, Cell { column: 7, row: 5 })
  expect drawn(pond, [pipe((3, 3), (3, 3))]) fails :repeated_end(0, _)
  expect drawn(pond, [good, pipe((2, 2), (3, 5))], each(0.0, 10.0)) fails :repeated_end(1, Cell {
    column: 3,
    row: 5,
  })

  far = pipe((Int.min_value(), 3), (3, Int.max_value()))
  expect drawn(pond, [good, far], F64.infinity()) fails :outside_grid(1, _)
  expect drawn(pond.replace("3", "."), [good, far][..each(1, 2)]) fails :no_surveyed_cell(0, Cell {
    column: 3,
    row: 5,
  })
}

test "a bad grid is refused before a bad radius, and that before a bad culvert" {
  (elevations, repeated) = (List.filled(4, F32(1.0)), [pipe((0, 0), (0, 0))])
  expect Terrain.with_culverts(
    2,
    2,
    10.0,
    elevations[..3],
    none,
    repeated,
    -1.0,
  ) fails :wrong_count(4, 3)
  expect Terrain.with_culverts(2, 2, 10.0, elevations, none, repeated, -1.0) fails :bad_radius
}

test "with no culverts, the terrain is the same" (landscape: Landscape, seed: Int) {
  survey = surveys.generated(landscape, seed, 12)
  (plain, radius) = (terrain_of(survey), F64(Sim.below(40)))
  piped =
    Terrain.with_culverts(survey.columns, survey.rows, 10.0, survey.elevations, none, [], radius)
  expect piped.streams(0.0) == plain.streams(0.0)
  expect plain.culverts().is_empty()
}

test "the list agrees with following a drop from each cell" (landscape: Landscape, seed: Int) {
  survey = surveys.generated(landscape, seed, 12).piped(seed)
  terrain = terrain_of(survey, F64(Sim.below(30)))
  reports = terrain.culverts()
  expect reports.map(report => Culvert { a: report.ends.a.from, b: report.ends.b.from })
    == survey.pipes

  var steps = Map<(Cell, Cell), Size>(), intakes = Map<Size, Intake>()
  for position, report in reports {
    steps[(report.ends.a.to, report.ends.b.to)] = position
    steps[(report.ends.b.to, report.ends.a.to)] = position
  }

  for start in survey.cells() {
    path = terrain.flow_path(start) catch :off_map(_) { continue }
    var last: Size? = none
    for k in 1..path.size {
      position = steps.get((path[k - 1], path[k])) else continue
      if not intakes.has(position) {
        catchment = terrain.catchment_at(path[k - 1])
        intakes[position] = Intake {
          inlet: path[k - 1],
          area: 0.0,
          coverage: catchment.coverage,
          pit: catchment.pit,
          direct_area: 0.0,
          next: none,
        }
      }

      intakes[position].area += 100.0
      if last is some(above) {
        intakes[above].next = position
      } else {
        intakes[position].direct_area += 100.0
      }

      last = position
    }
  }

  for position, report in reports {
    expect report.intake == intakes.get(position)
    intake = report.intake else continue
    above = reports.filter_map(other => other.intake).filter(other => other.next == position)
    expect intake.area == intake.direct_area + above.sum(other => other.area)
  }
}

import sim
import ./src/outline { Corner }
import ./src/surveys { Landscape, Survey, at }
import ./tests/terrains { drawn, terrain_of }

test "filled elevations are in the caller's layout, and missing ones stay missing" {
  filled = drawn("""
    9999.
    91999
    91.99
    95999
    """)
    .filled_elevations()
  expect filled.size == 20 and filled[0] == 9.0 and filled[6] == 5.0 and filled[11] == 5.0
  expect filled[4].is_nan() and filled[12].is_nan()
}

test "a flow path runs to the last cell on the map" {
  terrain = drawn("""
    99999
    8132.
    99999
    """)
  expect terrain.flow_path(at(0, 1)) == [at(0, 1), at(1, 1), at(2, 1), at(3, 1)]
  expect terrain.flow_path(at(4, 1)) fails :off_map(Cell { column: 4, row: 1 })
  expect terrain.flow_path(each(at(-1, 0), at(5, 0), at(0, 3))) fails :outside_grid(_)
}

test "two creeks meet and carry on as one stream" {
  terrain = drawn("""
    7.7
    6.6
    .5.
    .4.
    """)
  [west, east, trunk] = terrain.streams(200.0) else panic("there should be three streams")
  expect west.cells == [at(0, 1), at(1, 2)] and west.flows_into == 2 and west.area == 200.0
  expect east.cells == [at(2, 1), at(1, 2)] and east.flows_into == 2 and east.area == 200.0
  expect trunk.cells == [at(1, 2), at(1, 3)] and trunk.flows_into is none and trunk.area == 600.0

  expect terrain.streams(200.1).size == 1
  expect terrain.streams(each(600.1, F64.infinity())).is_empty()
  expect terrain.streams(each(-1.0, F64.nan())) fails :bad_min_area
}

// For each cell on the map, the cells whose water passes through it.
fn plain_catchments(terrain: Terrain, survey: Survey) -> Map<Cell, List<Cell>> {
  var catchments = Map<Cell, List<Cell>>()
  for start in survey.cells() {
    path = terrain.flow_path(start) catch :off_map(_) { continue }
    for cell in path { catchments.get_or_insert(cell, []).push(start) }
  }

  catchments
}

test "streams join up, and cover each cell that drains enough" (landscape: Landscape, seed: Int) {
  survey = surveys.generated(landscape, seed, 14).bare_and_piped(seed)
  terrain = terrain_of(survey)
  catchments = plain_catchments(terrain, survey)
  min_cells = Sim.below(8)
  network = terrain.streams(100.0 * F64(min_cells))

  var covered = Set<Cell>()
  for position, stream in network {
    path = terrain.flow_path(stream.cells[0])
    var own = stream.cells.size
    if stream.flows_into is some(next) {
      expect path[..own] == stream.cells and network[next].cells[0] == stream.cells[own - 1]
      own -= 1
    } else {
      expect path == stream.cells
    }

    for cell in stream.cells[..own] { expect covered.add(cell) }
    expect stream.area == 100.0 * F64(catchments[stream.cells[own - 1]].size)
    expect stream.coverage == terrain.catchment_at(stream.cells[own - 1]).coverage
    expect network.count(other => other.flows_into == position) != 1
  }

  expect covered == Set.of(catchments.filter((_, cells) => cells.size >= min_cells).keys())
}

test "a river keeps its catchment across a gap, and the gap's area is given" {
  terrain = drawn("""
    .99999999
    876..3210
    .99999999
    """)
  catchment = terrain.catchment_at(at(8, 1))
  expect catchment.area == 2500.0 and catchment.gap_area == 200.0
  expect catchment.coverage is :possibly_incomplete(Doubts { reaches_gap: true, .. })
  expect terrain.catchment_at(at(0, 0)) fails :off_map(_)
  expect terrain.catchment_at(at(9, 0)) fails :outside_grid(_)
}

test "a culvert drains the valley behind its road, though the road is lowest to one side" {
  terrain = drawn("""
    zzzzzzzzzzz
    zjgda7adgjz
    zifc969cfiz
    zheb858behz
    zgda747adgz
    zzzzzzzzzkz
    00000000000
    """)

  // Of the 55 cells above the road, only the five between the inlet and the way out pass it by.
  (moved, catchment) = terrain.catchment_near(at(5, 5), 400.0, 10.0)
  expect moved.to == at(5, 4) and catchment.area == 5000.0
}

// Counts the sides of a ring that lie to the east of the middle of a cell.
fn crossings(ring: [Corner], cell: Cell) -> Int {
  var count = 0
  for i in 1..ring.size {
    if ring[i].x > cell.column and (ring[i].y > cell.row) != (ring[i - 1].y > cell.row) {
      count += 1
    }
  }

  count
}

test "a catchment is exactly the land that drains to its cell" (landscape: Landscape, seed: Int) {
  survey = surveys.generated(landscape, seed, 10).bare_and_piped(seed)
  terrain = terrain_of(survey)
  for outlet, cells in plain_catchments(terrain, survey) {
    catchment = terrain.catchment_at(outlet)
    gap_count = cells.count(cell => not survey.is_surveyed(cell))
    expect catchment.outlet == outlet and catchment.area == 100.0 * F64(cells.size)
    expect catchment.gap_area == 100.0 * F64(gap_count)

    expect catchment.boundary.pieces.size <= 1 + survey.pipes.size
    first = catchment.boundary.pieces[0]
    expect ([first.outline] + first.holes).sum(ring => crossings(ring, outlet)) % 2 == 1

    rings = catchment.boundary.pieces.flat_map(piece => [piece.outline] + piece.holes)
    for cell in survey.cells() {
      is_inside = rings.sum(ring => crossings(ring, cell)) % 2 == 1
      expect is_inside == cells.has(cell)
    }
  }
}

test "a catchment that touches the unknown is marked" (landscape: Landscape, seed: Int) {
  survey = surveys.generated(landscape, seed, 12).bare_and_piped(seed)
  terrain = terrain_of(survey)
  for outlet, cells in plain_catchments(terrain, survey) {
    touches_unknown = cells.any(cell => {
      [-1, 0, 1].any(
        x => [-1, 0, 1].any(y => not survey.is_surveyed(at(cell.column + x, cell.row + y)))
      )
    })

    expect touches_unknown
      == (terrain.catchment_at(outlet).coverage is :possibly_incomplete(why)
        and (why.reaches_edge or why.reaches_gap))
  }
}

test "a complete catchment gains no land when ground beyond the data holds back a lake" {
  picture = """
    98599
    96839
    98999
    95439
    94149
    94179
    """
  catchment = drawn(picture).catchment_at(at(2, 3))
  expect catchment.coverage == :complete
  expect drawn("{picture}/99999").catchment_at(at(2, 3)).area == catchment.area
}

test "a catchment is marked if a tie between heights could let in land from beyond the data" {
  (picture, point, area, wider_area) = each(
    ("99199/92229/92399/99929", at(2, 1), 100.0, 1700.0),
    ("9199/9439/5929/9499/9999", at(1, 1), 100.0, 2100.0),
    ("91993/92293/92393/99929", at(2, 1), 200.0, 1400.0),
  )
  wall = "9".repeat(surveys.drawn(picture).columns)
  expect drawn("{wall}/{picture}").catchment_at(at(point.column, point.row + 1)).area == wider_area

  catchment = drawn(picture).catchment_at(point)
  expect catchment.area == area
  expect catchment.coverage == :possibly_incomplete(Doubts { may_take_overflow: true })
}

test "a dry valley that's ringed by lower land is complete, and has no pit" {
  catchment = drawn("0000000/0999990/0976790/0975790/0993990/0000000").catchment_at(at(3, 3))
  expect catchment.area == 400.0 and catchment.coverage == :complete and catchment.pit is none
}

test "a point on a dead-level lake bed drains less than the lake, and has no pit" {
  terrain = drawn("000000000/099999990/095555590/095555590/095555590/099949990/000000000")
  (bed, outlet) = (terrain.catchment_at(at(2, 3)), terrain.catchment_at(at(4, 5)))
  expect bed.area == 100.0 and bed.coverage == :complete and bed.pit is none
  expect outlet.area == 1600.0 and outlet.coverage == :complete
}

const level_pond = """
  0000000
  0999990
  0966690
  0922290
  0995990
  0000000
  """

const pond_pit = Pit { depth: 3.0, spill: at(3, 4), area: 700.0, coverage: :complete }

test "a point in a pond keeps its own catchment, and is told what the pond takes" {
  terrain = drawn(level_pond)
  catchment = terrain.catchment_at(at(2, 3))
  expect catchment.area == 200.0 and catchment.coverage == :complete and catchment.pit == pond_pit
  expect terrain.catchment_at(each(at(3, 4), at(2, 2))).pit is none
}

test "after a snap, the pit is that of the cell that the point moved to" {
  (moved, catchment) = drawn(level_pond).catchment_near(at(3, 2), 500.0, 10.0)
  expect moved == Snap { from: at(3, 2), to: at(3, 3), distance: 10.0 }
  expect catchment.area == 600.0 and catchment.pit == pond_pit
}

test "a gap in a pond puts its spill in doubt, and isn't under water itself" {
  terrain = drawn(level_pond.replace("666", "6.6"))
  coverage = terrain.catchment_at(at(3, 4)).coverage
  expect coverage is :possibly_incomplete(_)
  expect terrain.catchment_at(at(2, 3)).pit == Pit { ..pond_pit, coverage }
  expect terrain.catchment_at(at(3, 2)).pit is none
}

test "a pit may be as shallow or as deep as floats allow" {
  (least, most) = (F32.from_bits(1), F32.max_value())
  (bottom, rim, depth) = each((F32(0.0), least, F64(least)), (-most, most, 2.0 * F64(most)))
  terrain = Terrain.new(3, 3, 1.0, [rim, rim, rim, rim, bottom, rim, rim, rim, rim], none)
  expect terrain.catchment_at(at(1, 1)).pit?.depth == depth
}

test "a pit's report agrees with a check by hand" (landscape: Landscape, seed: Int) {
  survey = surveys.generated(landscape, seed, 12).bare_and_piped(seed)
  terrain = terrain_of(survey)
  filled = terrain.filled_elevations()

  // A cell with no elevation has a depth of NaN, so it's neither under water nor dry.
  depths = List.filled_by(filled.size, i => F64(filled[i]) - F64(survey.elevations[i]))
  catchments = plain_catchments(terrain, survey)
  for point, cells in catchments {
    depth = depths[point.row * survey.columns + point.column]
    if not (depth > 0.0) {
      expect terrain.catchment_at(point).pit is none
      continue
    }

    path = terrain.flow_path(point)
    spill = path.filter(cell => depths[cell.row * survey.columns + cell.column] == 0.0)[0]
    there = terrain.catchment_at(spill)
    expect terrain.catchment_at(point).pit
      == Pit { depth, spill, area: there.area, coverage: there.coverage }
    expect cells.all(cell => catchments[spill].has(cell))
  }
}

// The creek is in column 1, and the river in column 5.
const creek_and_river = """
  nmnmlklmnopq
  mlmlkjklmnop
  lklkjijklmno
  kjkjihijklmn
  jijihghijklm
  """

test "a point beside a creek snaps to it, and not to the river" {
  terrain = drawn(creek_and_river)
  expect terrain.catchment_at(at(5, 3)).area == 1600.0
  expect terrain.catchment_at(at(1, 3)).area == 700.0

  (moved, catchment) = terrain.catchment_near(at(2, 3), 400.0, each(10.0, 50.0, F64.infinity()))
  expect moved == Snap { from: at(2, 3), to: at(1, 3), distance: 10.0 }
  expect catchment == terrain.catchment_at(at(1, 3))
}

test "a point halfway between a river and a creek snaps to the creek" {
  terrain = drawn("""
    987z3
    876z2
    765z1
    """)
  expect terrain.catchment_at(at(2, 2)).area > terrain.catchment_at(at(4, 2)).area
  expect terrain.catchment_near(at(3, 2), 300.0, 10.0).0.to == at(4, 2)
}

test "a point on a stream stays where it is" {
  (moved, _) = drawn(creek_and_river).catchment_near(at(5, 3), 400.0, each(0.0, 100.0))
  expect moved == Snap { from: at(5, 3), to: at(5, 3), distance: 0.0 }
}

test "a point that can't be snapped is refused" {
  terrain = drawn(creek_and_river)
  expect terrain.catchment_near(at(2, 3), 400.0, 9.9) fails :no_stream_nearby
  expect terrain.catchment_near(at(2, 3), 400.0, each(-1.0, F64.nan())) fails :bad_radius
  expect terrain.catchment_near(at(2, 3), each(-1.0, F64.nan()), 10.0) fails :bad_min_area
  expect terrain.catchment_near(at(Int.min_value(), 3), 400.0, 10.0) fails :outside_grid(_)
}

test "a snap is refused for its point before its area, and for that before its radius" {
  expect drawn("21").catchment_near(at(5, 0), -1.0, -1.0) fails :outside_grid(Cell {
    column: 5,
    row: 0,
  })

  expect drawn("21").catchment_near(at(0, 0), -1.0, -1.0) fails :bad_min_area
}

test "a river with no data along its bed isn't a stream, if that reaches the edge" {
  surveyed = drawn("99799/99699/99599/99499")
  [river] = surveyed.streams(500.0) else panic("there should be one stream")
  expect river.cells.has(at(2, 2)) and surveyed.catchment_at(at(2, 2)).area == 900.0

  terrain = drawn("99.99/99.99/99.99/99.99")
  expect terrain.streams(500.0).is_empty()
  expect terrain.catchment_near(at(2, 2), 500.0, 100.0) fails :no_stream_nearby
  expect terrain.catchment_at(at(2, 2)) fails :off_map(_)
}

// The square of the distance from a point to the line between two cells, by trying each step along
// it. With as many steps as its length squared, one of them is the very nearest.
fn plain_line_distance(point: Cell, a: Cell, b: Cell) -> F64 {
  (across, down) = (b.column - a.column, b.row - a.row)
  steps = across * across + down * down
  squares = List.filled_by(steps + 1, k => {
    ((a.column - point.column) * steps + k * across).pow(2)
      + ((a.row - point.row) * steps + k * down).pow(2)
  })

  F64(squares.min() else panic("a line has ends")) / F64(steps * steps)
}

// Lists each stream cell within the radius, and then each line of a culvert whose inlet is one.
fn plain_snap(terrain: Terrain, point: Cell, min_area: F64, radius: F64) -> Snap? {
  var choices = List<(F64, Bool, Snap)>()
  for to in Set.of(terrain.streams(min_area).flat_map(stream => stream.cells)) {
    square = F64((to.column - point.column).pow(2) + (to.row - point.row).pow(2))
    move = Snap { from: point, to, distance: 10.0 * square.sqrt() }
    if move.distance > radius { continue }

    choices.push((square, false, move))
    for report in terrain.culverts().filter(each => each.intake?.inlet == to) {
      choices.push((plain_line_distance(point, report.ends.a.to, report.ends.b.to), true, move))
    }
  }

  best = try choices.min_by(((square, is_line, move)) => {
    (square, is_line, terrain.catchment_at(move.to).area, move.to.row, move.to.column)
  })

  best.2
}

test "a point snaps to the nearest of the listed streams and culverts" (
  landscape: Landscape,
  seed: Int,
) {
  survey = surveys.generated(landscape, seed, 14).bare_and_piped(seed)
  terrain = terrain_of(survey)
  for _ in 0..5 {
    point = at(Sim.below(survey.columns), Sim.below(survey.rows))
    (min_area, radius) = (100.0 * F64(Sim.below(20)), F64(Sim.below(120)))
    if plain_snap(terrain, point, min_area, radius) is some(move) {
      expect terrain.catchment_near(point, min_area, radius)
        == (move, terrain.catchment_at(move.to))
    } else {
      expect terrain.catchment_near(point, min_area, radius) fails :no_stream_nearby
    }
  }
}

// This is the harm alone: the map draws a stream through the point, and the snap goes elsewhere.
test "a point that a stream is drawn through snaps to such a stream" (
  landscape: Landscape,
  seed: Int,
) {
  survey = surveys.generated(landscape, seed, 14).piped(seed)
  terrain = terrain_of(survey)
  min_area = 100.0 * F64(Sim.below(8))

  // For each cell that a step of a stream passes right through, the cells where such steps begin.
  var crossings = Map<Cell, List<Cell>>()
  for stream in terrain.streams(min_area) {
    for k, from in stream.cells {
      crossings.get_or_insert(from, []).push(from)
      to = stream.cells.get(k + 1) else continue
      (across, down) = (to.column - from.column, to.row - from.row)
      parts = across.gcd(down)
      for part in 1..parts {
        point = at(from.column + across / parts * part, from.row + down / parts * part)
        crossings.get_or_insert(point, []).push(from)
      }
    }
  }

  for point, starts in crossings {
    expect starts.has(terrain.catchment_near(point, min_area, F64.infinity()).0.to)
  }
}

test "a stream that's exactly the radius away is found, though 3 * 0.1 rounds up" {
  terrain = Terrain.new(4, 1, 0.1, [4.0, 3.0, 2.0, 1.0], none)
  (moved, _) = terrain.catchment_near(at(0, 0), 0.035, 0.3)
  expect moved == Snap { from: at(0, 0), to: at(3, 0), distance: 0.3 }
  expect terrain.catchment_near(at(0, 0), 0.035, 0.299_999_999) fails :no_stream_nearby
}

test "a cell that drains exactly the least area is a stream, though 0.7 * 0.7 rounds down" {
  terrain = Terrain.new(2, 1, 0.7, [2.0, 1.0], none)
  expect terrain.streams(0.49).map(stream => stream.cells) == [[at(0, 0), at(1, 0)]]
  expect terrain.streams(0.490_000_001).map(stream => stream.cells) == [[at(1, 0)]]
}

test "the unit of length changes no stream and no snap" (landscape: Landscape, seed: Int) {
  survey = surveys.generated(landscape, seed, 14)
  in_cells = terrain_of(survey, cell_size: 1.0)
  (min_cells, reach) = (Sim.below(12), Sim.below(7))

  // Each number is the nearest float to a decimal, as it would be if someone had typed it.
  (digits, scale) = (1 + Sim.below(999), F64(10.pow(Sim.below(7))))
  cell_size = F64(digits) / scale
  min_area = F64(min_cells * digits * digits) / (scale * scale)
  radius = F64(reach * digits) / scale

  terrain = terrain_of(survey, cell_size: cell_size)
  expect terrain.streams(min_area).map(stream => stream.cells)
    == in_cells.streams(F64(min_cells)).map(stream => stream.cells)

  row = Sim.below(survey.rows)
  for column in 0..survey.columns {
    point = at(column, row)
    (expected, same) = in_cells.catchment_near(point, F64(min_cells), F64(reach)) catch _ {
      expect terrain.catchment_near(point, min_area, radius) fails :no_stream_nearby
      continue
    }

    (moved, catchment) = terrain.catchment_near(point, min_area, radius)
    expect moved.to == expected.to and moved.distance <= radius
    expect (moved.distance / cell_size - expected.distance).abs() < 1e-12
    expect (catchment.area / cell_size / cell_size - same.area).abs() < 1e-12
  }
}

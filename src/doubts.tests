import random
import ./grid { Cell }
import ./surveys { Landscape, Survey }

fn doubts_at(picture: Str, column: Int, row: Int) -> Doubts {
  grid = surveys.drawn(picture).grid()
  find(grid, Flow.new(grid))[grid.index_of(Cell { column, row })]
}

test "a valley that's ringed by lower land is complete" {
  picture = """
    0000000
    0999990
    0976790
    0975790
    0993990
    0000000
    """
  expect doubts_at(picture, 3, 3).coverage() == :complete
  expect doubts_at(picture, 3, 5).reaches_edge
}

test "a gap puts the land below it in doubt, but not the land above" {
  picture = """
    0000000
    0999990
    0988890
    0977790
    096.690
    0955590
    0993990
    0000000
    """
  expect doubts_at(picture, 3, 2).coverage() == :complete
  expect doubts_at(picture, 3, 6).reaches_gap and not doubts_at(picture, 3, 6).reaches_edge
}

test "a hollow that's cut by the edge may spill over its lowest pass" {
  picture = """
    cc111cc
    cz222zc
    czz5zzc
    0zz4zz0
    0zz3zz0
    0zz2zz0
    0000000
    """
  expect doubts_at(picture, 3, 4) == Doubts { may_take_overflow: true }

  // Here the water would escape along the edge first.
  expect doubts_at(picture.replace("c", "1"), 3, 4).coverage() == :complete
}

test "each outlet of a flat that reaches the edge is in doubt" {
  picture = """
    0055500
    0z555z0
    0z555z0
    0z555z0
    0zz4zz0
    0zz3zz0
    0000000
    """
  expect doubts_at(picture, 3, 4) == Doubts { may_take_overflow: true }
}

test "so is a far outlet of that flat, which only drains cells near to it" {
  picture = """
    0055500000000
    0z555zzzzzzz0
    0z555555555z0
    0z555555555z0
    0zz4zzzzzz4z0
    0zz3zzzzzz3z0
    0000000000000
    """
  expect doubts_at(picture, 10, 4) == Doubts { may_take_overflow: true }
}

// Two surveyed neighbors whose water first meets missing data at different cells, their `exits`.
data Pass { sides: [Int; 2], exits: [Int; 2], level: F32 }

fn plain_passes(grid: Grid, flow: Flow) -> List<Pass> {
  exits = List.filled_by(grid.size(), start => {
    var index = start
    while grid.kinds[index] == :surveyed and grid.kinds[flow.receiver(grid, index)] == :surveyed {
      index = flow.receiver(grid, index)
    }

    index
  })

  var passes = List<Pass>()
  for a in 0..grid.size() {
    for b in Direction.all.map(way => grid.neighbor(a, way)) {
      if grid.kinds[a] == :surveyed and grid.kinds[b] == :surveyed and exits[a] != exits[b] {
        level = max(flow.levels[a], flow.levels[b])
        passes.push(Pass { sides: [a, b], exits: [exits[a], exits[b]], level })
      }
    }
  }

  passes
}

// Whether water could get from one side of a pass to the other by lower passes alone.
fn has_lower_way(passes: [Pass], pass: Pass) -> Bool {
  var flooded = Set.of([pass.exits[0]])
  loop {
    before = flooded.size
    for other in passes {
      if other.level < pass.level and flooded.has(other.exits[0]) { flooded.add(other.exits[1]) }
    }

    if flooded.size == before { return flooded.has(pass.exits[1]) }
  }
}

// Marks the lowest passes, then each flat that's in doubt, and then all that lies downstream.
fn plain_overflows(grid: Grid, flow: Flow) -> List<Bool> {
  var marks = List.filled(grid.size(), false)
  passes = plain_passes(grid, flow)
  for pass in passes {
    if not has_lower_way(passes, pass) { marks[pass.sides[0]] = true }
  }

  loop {
    before = copy marks
    for index in flow.order {
      around = Direction.all.map(way => grid.neighbor(index, way))
      land = around.filter(other => grid.is_on_map(other))
      is_exposed = (around + [Int(index)]).any(other => grid.kinds[other] != :surveyed)
      if (marks[index] or is_exposed)
          and land.all(other => flow.levels[other] >= flow.levels[index]) {
        for other in land {
          if flow.levels[other] == flow.levels[index] { marks[other] = true }
        }
      }
    }

    if marks == before { break }
  }

  for start in flow.order {
    var index = Int(start)
    while marks[start] and grid.is_on_map(index) {
      marks[index] = true
      index = flow.receiver(grid, index)
    }
  }

  marks
}

// The test that extends the survey seldom sees a mark that's missing, and never one too many.
test "the overflow mark is just where a plain search puts it" (landscape: Landscape, seed: Int) {
  grid = surveys.generated(landscape, seed, 12).grid()
  flow = Flow.new(grid)
  expect find(grid, flow).map(doubts => doubts.may_take_overflow) == plain_overflows(grid, flow)
}

// Adds `margin` cells of land all round, and surveys the gaps. The new elevations are drawn from
// the old ones, and some are walls and chasms.
fn extended(survey: Survey, margin: Int, seed: Int) -> Survey {
  var rng = random.new(seed), elevations = List<F32>()
  known = survey.elevations.filter(elevation => not elevation.is_nan())
  wall_share = rng.float().sqrt()
  for row in -margin..survey.rows + margin {
    for column in -margin..survey.columns + margin {
      is_inside = 0 <= row < survey.rows and 0 <= column < survey.columns
      given = if is_inside { survey.elevations[row * survey.columns + column] } else { F32.nan() }
      if not given.is_nan() {
        elevations.push(given)
      } else if rng.chance(wall_share) {
        elevations.push(1000.0)
      } else {
        elevations.push(if rng.chance(0.5) { -1000.0 } else { rng.choice(known) else 0.0 })
      }
    }
  }

  Survey { columns: survey.columns + 2 * margin, rows: survey.rows + 2 * margin, elevations }
}

// For each index, the cells whose water passes through it. They're counted from `margin` cells in,
// so that the same land has the same names in a wider survey.
fn plain_catchments(grid: Grid, flow: Flow, margin: Int) -> List<List<Cell>> {
  var catchments = List.filled(grid.size(), List<Cell>())
  for start in 0..grid.size() {
    cell = grid.cell_at(start)
    var index = start
    while grid.is_on_map(index) {
      catchments[index].push(Cell { column: cell.column - margin, row: cell.row - margin })
      index = flow.receiver(grid, index)
    }
  }

  catchments
}

// This knows nothing of how the doubts are found. Only where some heights are equal does it leave
// out a point that a lake in the larger survey rises to, since a tie can shift the lake's way out.
fn expect_complete_catchments_hold(landscape: Landscape, seed: Int) {
  survey = surveys.generated(landscape, seed, 20)
  grid = survey.grid()
  flow = Flow.new(grid)
  (catchments, doubts) = (plain_catchments(grid, flow, 0), find(grid, flow))
  known = survey.elevations.filter(elevation => not elevation.is_nan())
  has_equal_heights = Set.of(known.map(elevation => elevation.bits())).size < known.size

  for attempt in 0..4 {
    wider = extended(survey, 2, seed +% attempt).grid()
    wider_flow = Flow.new(wider)
    wider_catchments = plain_catchments(wider, wider_flow, 2)
    for index in flow.order {
      if doubts[index].coverage() != :complete { continue }

      var below = Int(index)
      while flow.levels[below] == flow.levels[index] { below = flow.receiver(grid, below) }
      is_awash = wider_flow.levels[same_place(grid, wider, below)] >= flow.levels[index]
      if is_awash and has_equal_heights { continue }
      expect wider_catchments[same_place(grid, wider, index)] == catchments[index]
    }
  }
}

fn same_place(grid: Grid, wider: Grid, index: Int) -> Int {
  cell = grid.cell_at(index)
  margin = (wider.columns - grid.columns) / 2
  wider.index_of(Cell { column: cell.column + margin, row: cell.row + margin })
}

test "more survey leaves a complete catchment with the same cells" (
  landscape: Landscape,
  seed: Int,
) {
  expect_complete_catchments_hold(landscape, seed)
}

test "a lake that rises exactly to a terrace leaves the catchments above it alone" {
  expect_complete_catchments_hold(:terraces, 17179869183)
}

// Adds a wall all round, and fills the missing data up to it. The whole survey is then one lake,
// whose only way out is the cell at `notch`.
fn dammed(survey: Survey, notch: Cell) -> Survey {
  var elevations = List<F32>()
  for row in -1..=survey.rows {
    for column in -1..=survey.columns {
      is_inside = 0 <= row < survey.rows and 0 <= column < survey.columns
      given = if is_inside { survey.elevations[row * survey.columns + column] } else { F32.nan() }
      added: F32 = if notch == Cell { column, row } { -1000.0 } else { 1000.0 }
      elevations.push(if given.is_nan() { added } else { given })
    }
  }

  Survey { columns: survey.columns + 2, rows: survey.rows + 2, elevations }
}

// For each index of `wider`, whether water comes to it from land that `grid` has no elevation for.
fn fed_from_beyond(grid: Grid, wider: Grid) -> List<Bool> {
  var is_fed = List.filled(wider.size(), true)
  for index, kind in grid.kinds {
    if kind == :surveyed { is_fed[same_place(grid, wider, index)] = false }
  }

  flow = Flow.new(wider)
  for index in reverse flow.order {
    if is_fed[index] { is_fed[flow.receiver(wider, index)] = true }
  }

  is_fed
}

// This knows nothing of how the doubts are found, and excuses no point. A notch is beside three
// cells, so each cell on the edge gets a turn as the lake's way out.
fn expect_no_land_from_beyond(survey: Survey, seed: Int) {
  var wider_surveys = List.filled_by(4, attempt => extended(survey, 2, seed +% attempt))
  for column in 0..=survey.columns by 3 {
    for row in [-1, Int(survey.rows)] { wider_surveys.push(dammed(survey, Cell { column, row })) }
  }

  for row in 0..=survey.rows by 3 {
    for column in [-1, Int(survey.columns)] {
      wider_surveys.push(dammed(survey, Cell { column, row }))
    }
  }

  grid = survey.grid()
  flow = Flow.new(grid)
  doubts = find(grid, flow)
  complete = flow.order.filter(index => doubts[index].coverage() == :complete)
  for wider in wider_surveys.map(each => each.grid()) {
    is_fed = fed_from_beyond(grid, wider)
    missed = complete.filter(index => is_fed[same_place(grid, wider, index)])
    expect missed.map(index => grid.cell_at(index)) == []
  }
}

test "a complete catchment takes in no land from beyond the data" (
  landscape: Landscape,
  seed: Int,
) {
  expect_no_land_from_beyond(surveys.generated(landscape, seed, 16), seed)
}

test "nor does one among walls, in whole meters" (seed: Int) {
  var rng = random.new(seed)
  for _ in 0..10 {
    expect_no_land_from_beyond(surveys.walled(rng.below(1 << 40)), seed)
  }
}

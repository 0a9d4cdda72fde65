import random
import ./grid { Cell }
import ./surveys { Landscape, Survey, pipe, shifted }

// No pipe can move here. tests/marks.tests has those that can.
fn doubts_of(grid: Grid, flow: Flow) -> List<Doubts> { find(grid, flow, Leeway {}) }

fn doubts_at(picture: Str, column: Int, row: Int) -> Doubts {
  grid = surveys.drawn(picture).grid()
  doubts_of(grid, Flow.new(grid))[grid.index_of(Cell { column, row })]
}

test "a valley that's ringed by lower land is complete" {
  picture = """
    0000000
    0999990
    0976790
    0975790
    0993990
    0000000
    """
  expect doubts_at(picture, 3, 3).coverage() == :complete
  expect doubts_at(picture, 3, 5).reaches_edge
}

test "a gap puts the land below it in doubt, but not the land above" {
  picture = """
    0000000
    0999990
    0988890
    0977790
    096.690
    0955590
    0993990
    0000000
    """
  expect doubts_at(picture, 3, 2).coverage() == :complete
  expect doubts_at(picture, 3, 6).reaches_gap and not doubts_at(picture, 3, 6).reaches_edge
}

test "a hollow that's cut by the edge may spill over its lowest pass" {
  picture = """
    cc111cc
    cz222zc
    czz5zzc
    0zz4zz0
    0zz3zz0
    0zz2zz0
    0000000
    """
  expect doubts_at(picture, 3, 4) == Doubts { may_take_overflow: true }

  // Here the water would escape along the edge first.
  expect doubts_at(picture.replace("c", "1"), 3, 4).coverage() == :complete
}

test "each outlet of a flat that reaches the edge is in doubt" {
  picture = """
    0055500
    0z555z0
    0z555z0
    0z555z0
    0zz4zz0
    0zz3zz0
    0000000
    """
  expect doubts_at(picture, 3, 4) == Doubts { may_take_overflow: true }
}

test "a far outlet of a flat that reaches the edge is in doubt, though it only drains cells near it" {
  picture = """
    0055500000000
    0z555zzzzzzz0
    0z555555555z0
    0z555555555z0
    0zz4zzzzzz4z0
    0zz3zzzzzz3z0
    0000000000000
    """
  expect doubts_at(picture, 10, 4) == Doubts { may_take_overflow: true }
}

test "a lake could drown a pipe, and send water by a steeper way" {
  // Water from the west edge drops from the 7 through the pipe, and passes the valley below it by.
  survey = surveys.drawn("0000000/zzzzzz0/9874210/zzzzzz0/0000000", [pipe((2, 2), (5, 2))])
  grid = survey.grid()
  valley = grid.index_of(Cell { column: 3, row: 2 })
  expect doubts_of(grid, Flow.new(grid))[valley] == Doubts { may_take_overflow: true }

  // Here a lake's only way out is in the west, and its water climbs to the 7 by that valley.
  wider = surveys.dammed(survey, Cell { column: -1, row: 2 }).grid()
  expect fed_from_beyond(grid, wider)[wider_index(grid, wider, valley)]
}

test "a pipe between cells that are side by side keeps their place among equal ways down" {
  // From the 9 on the south edge, north-west comes before north-east, with the pipe or without it.
  survey = surveys.drawn("0000000/0zz1zz0/0z2z2z0/0z3z3z0/0zz9zz0", [pipe((3, 4), (2, 3))])
  grid = survey.grid()
  expect not doubts_of(grid, Flow.new(grid))[
    grid.index_of(Cell { column: 4, row: 3 })
  ].may_take_overflow
}

// Two surveyed neighbors whose water first meets missing data at different cells, their `exits`.
data Pass { sides: [Int; 2], exits: [Int; 2], level: F32 }

fn plain_passes(grid: Grid, flow: Flow) -> List<Pass> {
  exits = List.filled_by(grid.size(), start => {
    var index = start
    while grid.kinds[index] == :surveyed and grid.kinds[flow.receiver(grid, index)] == :surveyed {
      index = flow.receiver(grid, index)
    }

    index
  })

  var passes = List<Pass>()
  for a in 0..grid.size() {
    for b in Direction.all.map(way => grid.neighbor(a, way)) {
      if grid.kinds[a] == :surveyed and grid.kinds[b] == :surveyed and exits[a] != exits[b] {
        level = max(flow.levels[a], flow.levels[b])
        passes.push(Pass { sides: [a, b], exits: [exits[a], exits[b]], level })
      }
    }
  }

  passes
}

// Whether water could get from one side of a pass to the other by lower passes alone.
fn has_lower_way(passes: [Pass], pass: Pass) -> Bool {
  var flooded = Set.of([pass.exits[0]])
  loop {
    before = flooded.size
    for other in passes {
      if other.level < pass.level and flooded.has(other.exits[0]) { flooded.add(other.exits[1]) }
    }

    if flooded.size == before { return flooded.has(pass.exits[1]) }
  }
}

fn neighbors(grid: Grid, index: Int) -> List<Int> {
  Direction.all.map(way => grid.neighbor(index, way)).filter(other => other != index)
}

// Marks the lowest passes, then each flat that's in doubt, and then all that lies downstream.
fn plain_overflows(grid: Grid, flow: Flow) -> List<Bool> {
  var marks = List.filled(grid.size(), false)
  passes = plain_passes(grid, flow)
  for pass in passes {
    if not has_lower_way(passes, pass) { marks[pass.sides[0]] = true }
  }

  loop {
    before = copy marks
    for index in flow.order {
      around = neighbors(grid, index)
      land = around.filter(other => grid.is_on_map(other))
      is_exposed = (around + [Int(index)]).any(other => grid.kinds[other] != :surveyed)
      if (marks[index] or is_exposed)
          and land.all(other => flow.levels[other] >= flow.levels[index]) {
        for other in land {
          if flow.levels[other] == flow.levels[index] { marks[other] = true }
        }
      }
    }

    if marks == before { break }
  }

  for start in flow.order {
    var index = Int(start)
    while marks[start] and grid.is_on_map(index) {
      marks[index] = true
      index = flow.receiver(grid, index)
    }
  }

  marks
}

// Whether another cell of the same height can be reached from this one over drowned ground that's
// no higher. Every step has to begin or end under water.
fn has_twin(grid: Grid, flow: Flow, start: Int) -> Bool {
  var seen = Set.of([start]), pending: List<Int> = [start]
  while pending.pop() is some(index) {
    for other in Direction.all.map(way => grid.neighbor(index, way)) {
      is_wet = flow.levels[other] == flow.levels[start]
        and min(grid.ground[index], grid.ground[other]) < flow.levels[start]
      if is_wet and grid.ground[other] <= grid.ground[start] and seen.add(other) {
        if grid.ground[other] == grid.ground[start] { return true }
        pending.push(other)
      }
    }
  }

  false
}

// The cells below `top` that come before `foot` for falling water and after it for the flood, or
// the other way round. Water settles a tie by direction, and the flood row by row. If it `drops`
// to `foot` by a pipe, so do all that are steeper.
fn plain_rivals(grid: Grid, top: Int, foot: Int, drops: Bool = false) -> List<Int> {
  lower = Direction.all
    .map(way => (grid.neighbor(top, way), grid.step_length(top, way)))
    .filter(((cell, _)) => grid.ground[cell] < grid.ground[top])
  falls = lower
    .sorted_by(((cell, length)) => (F64(grid.ground[cell]) - F64(grid.ground[top])) / F64(length))
    .map(((cell, _)) => cell)
  climbs = lower
    .sorted_by(((cell, length)) => ((grid.ground[cell] - grid.ground[top]) / length, cell))
    .map(((cell, _)) => cell)
  falls.filter(cell => {
    grid.kinds[cell] == :surveyed
      and (precedes(falls, cell, foot) != precedes(climbs, cell, foot)
        or drops and precedes(falls, cell, foot))
  })
}

fn precedes(cells: [Int], a: Int, b: Int) -> Bool {
  cells.find(b) is some(at) and cells[..at].has(a)
}

// Adds to those marks wherever doubtful water meets a tie, until nothing changes.
fn plain_overflows_with_ties(grid: Grid, flow: Flow) -> List<Bool> {
  var marks = plain_overflows(grid, flow)
  var in_doubt = Set<Int>(), awash = Set<Int>()
  loop {
    before = (copy marks, in_doubt.size, awash.size)
    for index in flow.order.reversed().map(each => Int(each)) {
      around = neighbors(grid, index)
      is_exposed = (around + [index]).any(other => grid.kinds[other] != :surveyed)
      if not (is_exposed or marks[index] or in_doubt.has(index)) { continue }

      land = around.filter(other => grid.is_on_map(other))
      is_flat = land.all(other => flow.levels[other] >= flow.levels[index])
      is_dry = flow.levels[index] == grid.ground[index]
      if is_flat and (is_dry or awash.has(index)) or has_twin(grid, flow, index) {
        for other in land.filter(each => flow.levels[each] == flow.levels[index]) {
          if is_flat or grid.ground[other] < grid.ground[index] {
            marks[other] = true
            awash.add(other)
          }
        }
      }

      next = flow.receiver(grid, index)
      if not grid.is_on_map(next) { continue }
      in_doubt.add(next)
      if marks[index] { marks[next] = true }
      drops = next == grid.neighbor(index, :pipe) and flow.levels[next] < flow.levels[index]
      for rival in plain_rivals(grid, index, next, drops) + plain_rivals(grid, next, index) {
        marks[rival] = true
      }
    }

    if (marks, in_doubt.size, awash.size) == before { return marks }
  }
}

// The test that extends the survey seldom sees a mark that's missing, and never one too many.
fn expect_plain_overflows(landscape: Landscape, seed: Int) {
  for survey in [surveys.generated(landscape, seed, 12), surveys.walled(seed)] {
    grid = survey.bare_and_piped(seed).grid()
    flow = Flow.new(grid)
    expect doubts_of(grid, flow).map(doubts => doubts.may_take_overflow)
      == plain_overflows_with_ties(grid, flow)
  }
}

test "the overflow mark is just where a plain search puts it" (landscape: Landscape, seed: Int) {
  expect_plain_overflows(landscape, seed)
}

test "the overflow mark agrees with a plain search where a short pipe ties with another way down" {
  expect_plain_overflows(:hills, -11)
}

test "nothing is marked for a tie where no two heights are equal" (
  landscape: Landscape,
  seed: Int,
) {
  survey = surveys.generated(landscape, seed, 12)
  heights = survey.elevations.map(height => if height.is_nan() { F32(0.0) } else { height })
  var ranks = copy heights
  for rank, at in List.filled_by(heights.size, i => i).sorted_by(i => heights[i]) {
    ranks[at] = F32(rank)
  }

  grid = Survey { ..survey, elevations: ranks }.grid()
  flow = Flow.new(grid)
  expect doubts_of(grid, flow).map(doubts => doubts.may_take_overflow)
    == plain_overflows(grid, flow)
}

test "on hills in whole meters, ties mark at most half of what would be complete" {
  var without_ties = 0, with_ties = 0
  for seed in 0..30 {
    survey = surveys.generated(:hills, seed, 20)
    grid = Survey {
      ..survey,
      elevations: survey.elevations.map(height => (4.0 * height).round()),
    }.grid()

    flow = Flow.new(grid)
    (doubts, overflows) = (doubts_of(grid, flow), plain_overflows(grid, flow))
    with_ties += flow.order.count(index => doubts[index] == Doubts {})
    without_ties += flow.order.count(
      index => Doubts { ..doubts[index], may_take_overflow: overflows[index] } == Doubts {}
    )
  }

  expect without_ties > 500 and 2 * with_ties >= without_ties
}

// For each index, the cells whose water passes through it. They're counted from `margin` cells in,
// so that the same land has the same names in a wider survey.
fn plain_catchments(grid: Grid, flow: Flow, margin: Int) -> List<List<Cell>> {
  var catchments = List.filled(grid.size(), List<Cell>())
  for start in 0..grid.size() {
    var index = start
    while grid.is_on_map(index) {
      catchments[index].push(shifted(grid.cell_at(start), -margin))
      index = flow.receiver(grid, index)
    }
  }

  catchments
}

// This asks for more than the mark promises, which `expect_no_land_from_beyond` tests at every
// point. Under a lake, level ground that was already surveyed can be shared out another way, so
// where some heights are equal, this leaves out a point that a lake in the larger survey rises to.
// So can the water at a pipe's upper end, so it also leaves out a survey that drowns one.
fn expect_complete_catchments_hold(landscape: Landscape, seed: Int) {
  survey = surveys.generated(landscape, seed, 20).bare_and_piped(seed)
  grid = survey.grid()
  flow = Flow.new(grid)
  (catchments, doubts) = (plain_catchments(grid, flow, 0), doubts_of(grid, flow))
  known = survey.elevations.filter(elevation => not elevation.is_nan())
  has_equal_heights = Set.of(known.map(elevation => elevation.bits())).size < known.size

  for attempt in 0..4 {
    wider = surveys.extended(survey, 2, seed +% attempt).grid()
    wider_flow = Flow.new(wider)
    drowns_a_pipe = flow.order.any(index => {
      flow.directions[index] == :pipe
        and not flow.is_flat(grid, index)
        and wider_flow.levels[wider_index(grid, wider, flow.receiver(grid, index))]
          >= flow.levels[index]
    })

    if drowns_a_pipe { continue }

    wider_catchments = plain_catchments(wider, wider_flow, 2)
    for index in flow.order {
      if doubts[index].coverage() != :complete { continue }

      var below = Int(index)
      while flow.levels[below] == flow.levels[index] { below = flow.receiver(grid, below) }
      is_awash = wider_flow.levels[wider_index(grid, wider, below)] >= flow.levels[index]
      if is_awash and has_equal_heights { continue }
      expect wider_catchments[wider_index(grid, wider, index)] == catchments[index]
    }
  }
}

fn wider_index(grid: Grid, wider: Grid, index: Int) -> Int {
  wider.index_of(shifted(grid.cell_at(index), (wider.columns - grid.columns) / 2))
}

test "more survey leaves a complete catchment with the same cells" (
  landscape: Landscape,
  seed: Int,
) {
  expect_complete_catchments_hold(landscape, seed)
}

test "a lake that rises exactly to a terrace leaves the catchments above it alone" {
  expect_complete_catchments_hold(:terraces, 17179869183)
}

// For each index of `wider`, whether water comes to it from land that `grid` has no elevation for.
fn fed_from_beyond(grid: Grid, wider: Grid) -> List<Bool> {
  var is_fed = List.filled(wider.size(), true)
  for index, kind in grid.kinds {
    if kind == :surveyed { is_fed[wider_index(grid, wider, index)] = false }
  }

  flow = Flow.new(wider)
  for index in reverse flow.order {
    if is_fed[index] { is_fed[flow.receiver(wider, index)] = true }
  }

  is_fed
}

// This knows nothing of how the doubts are found, and excuses no point.
fn expect_no_land_from_beyond(survey: Survey, seed: Int) {
  grid = survey.grid()
  flow = Flow.new(grid)
  doubts = doubts_of(grid, flow)
  complete = flow.order.filter(index => doubts[index].coverage() == :complete)
  for wider in surveys.widened(survey, seed).map(each => each.grid()) {
    is_fed = fed_from_beyond(grid, wider)
    missed = complete.filter(index => is_fed[wider_index(grid, wider, index)])
    expect missed.map(index => grid.cell_at(index)) == []
  }
}

test "a complete catchment takes in no land from beyond the data" (
  landscape: Landscape,
  seed: Int,
) {
  expect_no_land_from_beyond(surveys.generated(landscape, seed, 16), seed)
}

test "a complete catchment among walls, in whole meters, takes in no land from beyond the data" (
  seed: Int,
) {
  var rng = random.new(seed)
  for _ in 0..10 {
    expect_no_land_from_beyond(surveys.walled(rng.below(1 << 40)), seed)
  }
}

test "a complete catchment among pipes takes in no land from beyond the data" (
  landscape: Landscape,
  seed: Int,
) {
  var rng = random.new(seed)
  expect_no_land_from_beyond(surveys.generated(landscape, seed, 16).piped(seed), seed)
  for _ in 0..10 {
    expect_no_land_from_beyond(surveys.walled(rng.below(1 << 40)).piped(rng.below(1 << 40)), seed)
  }
}

// Generated land seldom has these.
test "no unsurveyed land gets into a complete catchment by a terrace, or equal passes or outlets" {
  terrace = "99999/15119/91149/01199/90139/99999"
  equal_passes = "9990999/9499309/9906009/9995029/9999999"
  other_outlet_in_doubt = "51371/03353/13064/33764/56245"
  spill_in_doubt = "99999/96259/99449/93180/99999"
  rows = each(terrace, equal_passes, other_outlet_in_doubt, spill_in_doubt)
  expect_no_land_from_beyond(surveys.drawn(rows), 0)
}

test "no unsurveyed land gets into a complete catchment where two slopes round to the same" {
  // All the heights differ. But the flood takes the steps from the 5 to b and to c as equal, while
  // falling water prefers b.
  var survey = surveys.drawn("""
    8880888
    8zz5zz8
    8zczbz8
    8zzazz8
    8zz7zz8
    8881888
    """)
  for i in 0..survey.elevations.size {
    height = survey.elevations[i]
    survey.elevations[i] = if 10.0 <= height <= 12.0 {
      height * 1e-9
    } else {
      height + F32(i) / 100.0
    }
  }

  expect_no_land_from_beyond(survey, 0)
}

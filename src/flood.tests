import random
import ./grid { Cell }
import ./placing { Culvert }
import ./surveys { Landscape, Survey, pipe }

// Draws the way that water leaves each cell, with an o for a pipe.
fn arrows(picture: Str, pipes: [Culvert] = []) -> Text {
  grid = surveys.drawn(picture, pipes).grid()
  flow = Flow.new(grid)
  marks = "→↓←↑↘↙↖↗o".char_list()
  var lines = List<Text>()
  for row in 0..grid.rows {
    lines.push("")
    for column in 0..grid.columns {
      index = grid.index_of(Cell { column, row })
      lines[row].push_char(
        if grid.is_on_map(index) { marks[Int(flow.directions[index])] } else { '.' }
      )
    }
  }

  lines.join("\n")
}

// Puts the whole map under water, and lets it run off until nothing changes.
fn plain_levels(grid: Grid) -> List<F32> {
  var levels =
    grid.kinds.map(kind => if kind == :off_map { -F32.infinity() } else { F32.infinity() })
  loop {
    var has_changed = false
    for index in 0..grid.size() {
      if not grid.is_on_map(index) { continue }
      for way in Direction.all {
        level = max(grid.ground[index], levels[grid.neighbor(index, way)])
        if level < levels[index] { (levels[index], has_changed) = (level, true) }
      }
    }

    if not has_changed { return levels }
  }
}

test "pits are filled to where they spill, and no higher" (landscape: Landscape, seed: Int) {
  grid = surveys.generated(landscape, seed, 14).bare_and_piped(seed).grid()
  expect Flow.new(grid).levels == plain_levels(grid)
}

test "water from every cell leaves the map, and never climbs" (landscape: Landscape, seed: Int) {
  grid = surveys.generated(landscape, seed, 20).bare_and_piped(seed).grid()
  flow = Flow.new(grid)
  var is_drained = grid.kinds.map(kind => kind == :off_map), level = -F32.infinity()
  for index in flow.order {
    receiver = flow.receiver(grid, index)
    expect is_drained[receiver] and not is_drained[index]
    expect flow.levels[receiver] <= flow.levels[index] and level <= flow.levels[index]
    is_drained[index] = true
    level = flow.levels[index]
  }

  expect not is_drained.has(false)
}

test "water takes the steepest way, and a diagonal is longer" {
  expect arrows("999/995/994").lines()[1] == "←→↓"
  expect arrows("999/995/993").lines()[1] == "←↘↓"
}

test "a flat lake bed drains by the shortest way to its outlet" {
  expect arrows("""
    9999999
    9222229
    9222221
    9222229
    9999999
    """)
      .lines()[1..4]
    == ["→→→→→↘↓", "→→→→→→→", "→→→→→↗↑"]
}

// The length of a step, worked out without the table of directions.
fn step_length(grid: Grid, from: Int, to: Int) -> F64 {
  (a, b) = (grid.cell_at(from), grid.cell_at(to))
  F64((a.column - b.column).pow(2) + (a.row - b.row).pow(2)).sqrt()
}

// How far each cell is, over level ground, from one that has a lower neighbor or is on the border.
fn plain_distances(grid: Grid, levels: [F32]) -> List<F64> {
  var distances = List.filled(grid.size(), F64.infinity())
  loop {
    var has_changed = false
    for index in 0..grid.size() {
      if not grid.is_on_map(index) { continue }
      for way in Direction.all {
        neighbor = grid.neighbor(index, way)
        if levels[neighbor] > levels[index] { continue }

        is_lower = levels[neighbor] < levels[index]
        distance = if is_lower {
          0.0
        } else {
          distances[neighbor] + step_length(grid, index, neighbor)
        }

        if distance < distances[index] { (distances[index], has_changed) = (distance, true) }
      }
    }

    if not has_changed { return distances }
  }
}

test "water crosses each dead flat by a shortest way" (landscape: Landscape, seed: Int) {
  // Filling the pits first turns each of them into a dead flat, with a ragged shore and islands.
  survey = surveys.generated(landscape, seed, 24).bare_and_piped(seed)
  unfilled = survey.grid()
  levels = plain_levels(unfilled)
  elevations = survey.cells().map(cell => {
    level = levels[unfilled.index_of(cell)]
    if level.is_finite() { level } else { F32.nan() }
  })

  grid = Survey { ..survey, elevations }.grid()
  flow = Flow.new(grid)
  shortest = plain_distances(grid, levels)
  for start in flow.order {
    var index = Int(start), length = 0.0
    while levels[flow.receiver(grid, index)] == levels[index] {
      length += step_length(grid, index, flow.receiver(grid, index))
      index = flow.receiver(grid, index)
    }

    // Ways of different lengths on a map this small differ by far more than this.
    expect (length - shortest[start]).abs() < 1e-9
  }
}

// The order that settles a tie between slopes.
const ways: List<Direction> = [
  :east,
  :south,
  :west,
  :north,
  :south_east,
  :south_west,
  :north_west,
  :north_east,
  :pipe,
]

test "water on a slope takes the first of the steepest ways" (landscape: Landscape, seed: Int) {
  grid = surveys.generated(landscape, seed, 14).bare_and_piped(seed).grid()
  flow = Flow.new(grid)
  levels = plain_levels(grid)
  for index in flow.order {
    lower = ways
      .map(way => grid.neighbor(index, way))
      .filter(neighbor => grid.is_on_map(neighbor) and levels[neighbor] < levels[index])
    steepest = lower.min_by(neighbor => {
      height = if grid.kinds[neighbor] == :gap { levels[neighbor] } else { grid.ground[neighbor] }
      (F64(height) - F64(levels[index])) / F64(F32(step_length(grid, index, neighbor)))
    })

    other_end = grid.neighbor(index, :pipe)
    if levels[other_end] < levels[index] {
      expect flow.receiver(grid, index) == other_end
    } else if steepest is some(neighbor) {
      expect flow.receiver(grid, index) == neighbor
    } else if grid.way_off(index) is not none {
      expect not grid.is_on_map(flow.receiver(grid, index))
    }
  }
}

test "a pit with two equal outlets spills at the first, row by row" {
  expect arrows("""
    99999
    52225
    99999
    """)
      .lines()[1]
    == "←←←←→"
}

test "a pit in a flat doesn't draw water away from a nearer outlet" {
  expect arrows("""
    999999999999
    555525555555
    999999999999
    """)
      .lines()[1]
    == "←←←←←←←→→→→→"
}

test "in a pit behind a road, water follows the drowned creek bed" {
  rows = arrows("""
    9999999
    9522259
    9255526
    9255559
    9999999
    """)
    .lines()
    .map(line => line.char_list())
  bed = [rows[3][1], rows[2][1], rows[1][2], rows[1][3], rows[1][4], rows[2][5]]
  expect bed == ['↑', '↗', '→', '→', '↘', '→']
}

test "in a pit, water runs down the real ground, except on its way out" (
  landscape: Landscape,
  seed: Int,
) {
  grid = surveys.generated(landscape, seed, 20).bare_and_piped(seed).grid()
  flow = Flow.new(grid)
  levels = plain_levels(grid)
  for index in flow.order {
    around = ways.map(way => grid.neighbor(index, way))
    if around.any(neighbor => levels[neighbor] < levels[index]) { continue }

    // A cell is on a way out if water climbs to it.
    lower = around.filter(neighbor => grid.ground[neighbor] < grid.ground[index])
    if lower.any(neighbor => flow.receiver(grid, neighbor) == index) { continue }

    steepest = lower.filter(neighbor => grid.kinds[neighbor] == :surveyed).min_by(neighbor => {
      (F64(grid.ground[neighbor]) - F64(grid.ground[index]))
        / F64(F32(step_length(grid, index, neighbor)))
    })

    if steepest is some(neighbor) { expect flow.receiver(grid, index) == neighbor }
  }
}

// The heights are rounded to `unit`, as a survey's often are, which cuts the valley into terraces.
test "a road across a valley changes no flow further up it" (seed: Int) {
  (side, road_row) = (44, 42)
  var rng = random.new(seed)
  unit = if rng.chance(0.5) { 0.001 } else { 1.0 }
  (creek, sag) = (rng.below(side), rng.below(side))
  (bank, fall) = (0.2 + 0.4 * rng.float(), 0.2 + 0.4 * rng.float())

  // The road is lower than the head of the valley, or the pool would spill out over that.
  crest = 32.0 * fall * rng.float()
  camber = if rng.chance(0.5) { 0.0 } else { 0.1 * fall * rng.float() }

  rounded = List.filled_by(side * side, i => {
    height = bank * F64((i % side - creek).abs()) + fall * F64(road_row - i / side)
    F32((height / unit).floor() * unit)
  })

  var dammed = copy rounded
  for column in 0..side {
    road = F32(((crest + camber * F64((column - sag).abs())) / unit).floor() * unit)
    dammed[road_row * side + column] = max(road, rounded[road_row * side + column])
  }

  grid = Grid.new(side, side, 1.0, rounded, none)
  (before, after) = (Flow.new(grid), Flow.new(Grid.new(side, side, 1.0, dammed, none)))

  // The way out runs along the foot of the road, and can take in the terraces that it crosses.
  for row in 0..road_row - 15 {
    for column in 0..side {
      index = grid.index_of(Cell { column, row })
      expect after.directions[index] == before.directions[index]
    }
  }
}

test "a river crosses an enclosed gap, and ends at one that reaches the edge" {
  expect arrows("""
    99999999
    876..32.
    99999999
    """)
      .lines()[1]
    == "→→→→→→→."
}

test "the extremes of a float don't upset the slopes" {
  (low, high) = (F32.min_value(), F32.max_value())
  grid = Grid.new(3, 1, 1.0, [low / 2.0, high, low], none)
  expect Flow.new(grid).directions[grid.index_of(Cell { column: 1, row: 0 })] == :east
}

test "each cell counts the drops that pass through it" (landscape: Landscape, seed: Int) {
  grid = surveys.generated(landscape, seed, 14).bare_and_piped(seed).grid()
  flow = Flow.new(grid)
  var drops = List.filled(grid.size(), u32(0))
  for start in 0..grid.size() {
    var index = start
    while grid.is_on_map(index) {
      drops[index] += 1
      index = flow.receiver(grid, index)
    }
  }

  expect flow.accumulate(grid) == drops
}

test "the higher end drains through its pipe, however steep another way is" {
  expect arrows("99999/08997/99999", [pipe((1, 1), (4, 1))]).lines()[1] == "←o←→→"
}

test "on a flat, a pipe is as long as the line between its ends" {
  picture = "99999999/55559995/99999999"
  expect arrows(picture, [pipe((3, 1), (7, 1))]).lines()[1].starts_with("←←←←")
  expect arrows(picture.replace("59995", "55995"), [pipe((4, 1), (7, 1))])
    .lines()[1]
    .starts_with("←←←←o")
}

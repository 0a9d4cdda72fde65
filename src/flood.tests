import ./grid { Cell }
import ./surveys { Landscape }

// Draws the way that water leaves each cell.
fn arrows(picture: Str) -> Text {
  grid = surveys.drawn(picture).grid()
  flow = Flow.new(grid)
  marks = "→↓←↑↘↙↖↗".char_list()
  var lines = List<Text>()
  for row in 0..grid.rows {
    lines.push("")
    for column in 0..grid.columns {
      index = grid.index_of(Cell { column, row })
      lines[row].push_char(
        if grid.is_on_map(index) { marks[Int(flow.directions[index])] } else { '.' }
      )
    }
  }

  lines.join("\n")
}

// Puts the whole map under water, and lets it run off until nothing changes.
fn plain_levels(grid: Grid) -> List<F32> {
  var levels =
    grid.kinds.map(kind => if kind == :off_map { -F32.infinity() } else { F32.infinity() })
  loop {
    var has_changed = false
    for index in 0..grid.size() {
      if not grid.is_on_map(index) { continue }
      for way in Direction.all {
        level = max(grid.ground[index], levels[grid.neighbor(index, way)])
        if level < levels[index] { (levels[index], has_changed) = (level, true) }
      }
    }

    if not has_changed { return levels }
  }
}

test "pits are filled to where they spill, and no higher" (landscape: Landscape, seed: Int) {
  grid = surveys.generated(landscape, seed, 14).grid()
  expect Flow.new(grid).levels == plain_levels(grid)
}

test "water from every cell leaves the map, and never climbs" (landscape: Landscape, seed: Int) {
  grid = surveys.generated(landscape, seed, 20).grid()
  flow = Flow.new(grid)
  var is_drained = grid.kinds.map(kind => kind == :off_map), level = -F32.infinity()
  for index in flow.order {
    receiver = flow.receiver(grid, index)
    expect is_drained[receiver] and not is_drained[index]
    expect flow.levels[receiver] <= flow.levels[index] and level <= flow.levels[index]
    is_drained[index] = true
    level = flow.levels[index]
  }

  expect not is_drained.has(false)
}

test "water takes the steepest way, and a diagonal is longer" {
  expect arrows("999\n995\n994").lines()[1] == "←→↓"
  expect arrows("999\n995\n993").lines()[1] == "←↘↓"
}

test "a flat lake bed drains by the shortest way to its outlet" {
  expect arrows("""
    9999999
    9222229
    9222221
    9222229
    9999999
    """)
      .lines()[1..4]
    == ["→→→→→↘↓", "→→→→→→→", "→→→→→↗↑"]
}

test "in a pit behind a road, water follows the drowned creek bed" {
  rows = arrows("""
    9999999
    9522259
    9255526
    9255559
    9999999
    """)
    .lines()
    .map(line => line.char_list())
  bed = [rows[3][1], rows[2][1], rows[1][2], rows[1][3], rows[1][4], rows[2][5]]
  expect bed == ['↑', '↗', '→', '→', '↘', '→']
}

test "a river crosses an enclosed gap, and ends at one that reaches the edge" {
  expect arrows("""
    99999999
    876..32.
    99999999
    """)
      .lines()[1]
    == "→→→→→→→."
}

test "the extremes of a float don't upset the slopes" {
  (low, high) = (F32.min_value(), F32.max_value())
  grid = Grid.new(3, 1, 1.0, [low / 2.0, high, low], none)
  expect Flow.new(grid).directions[grid.index_of(Cell { column: 1, row: 0 })] == :east
}

test "each cell counts the drops that pass through it" (landscape: Landscape, seed: Int) {
  grid = surveys.generated(landscape, seed, 14).grid()
  flow = Flow.new(grid)
  var drops = List.filled(grid.size(), u32(0))
  for start in 0..grid.size() {
    var index = start
    while grid.is_on_map(index) {
      drops[index] += 1
      index = flow.receiver(grid, index)
    }
  }

  expect flow.accumulate(grid) == drops
}

// Made-up surveys for the tests.

import random
import ./grid { Cell, Grid }
import ./placing { Culvert }

pub data Survey { columns: Size, rows: Size, elevations: List<F32>, pipes: List<Culvert> = [] }

pub fn at(column: Int, row: Int) -> Cell { Cell { column, row } }

pub fn pipe(a: (Int, Int), b: (Int, Int)) -> Culvert {
  Culvert { a: at(a.0, a.1), b: at(b.0, b.1) }
}

// Where a cell is once `margin` cells have been added all round its survey.
pub fn shifted(cell: Cell, margin: Int) -> Cell { at(cell.column + margin, cell.row + margin) }

// Reads a picture with a character for each cell. Elevations run from 0 to 9 and then from a to z,
// and a dot is missing data. A slash or the end of a line ends a row.
pub fn drawn(picture: Str, pipes: [Culvert] = []) -> Survey {
  rows = picture.lines().flat_map(line => line.split('/').list())
  var elevations = List<F32>()
  for row in rows {
    for mark in row.bytes {
      elevations.push(if mark.to_digit(36) is some(height) { F32(height) } else { F32.nan() })
    }
  }

  Survey { columns: rows[0].size, rows: rows.size, elevations, pipes }
}

// Row by row, with those that have no data.
pub fn Survey.cells(self) -> List<Cell> {
  List.filled_by(@elevations.size, i => at(i % @columns, i / @columns))
}

// This is NaN for missing data, and for a cell outside the survey.
pub fn Survey.elevation(self, cell: Cell) -> F32 {
  is_inside = 0 <= cell.column < @columns and 0 <= cell.row < @rows
  if is_inside { @elevations[cell.row * @columns + cell.column] } else { F32.nan() }
}

pub fn Survey.is_surveyed(self, cell: Cell) -> Bool { not @elevation(cell).is_nan() }

// Rough ground is full of pits, and terraced ground is full of flats and ties.
pub type Landscape = rough | hills | terraces | two_levels

// A survey of up to `max_side` cells a side. Half of them have missing data.
pub fn generated(landscape: Landscape, seed: Int, max_side: Int) -> Survey {
  var rng = random.new(seed)
  columns = 1 + rng.below(max_side)
  rows = 1 + rng.below(max_side)
  missing_share = if rng.chance(0.5) { 0.0 } else { 0.3 * rng.float().powi(3) }
  (across, down, tilt) = (rng.float(), rng.float(), rng.float() - 0.5)

  var elevations = List<F32>()
  for row in 0..rows {
    for column in 0..columns {
      hill = (F64(column) * across).sin() + (F64(row) * down).cos() + F64(row + column) * tilt
      height = match landscape {
        :rough => rng.float()
        :hills => hill + 0.3 * rng.float()
        :terraces => (hill + 0.3 * rng.float()).floor()
        :two_levels => F64(rng.below(2))
      }

      elevations.push(if rng.chance(missing_share) { F32.nan() } else { F32(height) })
    }
  }

  Survey { columns, rows, elevations }
}

// A small survey in whole meters, with walls along most of its edge and some inside. Its few
// valleys have to spill into each other when they're blocked, over ground that's full of ties.
pub fn walled(seed: Int) -> Survey {
  var rng = random.new(seed)
  (columns, rows) = (5 + rng.below(6), 5 + rng.below(6))
  height_count = 2 << rng.below(5)
  wall_share = 0.4 * rng.float()
  missing_share = if rng.chance(0.75) { 0.0 } else { 0.03 }

  elevations = List.filled_by(columns * rows, i => {
    is_inside = 0 < i % columns < columns - 1 and 0 < i / columns < rows - 1
    if rng.chance(missing_share) { return F32.nan() }
    F32(
      if rng.chance(if is_inside { wall_share } else { 0.9 }) {
        35
      } else {
        rng.below(height_count)
      }
    )
  })

  Survey { columns, rows, elevations }
}

// The same land, with a few pipes or many. They lie anyhow: about half are short, and some of those
// join cells that are side by side.
pub fn Survey.piped(self, seed: Int) -> Survey {
  var rng = random.new(~seed), pipes = List<Culvert>()
  var free = @cells().filter(cell => @is_surveyed(cell))
  rng.shuffle(edit free)
  for _ in 0..=rng.below(2 << rng.below(4)) {
    a = free.pop() else break
    reach = if rng.chance(0.5) { 2 } else { @columns + @rows }
    near = free.find_where(b => max((a.column - b.column).abs(), (a.row - b.row).abs()) <= reach)
      else continue
    pipes.push(Culvert { a, b: free.remove(near) })
  }

  Survey { ..self, pipes }
}

// The test runs once with each.
pub fn Survey.bare_and_piped(self, seed: Int) -> Survey {
  if each(false, true) { @piped(seed) } else { self }
}

pub fn Survey.grid(self) -> Grid {
  var grid = Grid.new(@columns, @rows, 10.0, @elevations, none)
  for Culvert { a, b } in @pipes { grid.lay_pipe(grid.index_of(a), grid.index_of(b)) }
  grid
}

// Adds `margin` cells of land all round, and surveys the gaps. The new elevations are drawn from
// the old ones, and some are walls and chasms.
pub fn extended(survey: Survey, margin: Int, seed: Int) -> Survey {
  var rng = random.new(seed), elevations = List<F32>()
  known = survey.elevations.filter(elevation => not elevation.is_nan())
  wall_share = rng.float().sqrt()
  for row in -margin..survey.rows + margin {
    for column in -margin..survey.columns + margin {
      given = survey.elevation(at(column, row))
      if not given.is_nan() {
        elevations.push(given)
      } else if rng.chance(wall_share) {
        elevations.push(1000.0)
      } else {
        elevations.push(if rng.chance(0.5) { -1000.0 } else { rng.choice(known) else 0.0 })
      }
    }
  }

  with_margin(survey, margin, elevations)
}

fn with_margin(survey: Survey, margin: Int, take elevations: List<F32>) -> Survey {
  Survey {
    columns: survey.columns + 2 * margin,
    rows: survey.rows + 2 * margin,
    elevations,
    pipes: survey.pipes.map(ends => Culvert {
      a: shifted(ends.a, margin),
      b: shifted(ends.b, margin),
    }),
  }
}

// Adds a wall all round, and fills the missing data up to it. The whole survey is then one lake,
// whose only way out is the cell at `notch`.
pub fn dammed(survey: Survey, notch: Cell) -> Survey {
  var elevations = List<F32>()
  for row in -1..=survey.rows {
    for column in -1..=survey.columns {
      given = survey.elevation(at(column, row))
      added: F32 = if notch == at(column, row) { -1000.0 } else { 1000.0 }
      elevations.push(if given.is_nan() { added } else { given })
    }
  }

  with_margin(survey, 1, elevations)
}

// Several wider surveys of the same land. A notch is beside three cells, so each cell on the edge
// gets a turn as a lake's way out.
pub fn widened(survey: Survey, seed: Int) -> List<Survey> {
  var wider_surveys = List.filled_by(4, attempt => extended(survey, 2, seed +% attempt))
  for column in 0..=survey.columns by 3 {
    for row in [-1, Int(survey.rows)] { wider_surveys.push(dammed(survey, at(column, row))) }
  }

  for row in 0..=survey.rows by 3 {
    for column in [-1, Int(survey.columns)] { wider_surveys.push(dammed(survey, at(column, row))) }
  }

  wider_surveys
}

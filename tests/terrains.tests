// Turns the made-up surveys into terrains, as a caller would.

import /drainage { Terrain }
import /src/placing { Culvert }
import /src/surveys { Survey }

// Cells are 10 a side unless a test says otherwise, so each has an area of 100.
pub fn terrain_of(survey: Survey, radius: F64 = 0.0, cell_size: F64 = 10.0) -> Terrain {
  Survey { columns, rows, elevations, pipes } = survey
  if pipes.is_empty() and radius == 0.0 {
    return Terrain.new(columns, rows, cell_size, elevations, none)
  }

  Terrain.with_culverts(columns, rows, cell_size, elevations, none, pipes, radius)
}

// The terrain of a picture, which `surveys.drawn` reads.
pub fn drawn(
  picture: Str,
  pipes: [Culvert] = [],
  radius: F64 = 0.0,
  cell_size: F64 = 10.0,
) -> Terrain {
  terrain_of(surveys.drawn(picture, pipes), radius, cell_size)
}

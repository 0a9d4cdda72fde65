// The mark for overflow, where a wider survey could move the ends of the culverts. These tests know
// nothing of how it's found.

import random
import /src/doubts { Coverage, Doubts }
import /src/grid { Cell, squared_distance }
import /src/placing { Culvert }
import /src/surveys { Landscape, Survey, at, shifted }
import ./terrains { terrain_of }

fn may_take_overflow(coverage: Coverage) -> Bool {
  coverage is :possibly_incomplete(Doubts { may_take_overflow: true, .. })
}

fn expect_marks_hold(survey: Survey, radius: F64, seed: Int) {
  terrain = terrain_of(survey, radius) catch :no_surveyed_cell(_, _) { return }
  complete = survey.cells().filter(cell => {
    survey.is_surveyed(cell) and terrain.catchment_at(cell).coverage == :complete
  })

  for wider in surveys.widened(survey, seed) {
    (later, margin) = (terrain_of(wider, radius), (wider.columns - survey.columns) / 2)
    var fed = Set<Cell>()
    for start in wider.cells().filter(cell => not survey.is_surveyed(shifted(cell, -margin))) {
      fed.extend(later.flow_path(start))
    }

    expect complete.filter(cell => fed.has(shifted(cell, margin))) == []

    reports = later.culverts()
    for position, report in terrain.culverts() {
      (then, now) = (reports[position].ends, report.ends)
      stays = then.a.to == shifted(now.a.to, margin) and then.b.to == shifted(now.b.to, margin)
      if report.intake is some(water) { expect stays or may_take_overflow(water.coverage) }
    }
  }
}

// One culvert is likelier than many to leave something complete. Some ends lose their data.
fn with_culverts(survey: Survey, seed: Int) -> Survey {
  var rng = random.new(seed), piped = survey.piped(seed)
  if rng.chance(0.5) { piped.pipes.truncate(1) }
  for Culvert { a, .. } in piped.pipes {
    if rng.chance(0.2) {
      piped.elevations[a.row * piped.columns + a.column] = F32.nan()
    }
  }

  piped
}

const radii = [10.0, 15.0, 20.0, 30.0, F64.infinity()]

test "a complete catchment takes in no land from beyond the data, wherever the ends then move" (
  landscape: Landscape,
  seed: Int,
) {
  var rng = random.new(seed)
  for radius in radii {
    own = rng.below(1 << 40)
    for survey in [surveys.generated(landscape, own, 10), surveys.walled(own)] {
      expect_marks_hold(with_culverts(survey, own), radius, own)
    }
  }
}

test "culverts with surveyed ground all round their ends mark no more than ones that can't move" (
  landscape: Landscape,
  seed: Int,
) {
  var survey = surveys.generated(landscape, seed, 16).piped(seed)
  reach = each(1, 2)
  around = List
    .filled_by(25, i => at(i % 5 - 2, i / 5 - 2))
    .filter(step => squared_distance(step, at(0, 0)) <= reach * reach)
  survey.pipes = survey.pipes.filter(ends => [ends.a, ends.b].all(end => around.all(step => {
    survey.is_surveyed(at(end.column + step.column, end.row + step.row))
  })))

  terrain = terrain_of(survey, 10.0 * F64(reach))
  pipes = terrain.culverts().map(report => Culvert { a: report.ends.a.to, b: report.ends.b.to })
  fixed = terrain_of(Survey { ..survey, pipes }, 0.0)
  for cell in survey.cells().filter(cell => survey.is_surveyed(cell)) {
    expect terrain.catchment_at(cell).coverage == fixed.catchment_at(cell).coverage
  }
}

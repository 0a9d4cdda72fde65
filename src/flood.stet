// Fills the pits, and decides which way water leaves each cell.
//
// The flood starts from the border of the map and always takes the lowest ground that it has
// reached. A cell only drains into one that was taken before it, or off the map, so water can't go
// round in a circle.

import ./grid { Direction, Grid }

pub type Flow {
  // The height of the ground once the pits are filled.
  pub readonly levels: List<F32>,
  pub readonly directions: List<Direction>,
  // The index of each cell on the map. Levels never fall along this list, and a cell comes after
  // the one that it drains into.
  pub readonly order: List<u32>,
}

// A cell that the flood has reached. `distance` is how far its water has to go over level ground.
data Candidate { ground: F32, distance: F32, index: u32 }

// Going by the ground makes water in a filled pit follow the drowned bed, and going by distance
// makes it take the shortest way over a dead flat. The index settles ties in a way that doesn't
// depend on the rest of the map.
fn is_before(a: Candidate, b: Candidate) -> Bool {
  if a.ground != b.ground { return a.ground < b.ground }
  if a.distance != b.distance { return a.distance < b.distance }
  a.index < b.index
}

pub fn Flow.new(grid: Grid) -> Flow {
  var levels = copy grid.ground, directions = List.filled(grid.size(), Direction.east)
  var distances = List.filled(grid.size(), F32.infinity())
  var is_taken = List.filled(grid.size(), false)
  var order = List<u32>(), candidates = Heap<Candidate>()

  for index in 0..grid.size() {
    if grid.is_on_map(index) and grid.way_off(index) is some(way) {
      directions[index] = way
      distances[index] = 0.0
      candidates.push(
        Candidate { ground: levels[index], distance: 0.0, index: u32(index) },
        is_before,
      )
    }
  }

  while candidates.pop(is_before) is some(candidate) {
    index = Int(candidate.index)
    if is_taken[index] { continue }  // It was reached again by a shorter way.

    if steepest_descent(grid, levels, is_taken, index) is some(way) { directions[index] = way }
    is_taken[index] = true
    order.push(candidate.index)

    for way in Direction.all {
      neighbor = grid.neighbor(index, way)
      if is_taken[neighbor] or not grid.is_on_map(neighbor) { continue }

      ground = grid.ground[neighbor]
      distance: F32 = if ground > levels[index] { 0.0 } else { candidate.distance + way.length }
      if distance < distances[neighbor] {
        levels[neighbor] = max(ground, levels[index])
        directions[neighbor] = way.opposite()
        distances[neighbor] = distance
        candidates.push(Candidate { ground, distance, index: u32(neighbor) }, is_before)
      }
    }
  }

  Flow { levels, directions, order }
}

// The steepest way down to a lower level, if there is one. Every such neighbor is already taken.
fn steepest_descent(grid: Grid, levels: [F32], is_taken: [Bool], index: Int) -> Direction? {
  var best: Direction? = none, best_slope = 0.0
  for way in Direction.all {
    neighbor = grid.neighbor(index, way)
    if not is_taken[neighbor] or levels[neighbor] >= levels[index] { continue }

    // Water runs down the real ground, so how full a pit is doesn't change what drains into it.
    height = if grid.kinds[neighbor] == :gap { levels[neighbor] } else { grid.ground[neighbor] }
    slope = (F64(levels[index]) - F64(height)) / F64(way.length)
    if slope > best_slope { (best, best_slope) = (way, slope) }
  }

  best
}

// The cell that this one drains into, which may be off the map.
pub fn Flow.receiver(self, grid: Grid, index: Int) -> Int {
  grid.neighbor(index, @directions[index])
}

// Whether the cell has no lower neighbor on the map, once the pits are filled.
pub fn Flow.is_flat(self, grid: Grid, index: Int) -> Bool {
  receiver = @receiver(grid, index)
  not grid.is_on_map(receiver) or @levels[receiver] == @levels[index]
}

// Whether the neighbor in this direction drains into the cell.
pub fn Flow.is_fed_from(self, grid: Grid, index: Int, way: Direction) -> Bool {
  neighbor = grid.neighbor(index, way)
  grid.is_on_map(neighbor) and @directions[neighbor] == way.opposite()
}

// How many cells drain through each cell, counting itself. It's 0 off the map.
pub fn Flow.accumulate(self, grid: Grid) -> List<u32> {
  var counts = List.filled(grid.size(), u32(0))
  for index in reverse @order {
    counts[index] += 1
    receiver = @receiver(grid, index)
    if grid.is_on_map(receiver) { counts[receiver] += counts[index] }
  }

  counts
}

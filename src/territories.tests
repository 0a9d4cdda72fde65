import sim

test "a cell goes to the one end that's nearest, if that's within the radius" (_seed: Int) {
  (columns, rows) = (1 + Sim.below(30), 1 + Sim.below(30))
  grid = Grid.new(columns, rows, 1.0, List.filled(columns * rows, F32(0.0)), none)
  cells =
    List.filled_by(Sim.below(30), _ => Cell { column: Sim.below(columns), row: Sim.below(rows) })
  ends = Set.of(cells).keys()

  for radius in [0.0, 1.0, 1.5, F64(Sim.below(20)), F64.infinity()] {
    var expected = Map.of(ends, end => (end, List<u32>()))
    for index in 0..grid.size() {
      cell = grid.cell_at(index)
      least = ends.map(end => squared_distance(end, cell)).min() else continue
      [owner] = ends.filter(end => squared_distance(end, cell) == least) else continue
      if F64(least) <= radius * radius { expected[owner].push(u32(index)) }
    }

    territories = share_out(grid, ends, radius)
    for end in ends { expect territories[end].sorted() == expected[end] }
  }
}

// What holds while a survey is read, and while its open gaps are removed.

part of grid

// The elevations before this row and column are in their places, and nothing else has been touched.
spec fn is_read_to(
  kinds: [Kind],
  ground: [F32],
  columns: Int,
  rows: Int,
  elevations: [F32],
  no_data: F32?,
  end_row: Int,
  end_column: Int,
) -> Bool {
  has_margin(kinds, columns, rows)
    and (every i in 0..ground.size {
      i < place(columns, end_column, end_row) or ground[i] == -F32.infinity()
    })
    and (every height in ground { not height.is_nan() })
    and (every i in 0..kinds.size {
      if i < place(columns, end_column, end_row) and is_inside(columns, rows, i) {
        kinds[i] != :off_map
      }
    })
    and (every at in 0..elevations.size {
      if at < given_at(columns, end_column, end_row) {
        is_missing(elevations[at], no_data) or elevations[at].is_finite()
      }
    })
    and every column: Int, row: Int {
      if 0 <= column < columns
          and 0 <= row
          and (row < end_row or row == end_row and column < end_column) {
        is_read(
          kinds,
          ground,
          place(columns, column, row),
          elevations,
          given_at(columns, column, row),
          no_data,
        )
      }
    }
}

spec fn only_opens_gaps(before: [Kind], after: [Kind]) -> Bool {
  before.size == after.size and every i in 0..after.size {
    after[i] == before[i] or before[i] == :gap and after[i] == :off_map
  }
}

spec fn keeps_enclosed(before: [Kind], after: [Kind], stride: Int) -> Bool {
  every patch: Set<Int> {
    if is_enclosed(before, stride, patch) and (every i in patch { is_kind(before, i, :gap) }) {
      every i in patch { is_kind(after, i, :gap) }
    }
  }
}

spec fn is_shut_but_for(kinds: [Kind], stride: Int, index: Int, pending: [Int]) -> Bool {
  if is_kind(kinds, index, :gap) {
    every way: Direction {
      not is_kind(kinds, beside(index, way, stride), :off_map)
        or pending.has(beside(index, way, stride))
    }
  }
}

// Why the vector code paints what the legend shows.

part of vector_paint

// Whether each cell's code picks the legend's color for it, and says which mark it has, if any.
spec fn are_codes_for<N: Number>(
  cells: [N],
  measure: Ruler,
  palette: Palette,
  code_of: pure fn(F64) -> Code,
) -> Bool {
  every cell in cells {
    palette.table.pixel(code_of(F64(cell))) == pixel_for(F64(cell), measure, palette)
      and min(code_of(F64(cell)), 0) == mark_code_of(F64(cell), measure)
  }
}

proof fn codes_pick_the_legends_colors<N: Number>(
  cells: [N],
  measure: Ruler,
  palette: Palette,
  code_of: pure fn(F64) -> Code,
) {
  require measure.top == palette.ramp.top()
  require every cell in cells { is_code_for(code_of(F64(cell)), F64(cell), measure) }

  claim are_codes_for(cells, measure, palette, code_of)
}

// The code of a value that's off the scale, or else 0.
spec fn mark_code_of(value: F64, measure: Ruler) -> Int {
  opaque

  if value.is_nan() { return missing_code }
  if value < measure.low { below_code } else if value > measure.high { above_code } else { 0 }
}

proof fn mark_codes_count_the_cells<N: Number>(mark_codes: [Int], cells: [N], measure: Ruler) {
  require mark_codes.size == cells.size
  require every i in 0..cells.size { mark_codes[i] == mark_code_of(F64(cells[i]), measure) }

  claim mark_codes.count_of(below_code) == cells.count(cell => F64(cell) < measure.low)
  claim mark_codes.count_of(above_code) == cells.count(cell => F64(cell) > measure.high)
  claim mark_codes.count_of(missing_code) == cells.count(cell => F64(cell).is_nan())

  if cells.size > 0 {
    last = cells.size - 1
    mark_codes_count_the_cells(mark_codes[..last], cells[..last], measure)
    unfold mark_code_of(F64(cells[last]), measure)
  }
}

// Whether the lanes have counted each mark in just the rows that the first `steps` steps read.
spec fn LaneCounts.has_counted(self, mark_codes: [Int], steps: Int) -> Bool {
  has_counted(@below, mark_codes, below_code, steps)
    and has_counted(@above, mark_codes, above_code, steps)
    and has_counted(@missing, mark_codes, missing_code, steps)
}

spec fn has_counted(counts: [u32; lanes], mark_codes: [Int], code: Int, steps: Int) -> Bool {
  counts.sum() == count_read(mark_codes, code, steps) and counts.sum() <= steps * lanes
}

spec fn count_read(mark_codes: [Int], code: Int, steps: Int) -> Int {
  opaque

  claim if steps == 0 { result == 0 }

  range_list(0, mark_codes.size / lanes).sum(row => count_if_read(mark_codes, code, steps, row))
}

spec fn count_if_read(mark_codes: [Int], code: Int, steps: Int, row: Int) -> Int {
  if step_of(row, mark_codes.size / lanes) < steps {
    row_of(mark_codes, row).count_of(code)
  } else {
    0
  }
}

spec fn row_of(mark_codes: [Int], row: Int) -> [Int] {
  if 0 <= row < mark_codes.size / lanes { mark_codes[row * lanes..row * lanes + lanes] } else { [] }
}

proof fn a_step_adds_its_row(mark_codes: [Int], codes: [Code; lanes], step: Size) {
  spec rows = mark_codes.size / lanes

  require mark_codes.size <= block_size, step < rows
  require every k in 0..lanes {
    min(codes[k], 0) == mark_codes[interleaved(step, rows) * lanes + k]
  }

  claim every code: Code {
    if code < 0 {
      count_read(mark_codes, code, step + 1)
        == count_read(mark_codes, code, step) + codes.count_of(code)
    }
  } by {
    row = interleaved(step, rows)
    sum_differs_at(
      range_list(0, rows),
      row,
      each => count_if_read(mark_codes, code, step + 1, each),
      each => count_if_read(mark_codes, code, step, each),
    )
    prove every n in 0..=lanes {
      codes[..n].count_of(code) == row_of(mark_codes, row)[..n].count_of(code)
    }
  }
}

proof fn lanes_count_the_cells<N: Number>(
  by_lane: LaneCounts,
  mark_codes: [Int],
  cells: [N],
  measure: Ruler,
) {
  require mark_codes.size == cells.size, cells.size % lanes == 0
  require every i in 0..cells.size { mark_codes[i] == mark_code_of(F64(cells[i]), measure) }
  require by_lane.has_counted(mark_codes, cells.size / lanes)

  claim is_counted(by_lane.total(), cells, measure.low, measure.high)

  lanes_add_up_to_the_count(by_lane.below, mark_codes, below_code)
  lanes_add_up_to_the_count(by_lane.above, mark_codes, above_code)
  lanes_add_up_to_the_count(by_lane.missing, mark_codes, missing_code)
  mark_codes_count_the_cells(mark_codes, cells, measure)
}

proof fn lanes_add_up_to_the_count(counts: [u32; lanes], mark_codes: [Int], code: Int) {
  spec rows = mark_codes.size / lanes

  require has_counted(counts, mark_codes, code, rows)

  claim counts.sum() == mark_codes[..rows * lanes].count_of(code)

  prove every n in 0..=rows {
    range_list(0, n).sum(row => count_if_read(mark_codes, code, rows, row))
      == mark_codes[..n * lanes].count_of(code)
  }
}

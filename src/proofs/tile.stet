// Why the tallies and counts of lines, lanes and columns make those of a tile.

part of tile

// Like `is_tally_of`, for cells that are in a line.
spec fn is_line_tally<N: Number>(found: Tally, line: [N]) -> Bool {
  (every cell in line {
    not F64(cell) < found.lowest and not F64(cell) > found.highest
  }) and is_drawn_from(found, line)
}

spec fn is_drawn_from<N: Number>(found: Tally, line: [N]) -> Bool {
  (found.lowest == F64.infinity() or any cell in line { F64(cell) == found.lowest })
    and (found.highest == -F64.infinity() or any cell in line { F64(cell) == found.highest })
}

// Whether `whole` has the lowest and the highest of these tallies.
spec fn is_join_of<n>(whole: Tally, parts: Tallies<n>, start: Int, end: Int) -> Bool {
  0 <= start
    and end <= n
    and (every k in start..end {
      not parts.lowest[k] < whole.lowest and not parts.highest[k] > whole.highest
    })
    and (whole.lowest == F64.infinity() or any k in start..end { parts.lowest[k] == whole.lowest })
    and (whole.highest == -F64.infinity()
      or any k in start..end { parts.highest[k] == whole.highest })
}

// Whether the first `size` tallies are those of the columns from `left` on, in these rows.
spec fn are_columns<N: Number, n>(
  parts: Tallies<n>,
  size: Int,
  grid: Grid<N>,
  left: Int,
  top: Int,
  bottom: Int,
) -> Bool {
  size <= n and every k in 0..size {
    is_tally_of(parts.at(k), grid, Area { left: left + k, right: left + k + 1, top, bottom })
  }
}

proof fn columns_make_a_pixel<N: Number>(
  pixel: Tally,
  parts: Tallies<max_width>,
  grid: Grid<N>,
  tile: Area,
  left: Int,
  right: Int,
) {
  require tile.left <= left <= right <= tile.right
  require are_columns(parts, tile.right - tile.left, grid, tile.left, tile.top, tile.bottom)
  require is_join_of(pixel, parts, left - tile.left, right - tile.left)

  claim is_tally_of(pixel, grid, Area { ..tile, left, right })

  prove every column in left..right {
    part = parts.at(column - tile.left)
    area = Area { ..tile, left: column, right: column + 1 }
    is_tally_of(part, grid, area) and grid.stays_within(area, pixel.lowest, pixel.highest)
  }
}

proof fn a_cell_joins_its_column<N: Number>(before: Tally, grid: Grid<N>, area: Area) {
  require area.right == area.left + 1, area.top <= area.bottom, is_tally_of(before, grid, area)

  claim is_tally_of(before.with_cell(grid.cell(area.left, area.bottom)), grid, Area {
    ..area,
    bottom: area.bottom + 1,
  })
}

proof fn a_line_is_a_row<N: Number, M: Number>(line: [M], grid: Grid<N>, area: Area, scale: Scale) {
  require area.right == area.left + line.size, area.bottom == area.top + 1
  require every i in 0..line.size { identical(F64(line[i]), grid.cell(area.left + i, area.top)) }

  claim every found: Tally {
    if is_line_tally(found, line) { is_tally_of(found, grid, area) }
  }

  claim every counts: Counts {
    if is_counted(counts, line, scale.low, scale.high) { are_counts_of(counts, grid, area, scale) }
  }

  prove every column in area.left..area.right {
    identical(grid.cell(column, area.top), F64(line[column - area.left]))
  }

  a_row_counts_alike(line, grid, area, value => value < scale.low)
  a_row_counts_alike(line, grid, area, value => value > scale.high)
  a_row_counts_alike(line, grid, area, value => value.is_nan())
}

proof fn a_row_counts_alike<N: Number, M: Number>(
  line: [M],
  grid: Grid<N>,
  area: Area,
  test: fn(F64) -> Bool,
) {
  require area.right == area.left + line.size, area.bottom == area.top + 1
  require every i in 0..line.size { identical(F64(line[i]), grid.cell(area.left + i, area.top)) }

  claim grid.count(area, test) == line.count(cell => test(F64(cell)))
}

proof fn a_line_is_a_column<N: Number>(line: [F64], grid: Grid<N>, area: Area, scale: Scale) {
  require area.right == area.left + 1, area.bottom == area.top + line.size
  require every i in 0..line.size { identical(line[i], grid.cell(area.left, area.top + i)) }

  claim every found: Tally {
    if is_line_tally(found, line) { is_tally_of(found, grid, area) }
  }

  claim every counts: Counts {
    if is_counted(counts, line, scale.low, scale.high) { are_counts_of(counts, grid, area, scale) }
  }

  a_column_counts_alike(line, grid, area, value => value < scale.low)
  a_column_counts_alike(line, grid, area, value => value > scale.high)
  a_column_counts_alike(line, grid, area, value => value.is_nan())
}

proof fn a_column_counts_alike<N: Number>(
  line: [F64],
  grid: Grid<N>,
  area: Area,
  test: fn(F64) -> Bool,
) {
  require area.right == area.left + 1, area.bottom == area.top + line.size
  require every i in 0..line.size { identical(line[i], grid.cell(area.left, area.top + i)) }

  claim grid.count(area, test) == line.count(cell => test(cell))
}

// What it means to have counted an area's cells, and why the counts of its parts add up.

import ./axis { Span }
import ./counts { Counts, is_counted, is_sum }
import ./grid { Area, Grid, area_of }
import ./scale { Scale }

pub spec fn are_counts_of<N: Number>(
  counts: Counts,
  grid: Grid<N>,
  area: Area,
  scale: Scale,
) -> Bool {
  opaque

  counts.below == grid.count(area, value => value < scale.low)
    and counts.above == grid.count(area, value => value > scale.high)
    and counts.missing == grid.count(area, value => value.is_nan())
}

pub proof fn nothing_has_no_counts<N: Number>(grid: Grid<N>, area: Area, scale: Scale) {
  require area.left == area.right or area.top == area.bottom

  claim are_counts_of(Counts {}, grid, area, scale)
}

pub proof fn counts_add_across<N: Number>(
  grid: Grid<N>,
  left: Int,
  a: Counts,
  middle: Int,
  b: Counts,
  right: Int,
  rows: Span,
  scale: Scale,
) {
  require left <= middle <= right
  require are_counts_of(a, grid, area_of(left, middle, rows), scale)
  require are_counts_of(b, grid, area_of(middle, right, rows), scale)

  claim every total: Counts {
    if is_sum(total, a, b) {
      are_counts_of(total, grid, area_of(left, right, rows), scale)
    }
  }

  a_count_adds_across(grid, area_of(left, right, rows), middle, value => value < scale.low)
  a_count_adds_across(grid, area_of(left, right, rows), middle, value => value > scale.high)
  a_count_adds_across(grid, area_of(left, right, rows), middle, value => value.is_nan())
}

pub proof fn a_count_adds_across<N: Number>(
  grid: Grid<N>,
  area: Area,
  middle: Int,
  test: fn(F64) -> Bool,
) {
  require area.left <= middle <= area.right, area.top <= area.bottom

  claim grid.count(area, test)
    == grid.count(Area { ..area, right: middle }, test)
      + grid.count(Area { ..area, left: middle }, test)

  prove every bottom in area.top..=area.bottom {
    grid.count(Area { ..area, bottom }, test)
      == grid.count(Area { ..area, right: middle, bottom }, test)
        + grid.count(Area { ..area, left: middle, bottom }, test)
  }
}

// The rows run from the area's top to `middle`, and on to `bottom`.
pub proof fn counts_add_down<N: Number>(
  grid: Grid<N>,
  area: Area,
  a: Counts,
  middle: Int,
  b: Counts,
  bottom: Int,
  scale: Scale,
) {
  require area.top <= middle <= bottom
  require are_counts_of(a, grid, Area { ..area, bottom: middle }, scale)
  require are_counts_of(b, grid, Area { ..area, top: middle, bottom }, scale)

  claim every total: Counts {
    if is_sum(total, a, b) { are_counts_of(total, grid, Area { ..area, bottom }, scale) }
  }

  prove range_list(area.top, bottom) == range_list(area.top, middle) + range_list(middle, bottom)
}

pub proof fn a_whole_grid_has_its_cells_counts<N: Number>(
  counts: Counts,
  grid: Grid<N>,
  scale: Scale,
) {
  require are_counts_of(
    counts,
    grid,
    Area { left: 0, right: grid.width, top: 0, bottom: grid.height },
    scale,
  )

  claim is_counted(counts, grid.cells, scale.low, scale.high)

  first_rows_count_alike(grid, grid.height, value => value < scale.low)
  first_rows_count_alike(grid, grid.height, value => value > scale.high)
  first_rows_count_alike(grid, grid.height, value => value.is_nan())
}

proof fn first_rows_count_alike<N: Number>(grid: Grid<N>, rows: Int, test: fn(F64) -> Bool) {
  require 0 <= rows <= grid.height
  decreases rows

  claim grid.count(Area { left: 0, right: grid.width, top: 0, bottom: rows }, test)
    == grid.cells[..rows * grid.width].count(cell => test(F64(cell)))

  if rows > 0 {
    start = (rows - 1) * grid.width
    first_rows_count_alike(grid, rows - 1, test)
    prove every n in 0..=grid.width {
      grid.cells[..start + n].count(cell => test(F64(cell)))
        == grid.cells[..start].count(cell => test(F64(cell)))
          + range_list(0, n).count(column => test(grid.cell(column, rows - 1)))
    }
  }
}

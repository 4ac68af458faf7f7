// Sums up a rectangle of cells as one value.

import ./axis { Span }
import ./grid { Area, Grid, area_of }

pub type Summary = highest | lowest | mean

// What every summary needs to know about some cells. Missing ones are left out.
pub data Tally {
  lowest: F64 = F64.infinity(),
  highest: F64 = -F64.infinity(),
  sum: F64 = 0.0,
  count: F64 = 0.0,
}

// Whether a tally has the lowest and the highest of an area's real cells. If there are none, those
// are still the infinities that they start as.
pub spec fn is_tally_of<N: Number>(tally: Tally, grid: Grid<N>, area: Area) -> Bool {
  opaque

  grid.stays_within(area, tally.lowest, tally.highest)
    and (tally.lowest == F64.infinity() or grid.has_value(area, tally.lowest))
    and (tally.highest == -F64.infinity() or grid.has_value(area, tally.highest))
}

pub proof fn tallies_add_up<N: Number>(
  grid: Grid<N>,
  whole: Area,
  first: Area,
  a: Tally,
  second: Area,
  b: Tally,
) {
  require whole.splits_into(first, second)
  require is_tally_of(a, grid, first), is_tally_of(b, grid, second)

  claim is_tally_of(a.plus(b), grid, whole)

  // Each cell is in one of the parts, and each extreme comes from one of them.
  unfold is_tally_of(a, grid, first)
}

// Whether a value may be the summary of an area's cells. Of a mean, it only says that some cell is
// on each side of it, and what an infinite cell makes it.
pub spec fn is_summary_of<N: Number>(
  value: F64,
  summary: Summary,
  grid: Grid<N>,
  area: Area,
) -> Bool {
  opaque

  infinity = F64.infinity()
  if value.is_nan() {
    return every row in area.top..area.bottom {
      every column in area.left..area.right { grid.cell(column, row).is_nan() }
    }
  }

  match summary {
    :highest => grid.has_value(area, value) and grid.stays_within(area, -infinity, value)
    :lowest => grid.has_value(area, value) and grid.stays_within(area, value, infinity)
    :mean if grid.has_value(area, infinity) => value == infinity
    :mean if grid.has_value(area, -infinity) => value == -infinity
    :mean => {
      (any row in area.top..area.bottom {
        any column in area.left..area.right { grid.cell(column, row) <= value }
      })
        and (any row in area.top..area.bottom {
          any column in area.left..area.right { grid.cell(column, row) >= value }
        })
    }
  }
}

pub inline fn Tally.with_cell(self, value: F64) -> Tally {
  Tally {
    lowest: if value < @lowest { value } else { @lowest },
    highest: if value > @highest { value } else { @highest },
    sum: @sum + if value.is_nan() { 0.0 } else { value },
    count: @count + if value.is_nan() { 0.0 } else { 1.0 },
  }
}

pub inline fn Tally.plus(self, other: Tally) -> Tally {
  Tally {
    lowest: if other.lowest < @lowest { other.lowest } else { @lowest },
    highest: if other.highest > @highest { other.highest } else { @highest },
    sum: @sum + other.sum,
    count: @count + other.count,
  }
}

// Returns the summary of the tallied cells, or NaN if they're all missing. It only reads them again
// if their sum overflowed.
pub inline fn Tally.value<N: Number>(
  self,
  summary: Summary,
  grid: Grid<N>,
  columns: Span,
  rows: Span,
) -> F64 {
  spec area = area_of(columns.start, columns.end, rows)

  claim if is_tally_of(self, grid, area) { is_summary_of(result, summary, grid, area) }

  if @lowest > @highest { return F64.nan() }
  match summary {
    :highest => @highest
    :lowest => @lowest
    :mean if @highest == F64.infinity() => @highest
    :mean if @lowest == -F64.infinity() => @lowest
    :mean => {
      mean = if @sum.is_finite() { @sum / @count } else { huge_mean(grid, columns, rows, @count) }
      if mean.is_nan() { panic("finite cells have a mean") }

      // Rounding may take it just past the cells, and so past the end of a scale that has them all.
      mean.clamp(@lowest, @highest)
    }
  }
}

// No grid has this many cells, so no sum overflows if each is first divided by it. It's 2^64.
const headroom = 18_446_744_073_709_551_616.0

// Returns the mean of finite and missing cells whose plain sum overflows.
fn huge_mean<N: Number>(grid: Grid<N>, columns: Span, rows: Span, count: F64) -> F64 {
  var sum = 0.0
  for row in rows.start..rows.end {
    for column in columns.start..columns.end {
      value = grid.at(column, row)
      if not value.is_nan() { sum += value / headroom }
    }
  }

  sum / count * headroom
}

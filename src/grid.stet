// A grid's cells, by column and row.

import ./axis { Span }

pub data Grid<N: Number> { cells: [N], width: Int, height: Int }
  where width >= 0 and height >= 0 and width * height == cells.size

pub fn Grid.has(self, columns: Span, rows: Span) -> Bool {
  columns.end <= @width and rows.end <= @height
}

pub inline fn Grid.at(self, column: Size, row: Size) -> F64 {
  claim identical(result, @cell(column, row))

  F64(@cells[row * @width + column])
}

// Returns `size` cells of a row, from this column on.
pub inline fn Grid.run(self, column: Size, row: Size, size: Size) -> [N] {
  claim result.size == size
  claim every i in 0..size { identical(F64(result[i]), @cell(column + i, row)) }

  start = row * @width + column
  @cells[start..start + size]
}

// A cell's value, as claims read it.
pub spec fn Grid.cell(self, column: Int, row: Int) -> F64 {
  opaque

  at = row * @width + column
  if 0 <= at < @cells.size { F64(@cells[at]) } else { F64.nan() }
}

// The cells from `left` and `top`, up to but not including `right` and `bottom`.
pub spec data Area { left: Int, right: Int, top: Int, bottom: Int }

pub spec fn area_of(left: Int, right: Int, rows: Span) -> Area {
  Area { left, right, top: rows.start, bottom: rows.end }
}

// Whether two areas are side by side, or one above the other, and together make the whole.
pub spec fn Area.splits_into(self, first: Area, second: Area) -> Bool {
  (@left <= first.right <= @right
      and first == Area { ..self, right: first.right }
      and second == Area { ..self, left: first.right })
    or (@top <= first.bottom <= @bottom
      and first == Area { ..self, bottom: first.bottom }
      and second == Area { ..self, top: first.bottom })
}

pub spec fn Grid.has_value(self, area: Area, value: F64) -> Bool {
  any row in area.top..area.bottom {
    any column in area.left..area.right { @cell(column, row) == value }
  }
}

// Whether no cell is under `low` or over `high`. A missing one is neither.
pub spec fn Grid.stays_within(self, area: Area, low: F64, high: F64) -> Bool {
  every row in area.top..area.bottom {
    every column in area.left..area.right {
      not @cell(column, row) < low and not @cell(column, row) > high
    }
  }
}

pub spec fn Grid.count(self, area: Area, test: fn(F64) -> Bool) -> Int {
  range_list(area.top, area.bottom).sum(row => {
    range_list(area.left, area.right).count(column => test(@cell(column, row)))
  })
}

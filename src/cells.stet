// A grid's cells, by column and row.

import ./axis { Span }

pub data Grid<N: Number> { cells: [N], width: Int, height: Int }
  where width >= 0 and height >= 0 and width * height == cells.size

pub fn Grid.has(self, columns: Span, rows: Span) -> Bool {
  columns.end <= @width and rows.end <= @height
}

pub inline fn Grid.at(self, column: Size, row: Size) -> F64 { F64(@cells[row * @width + column]) }

// Returns `size` cells of a row, from this column on.
pub inline fn Grid.run(self, column: Size, row: Size, size: Size) -> [N] {
  start = row * @width + column
  @cells[start..start + size]
}

// Sums up the cells under each pixel, and counts those that aren't on the scale.

import parallel
import ./axis { Axis }
import ./cells { Grid }
import ./paint { Counts }
import ./scale { Scale }
import ./tally { Summary, Tally }

// Returns each pixel's value, row after row, and the counts of the cells. Neither axis may repeat a
// pixel.
pub fn shrink<N: Number>(
  grid: Grid<N>,
  across: Axis,
  down: Axis,
  summary: Summary,
  scale: Scale,
) -> (List<F64>, Counts) {
  require grid.has(across.span, down.span)
  require across.pixels <= across.span.size(), down.pixels <= down.span.size()

  var values = List.filled(across.pixels * down.pixels, 0.0)
  var by_row = List.filled(down.pixels, Counts {})
  parallel.each_index(down.pixels, y => {
    rows = down.covered_by(y)
    edit row_values = values.chunk(y, across.pixels)
    var counts = Counts {}
    for x in 0..across.pixels {
      columns = across.covered_by(x)
      var found = Tally {}
      for row in rows.start..rows.end {
        for column in columns.start..columns.end {
          value = grid.at(column, row)
          found = found.with_cell(value)
          counts.below += Int(value < scale.low)
          counts.above += Int(value > scale.high)
          counts.missing += Int(value.is_nan())
        }
      }

      row_values[x] = found.value(summary, grid, columns, rows)
    }

    by_row[y] = counts
  })

  var counts = Counts {}
  for part in by_row { counts = counts.plus(part) }
  (values, counts)
}

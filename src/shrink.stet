// Sums up the cells under each pixel, and counts those that aren't on the scale, on all cores.
//
// The work is cut up by its shape alone, so a mean is the same on any number of cores.

import parallel
import ./axis { Axis, Span }
import ./blocks { block_size }
import ./cells { Grid }
import ./paint { Counts }
import ./scale { Scale }
import ./tally { Summary, Tally }
import ./tile { Tallied, max_width }

// Returns each pixel's value, row after row, and the counts of the cells. Neither axis may repeat a
// pixel.
pub fn shrink<N: Number>(
  grid: Grid<N>,
  across: Axis,
  down: Axis,
  summary: Summary,
  scale: Scale,
) -> (List<F64>, Counts) {
  require grid.has(across.span, down.span)
  require across.pixels <= across.span.size(), down.pixels <= down.span.size()

  edges = List.filled_by(across.pixels + 1, x => across.edge(x))
  var values = List.filled(across.pixels * down.pixels, 0.0)
  var by_row = List.filled(down.pixels, Counts {})
  parallel.each_index(down.pixels, y => {
    edit row_values = values.chunk(y, across.pixels)
    by_row[y] = shrink_row(grid, edges, down.covered_by(y), summary, scale, edit row_values)
  })

  (values, total(by_row))
}

// Sums up a row of pixels, in runs that are about as wide as a tile.
fn shrink_row<N: Number>(
  grid: Grid<N>,
  edges: [Size],
  rows: Span,
  summary: Summary,
  scale: Scale,
  edit values: [F64],
) -> Counts {
  require edges.size == values.size + 1

  run_size = max(1, max_width * values.size / (edges[values.size] - edges[0]))
  var by_run = List.filled(values.size.ceil_div(run_size), Counts {})
  parallel.each_index(by_run.size, i => {
    edit run = values.chunk_up_to(i, run_size)
    run_edges = edges[i * run_size..i * run_size + run.size + 1]
    by_run[i] = shrink_run(grid, run_edges, rows, summary, scale, edit run)
  })

  total(by_run)
}

fn shrink_run<N: Number>(
  grid: Grid<N>,
  edges: [Size],
  rows: Span,
  summary: Summary,
  scale: Scale,
  edit values: [F64],
) -> Counts {
  require edges.size == values.size + 1

  found = tally_run(grid, edges, rows, scale)
  for x, pixel in found.pixels {
    values[x] = pixel.value(summary, grid, Span { start: edges[x], end: edges[x + 1] }, rows)
  }

  found.counts
}

// Cuts a run's cells in half until they fit a tile, so that even one pixel can use every core.
// allow(may-not-terminate): each call has half of the rows or half of the columns.
fn tally_run<N: Number>(grid: Grid<N>, edges: [Size], rows: Span, scale: Scale) -> Tallied {
  columns = Span { start: edges[0], end: edges[edges.size - 1] }
  is_too_wide = columns.size() > max_width and rows.size() > 1
  if not is_too_wide and columns.size() * rows.size() <= block_size {
    return tile.tally_tile(grid, edges, rows, scale)
  }

  (first, second) = if columns.size() <= max_width {
    (top, bottom) = rows.halves()
    parallel.both_complete(
      () => tally_run(grid, edges, top, scale),
      () => tally_run(grid, edges, bottom, scale),
    )
  } else {
    if edges.size != 2 { panic("only a lone pixel is wider than a tile") }
    (left, right) = columns.halves()
    parallel.both_complete(
      () => tally_run(grid, [left.start, left.end], rows, scale),
      () => tally_run(grid, [right.start, right.end], rows, scale),
    )
  }

  Tallied {
    pixels: List.filled_by(first.pixels.size, x => first.pixels[x].plus(second.pixels[x])),
    counts: first.counts.plus(second.counts),
  }
}

fn total(parts: [Counts]) -> Counts {
  var counts = Counts {}
  for part in parts { counts = counts.plus(part) }
  counts
}

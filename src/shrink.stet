// Sums up the cells under each pixel, and counts those that aren't on the scale, on all cores.
//
// The work is cut up by its shape alone, so a mean is the same on any number of cores.

part proofs/shrink

import parallel
import ./area_counts { a_count_adds_across, are_counts_of, counts_add_across, counts_add_down }
import ./axis { Axis, Span }
import ./blocks { block_size }
import ./counts { Counts, is_sum, total }
import ./grid { Area, Grid, area_of }
import ./scale { Scale }
import ./tally { Summary, is_summary_of, is_tally_of, tallies_add_up }
import ./tile { Tallied, are_edges, is_tallied, max_width }

// Each band holds a tally for each of its run's pixels, so a run has only a few.
const max_bands = 16

// The cells that a pixel covers.
pub spec fn area_under(across: Axis, x: Int, down: Axis, y: Int) -> Area {
  Area {
    left: across.start_of(x),
    right: across.end_of(x),
    top: down.start_of(y),
    bottom: down.end_of(y),
  }
}

// Returns each pixel's value, row after row, and the counts of the cells. Neither axis may repeat a
// pixel.
pub fn shrink<N: Number>(
  grid: Grid<N>,
  across: Axis,
  down: Axis,
  summary: Summary,
  scale: Scale,
) -> (List<F64>, Counts) {
  require grid.has(across.span, down.span)
  require across.pixels <= across.span.size(), down.pixels <= down.span.size()

  spec whole = area_of(across.span.start, across.span.end, down.span)

  claim result.0.size == across.pixels * down.pixels
  claim every y in 0..down.pixels {
    every x in 0..across.pixels {
      is_summary_of(result.0[y * across.pixels + x], summary, grid, area_under(across, x, down, y))
    }
  }

  claim are_counts_of(result.1, grid, whole, scale)

  edges = List.filled_by(across.pixels + 1, x => across.edge(x))
  proof {
    axis.edges_rise(across)
    axis.edges_rise(down)
  }

  prove every x in 0..edges.size { edges[x] == across.start_of(x) }
  prove are_edges(edges)
  var values = List.filled(across.pixels * down.pixels, 0.0)
  var by_row = List.filled(down.pixels, Counts {})
  parallel.each_index(down.pixels, y => {
    invariant every i in 0..y * across.pixels {
      is_value_at(i, values[i], summary, grid, across, down)
    }

    invariant every j in 0..y {
      are_counts_of(by_row[j], grid, row_of(whole, down, j), scale)
    }

    edit row_values = values.chunk(y, across.pixels)
    by_row[y] = shrink_row(grid, edges, down.covered_by(y), summary, scale, edit row_values)
    proof a_row_has_its_values(row_values, y, summary, grid, edges, across, down)
  })

  proof {
    values_are_in_order(values, summary, grid, across, down)
    first_rows_add_up(by_row, down.pixels, grid, whole, down, scale)
  }

  (values, total(by_row))
}

// Sums up a row of pixels, in runs that are about as wide as a tile.
fn shrink_row<N: Number>(
  grid: Grid<N>,
  edges: [Size],
  rows: Span,
  summary: Summary,
  scale: Scale,
  edit values: [F64],
) -> Counts {
  require edges.size == values.size + 1
  proved require are_edges(edges)

  claim are_summaries(values, summary, grid, edges, rows.start, rows.end)
  claim are_counts_of(result, grid, area_of(edges[0], edges[values.size], rows), scale)

  run_size = max(1, max_width * values.size / (edges[values.size] - edges[0]))
  var by_run = List.filled(values.size.ceil_div(run_size), Counts {})
  parallel.each_index(by_run.size, i => {
    invariant every x in 0..min(i * run_size, values.size) {
      is_summary_of(values[x], summary, grid, area_of(edges[x], edges[x + 1], rows))
    }

    invariant every j in 0..i {
      are_counts_of(
        by_run[j],
        grid,
        area_of(run_edge(edges, j, run_size), run_edge(edges, j + 1, run_size), rows),
        scale,
      )
    }

    edit run = values.chunk_up_to(i, run_size)
    run_edges = edges[i * run_size..i * run_size + run.size + 1]
    prove are_edges(run_edges)
    by_run[i] = shrink_run(grid, run_edges, rows, summary, scale, edit run)
  })

  proof first_runs_add_up(by_run, by_run.size, run_size, grid, edges, rows, scale)
  total(by_run)
}

fn shrink_run<N: Number>(
  grid: Grid<N>,
  edges: [Size],
  rows: Span,
  summary: Summary,
  scale: Scale,
  edit values: [F64],
) -> Counts {
  require edges.size == values.size + 1
  proved require are_edges(edges)

  claim are_summaries(values, summary, grid, edges, rows.start, rows.end)
  claim are_counts_of(result, grid, area_of(edges[0], edges[values.size], rows), scale)

  found = tally_bands(grid, edges, rows, scale)
  for x, pixel in found.pixels {
    invariant are_summaries(values[..x], summary, grid, edges, rows.start, rows.end)

    values[x] = pixel.value(summary, grid, Span { start: edges[x], end: edges[x + 1] }, rows)
  }

  found.counts
}

// Shares a tall run's rows among the cores, since there may be few other runs.
fn tally_bands<N: Number>(grid: Grid<N>, edges: [Size], rows: Span, scale: Scale) -> Tallied {
  proved require are_edges(edges)

  claim is_tallied(result, grid, edges, rows, scale)

  blocks = (edges[edges.size - 1] - edges[0]) * rows.size() / block_size
  band_count = min(min(blocks / 4, max_bands), rows.size())
  if band_count <= 1 { return tally_run(grid, edges, rows, scale) }

  bands = Axis { span: rows, pixels: band_count }
  proof axis.edges_rise(bands)
  by_band = parallel.filled_by(band_count, i => tally_run(grid, edges, bands.covered_by(i), scale))
  var found = by_band[0]
  for i in 1..band_count {
    invariant is_tallied(found, grid, edges, Span { ..rows, end: bands.edge(i) }, scale)

    next = joined(found, by_band[i])
    proof halves_stack(
      next,
      found,
      by_band[i],
      grid,
      edges,
      Span { ..rows, end: bands.edge(i) },
      bands.covered_by(i),
      scale,
    )
    found = next
  }

  found
}

// Cuts a run's cells in half until they fit a tile.
// allow(may-not-terminate): each call has half of the rows or half of the columns.
fn tally_run<N: Number>(grid: Grid<N>, edges: [Size], rows: Span, scale: Scale) -> Tallied {
  proved require are_edges(edges)

  claim is_tallied(result, grid, edges, rows, scale)

  columns = Span { start: edges[0], end: edges[edges.size - 1] }
  is_too_wide = columns.size() > max_width and rows.size() > 1
  if not is_too_wide and columns.size() * rows.size() <= block_size {
    return tile.tally_tile(grid, edges, rows, scale)
  }

  if columns.size() <= max_width {
    (top, bottom) = rows.halves()
    (first, second) = (tally_run(grid, edges, top, scale), tally_run(grid, edges, bottom, scale))
    whole = joined(first, second)
    proof halves_stack(whole, first, second, grid, edges, top, bottom, scale)
    return whole
  }

  if edges.size != 2 { panic("only a lone pixel is wider than a tile") }
  (left, right) = columns.halves()
  first = tally_run(grid, [left.start, left.end], rows, scale)
  second = tally_run(grid, [right.start, right.end], rows, scale)
  proof halves_adjoin(first, second, grid, left, right, rows, scale)
  joined(first, second)
}

// Joins two parts of the same pixels.
fn joined(first: Tallied, second: Tallied) -> Tallied {
  claim is_join_of(result, first, second)

  Tallied {
    pixels: List.filled_by(first.pixels.size, x => first.pixels[x].plus(second.pixels[x])),
    counts: first.counts.plus(second.counts),
  }
}

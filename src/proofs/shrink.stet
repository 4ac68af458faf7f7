// Why the values and the counts are right if those of each row, run and tile are.

part of shrink

// Whether each value is the summary of these rows, from its edge up to the next.
spec fn are_summaries<N: Number>(
  values: [F64],
  summary: Summary,
  grid: Grid<N>,
  edges: [Int],
  top: Int,
  bottom: Int,
) -> Bool {
  values.size < edges.size and every x, value in values {
    is_summary_of(value, summary, grid, Area { left: edges[x], right: edges[x + 1], top, bottom })
  }
}

// Whether a value is that of the pixel that comes `at` this place, counting row after row.
spec fn is_value_at<N: Number>(
  at: Int,
  value: F64,
  summary: Summary,
  grid: Grid<N>,
  across: Axis,
  down: Axis,
) -> Bool {
  opaque

  is_summary_of(
    value,
    summary,
    grid,
    area_under(across, at % across.pixels, down, at / across.pixels),
  )
}

proof fn a_row_has_its_values<N: Number>(
  row: [F64],
  y: Int,
  summary: Summary,
  grid: Grid<N>,
  edges: [Int],
  across: Axis,
  down: Axis,
) {
  spec start = y * across.pixels

  require y >= 0, row.size == across.pixels, edges.size == across.pixels + 1, are_edges(edges)
  require every x in 0..edges.size { edges[x] == across.start_of(x) }
  require are_summaries(row, summary, grid, edges, down.start_of(y), down.end_of(y))

  claim every at in start..start + row.size {
    is_value_at(at, row[at - start], summary, grid, across, down)
  }
}

proof fn values_are_in_order<N: Number>(
  values: [F64],
  summary: Summary,
  grid: Grid<N>,
  across: Axis,
  down: Axis,
) {
  require values.size == across.pixels * down.pixels
  require every at, value in values { is_value_at(at, value, summary, grid, across, down) }

  claim every y in 0..down.pixels {
    every x in 0..across.pixels {
      is_summary_of(values[y * across.pixels + x], summary, grid, area_under(across, x, down, y))
    }
  }
}

// Whether the parts' counts add up to an area's.
spec fn add_up_to<N: Number>(parts: [Counts], grid: Grid<N>, area: Area, scale: Scale) -> Bool {
  parts.sum(part => part.below) == grid.count(area, value => value < scale.low)
    and parts.sum(part => part.above) == grid.count(area, value => value > scale.high)
    and parts.sum(part => part.missing) == grid.count(area, value => value.is_nan())
}

// The part of an area that a row of pixels covers.
spec fn row_of(whole: Area, down: Axis, y: Int) -> Area {
  Area { ..whole, top: down.start_of(y), bottom: down.start_of(y + 1) }
}

proof fn first_rows_add_up<N: Number>(
  by_row: [Counts],
  count: Int,
  grid: Grid<N>,
  whole: Area,
  down: Axis,
  scale: Scale,
) {
  spec area = Area { ..whole, top: down.start_of(0), bottom: down.start_of(count) }

  require 0 <= count <= by_row.size <= down.pixels <= down.span.size()
  require every y, part in by_row { are_counts_of(part, grid, row_of(whole, down, y), scale) }
  decreases count

  claim add_up_to(by_row[..count], grid, area, scale)

  axis.edges_rise(down)
  if count > 0 {
    last = row_of(whole, down, count - 1)
    first_rows_add_up(by_row, count - 1, grid, whole, down, scale)
    unfold are_counts_of(by_row[count - 1], grid, last, scale)
    prove range_list(area.top, area.bottom)
      == range_list(area.top, last.top) + range_list(last.top, area.bottom)
  }
}

proof fn first_runs_add_up<N: Number>(
  by_run: [Counts],
  count: Int,
  run_size: Int,
  grid: Grid<N>,
  edges: [Int],
  rows: Span,
  scale: Scale,
) {
  spec area = area_of(run_edge(edges, 0, run_size), run_edge(edges, count, run_size), rows)

  require are_edges(edges), run_size >= 1, 0 <= count <= by_run.size
  require every i, part in by_run {
    are_counts_of(
      part,
      grid,
      area_of(run_edge(edges, i, run_size), run_edge(edges, i + 1, run_size), rows),
      scale,
    )
  }

  decreases count

  claim add_up_to(by_run[..count], grid, area, scale)

  if count > 0 {
    middle = run_edge(edges, count - 1, run_size)
    first_runs_add_up(by_run, count - 1, run_size, grid, edges, rows, scale)
    a_count_adds_across(grid, area, middle, value => value < scale.low)
    a_count_adds_across(grid, area, middle, value => value > scale.high)
    a_count_adds_across(grid, area, middle, value => value.is_nan())
  }
}

// The column where a run starts. The last run may be short.
spec fn run_edge(edges: [Int], run: Int, run_size: Int) -> Int {
  edges.get(min(run * run_size, edges.size - 1)) else 0
}

spec fn is_join_of(whole: Tallied, first: Tallied, second: Tallied) -> Bool {
  whole.pixels.size == first.pixels.size
    and whole.pixels.size <= second.pixels.size
    and (every x, pixel in whole.pixels {
      identical(pixel, first.pixels[x].plus(second.pixels[x]))
    })
    and is_sum(whole.counts, first.counts, second.counts)
}

proof fn halves_stack<N: Number>(
  whole: Tallied,
  first: Tallied,
  second: Tallied,
  grid: Grid<N>,
  edges: [Int],
  top: Span,
  bottom: Span,
  scale: Scale,
) {
  spec rows = Span { start: top.start, end: max(top.end, bottom.end) }

  require top.end == bottom.start, is_join_of(whole, first, second)
  require is_tallied(first, grid, edges, top, scale), is_tallied(second, grid, edges, bottom, scale)

  claim is_tallied(whole, grid, edges, rows, scale)

  area = area_of(edges[0], edges[edges.size - 1], rows)
  counts_add_down(grid, area, first.counts, top.end, second.counts, bottom.end, scale)
  prove every x, pixel in whole.pixels {
    is_tally_of(pixel, grid, area_of(edges[x], edges[x + 1], rows))
  } by {
    (start, end) = (edges[x], edges[x + 1])
    tallies_add_up(
      grid,
      area_of(start, end, rows),
      area_of(start, end, top),
      first.pixels[x],
      area_of(start, end, bottom),
      second.pixels[x],
    )
  }
}

proof fn halves_adjoin<N: Number>(
  first: Tallied,
  second: Tallied,
  grid: Grid<N>,
  left: Span,
  right: Span,
  rows: Span,
  scale: Scale,
) {
  spec area = area_of(left.start, right.end, rows)

  require left.end == right.start
  require is_tallied(first, grid, [left.start, left.end], rows, scale)
  require is_tallied(second, grid, [right.start, right.end], rows, scale)

  claim is_tally_of(first.pixels[0].plus(second.pixels[0]), grid, area)
  claim every total: Counts {
    if is_sum(total, first.counts, second.counts) { are_counts_of(total, grid, area, scale) }
  }

  counts_add_across(grid, left.start, first.counts, left.end, second.counts, right.end, rows, scale)
}

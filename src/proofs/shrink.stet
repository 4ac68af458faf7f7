// Why a run's pixels are right if each of its parts is.

part of shrink

// Whether each value is the summary of these rows, from its edge up to the next.
spec fn are_summaries<N: Number>(
  values: [F64],
  summary: Summary,
  grid: Grid<N>,
  edges: [Int],
  top: Int,
  bottom: Int,
) -> Bool {
  values.size < edges.size and every x, value in values {
    is_summary_of(value, summary, grid, Area { left: edges[x], right: edges[x + 1], top, bottom })
  }
}

// The column where a run starts. The last run may be short.
spec fn run_edge(edges: [Int], run: Int, run_size: Int) -> Int {
  edges.get(min(run * run_size, edges.size - 1)) else 0
}

spec fn is_join_of(whole: Tallied, first: Tallied, second: Tallied) -> Bool {
  whole.pixels.size == first.pixels.size
    and whole.pixels.size <= second.pixels.size
    and (every x, pixel in whole.pixels {
      identical(pixel, first.pixels[x].plus(second.pixels[x]))
    })
    and is_sum(whole.counts, first.counts, second.counts)
}

proof fn halves_stack<N: Number>(
  whole: Tallied,
  first: Tallied,
  second: Tallied,
  grid: Grid<N>,
  edges: [Int],
  top: Span,
  bottom: Span,
  scale: Scale,
) {
  spec rows = Span { start: top.start, end: max(top.end, bottom.end) }

  require top.end == bottom.start, is_join_of(whole, first, second)
  require is_tallied(first, grid, edges, top, scale), is_tallied(second, grid, edges, bottom, scale)

  claim is_tallied(whole, grid, edges, rows, scale)

  area = area_of(edges[0], edges[edges.size - 1], rows)
  counts_add_down(grid, area, first.counts, top.end, second.counts, bottom.end, scale)
  prove every x, pixel in whole.pixels {
    is_tally_of(pixel, grid, area_of(edges[x], edges[x + 1], rows))
  } by {
    (start, end) = (edges[x], edges[x + 1])
    tallies_add_up(
      grid,
      area_of(start, end, rows),
      area_of(start, end, top),
      first.pixels[x],
      area_of(start, end, bottom),
      second.pixels[x],
    )
  }
}

proof fn halves_adjoin<N: Number>(
  first: Tallied,
  second: Tallied,
  grid: Grid<N>,
  left: Span,
  right: Span,
  rows: Span,
  scale: Scale,
) {
  spec area = area_of(left.start, right.end, rows)

  require left.end == right.start
  require is_tallied(first, grid, [left.start, left.end], rows, scale)
  require is_tallied(second, grid, [right.start, right.end], rows, scale)

  claim is_tally_of(first.pixels[0].plus(second.pixels[0]), grid, area)
  claim every total: Counts {
    if is_sum(total, first.counts, second.counts) { are_counts_of(total, grid, area, scale) }
  }

  counts_add_across(grid, left.start, first.counts, left.end, second.counts, right.end, rows, scale)
  tallies_add_up(
    grid,
    area,
    Area { ..area, right: left.end },
    first.pixels[0],
    Area { ..area, left: left.end },
    second.pixels[0],
  )
}

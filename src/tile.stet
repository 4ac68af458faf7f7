// Tallies and counts a tile of cells with vector code, reading each cell once.
//
// The order of the additions depends only on the tile's shape, so a mean is the same on any
// processor.

part proofs/tile

import cpu/simd512
import ./area_counts { are_counts_of, counts_add_across, counts_add_down, nothing_has_no_counts }
import ./axis { Span }
import ./blocks { prefetch_distance }
import ./counts { Counts, is_counted }
import ./grid { Area, Grid, area_of }
import ./scale { Scale }
import ./tally { Tally, is_tally_of }

// The number of cells that are tallied at once.
const lanes = 16

// A tile is at most this many columns wide, unless it's a single row.
pub const max_width = 1024

// A tally for each of a run of pixels, and the counts of all their cells.
pub data Tallied { pixels: List<Tally>, counts: Counts }

pub spec fn are_edges(edges: [Int]) -> Bool {
  edges.size >= 2 and every j in 0..edges.size {
    every i in 0..j { edges[i] < edges[j] }
  }
}

pub spec fn is_tallied<N: Number>(
  found: Tallied,
  grid: Grid<N>,
  edges: [Int],
  rows: Span,
  scale: Scale,
) -> Bool {
  edges.size == found.pixels.size + 1
    and (every x, pixel in found.pixels {
      is_tally_of(pixel, grid, area_of(edges[x], edges[x + 1], rows))
    })
    and are_counts_of(found.counts, grid, area_of(edges[0], edges[edges.size - 1], rows), scale)
}

// Tallies these rows of a run of pixels. Each pixel's columns run from its edge up to the next one.
pub fn tally_tile<N: Number>(grid: Grid<N>, edges: [Size], rows: Span, scale: Scale) -> Tallied {
  proved require are_edges(edges)

  claim is_tallied(result, grid, edges, rows, scale)

  columns = Span { start: edges[0], end: edges[edges.size - 1] }
  pixel_count = edges.size - 1
  if rows.size() == 1 and columns.size() >= 4 * lanes * pixel_count {
    return tally_row(grid, edges, rows, scale)
  }

  // Going down the columns first fills the vectors, however narrow the pixels are.
  var by_column = Tallies<max_width> {}
  counts = tally_columns(grid, columns, rows, scale, edit by_column)
  pixels = List.filled_by(pixel_count, x => {
    by_column.joined(edges[x] - columns.start, edges[x + 1] - columns.start)
  })

  prove every x, pixel in pixels {
    is_tally_of(pixel, grid, area_of(edges[x], edges[x + 1], rows))
  } by {
    tile = area_of(columns.start, columns.end, rows)
    columns_make_a_pixel(pixel, by_column, grid, tile, edges[x], edges[x + 1])
  }

  Tallied { pixels, counts }
}

// Tallies a single row of wide pixels, each of which fills vectors by itself.
fn tally_row<N: Number>(grid: Grid<N>, edges: [Size], rows: Span, scale: Scale) -> Tallied {
  proved require are_edges(edges), rows.size() == 1

  claim is_tallied(result, grid, edges, rows, scale)

  proof nothing_has_no_counts(grid, area_of(edges[0], edges[0], rows), scale)
  var pixels = List<Tally>(), counts = Counts {}
  for x in 0..edges.size - 1 {
    invariant pixels.size == x
    invariant every i in 0..x {
      is_tally_of(pixels[i], grid, area_of(edges[i], edges[i + 1], rows))
    }

    invariant are_counts_of(counts, grid, area_of(edges[0], edges[x], rows), scale)

    line = grid.run(edges[x], rows.start, edges[x + 1] - edges[x])
    (pixel, counted) = tally_line(line, scale)
    proof {
      a_line_is_a_row(line, grid, area_of(edges[x], edges[x + 1], rows), scale)
      counts_add_across(grid, edges[0], counts, edges[x], counted, edges[x + 1], rows, scale)
    }

    pixels.push(pixel)
    counts = counts.plus(counted)
  }

  Tallied { pixels, counts }
}

// Gives each column a tally of its own.
simd fn tally_columns<N: Number>(
  grid: Grid<N>,
  columns: Span,
  rows: Span,
  scale: Scale,
  edit by_column: Tallies<max_width>,
) -> Counts {
  require columns.size() <= max_width

  spec left = columns.start

  claim are_columns(by_column, columns.size(), grid, left, rows.start, rows.end)
  claim are_counts_of(result, grid, area_of(left, columns.end, rows), scale)

  simd512.enable()
  proof nothing_has_no_counts(grid, area_of(left, left, rows), scale)
  groups = columns.size() / lanes
  var counts = Counts {}
  for i in 0..groups {
    invariant are_columns(by_column, i * lanes, grid, left, rows.start, rows.end)
    invariant are_counts_of(counts, grid, area_of(left, left + i * lanes, rows), scale)

    column = columns.start + i * lanes
    (group, counted) = tally_group(grid, column, rows, scale)
    for k in 0..lanes {
      invariant are_columns(by_column, i * lanes + k, grid, left, rows.start, rows.end)

      by_column.set(i * lanes + k, group.at(k))
    }

    proof counts_add_across(grid, left, counts, column, counted, column + lanes, rows, scale)
    counts = counts.plus(counted)
  }

  // The columns that are left over may be all of a tall grid, so they fill vectors lengthwise.
  var line = List.filled(rows.size(), 0.0)
  for at in groups * lanes..columns.size() {
    invariant are_columns(by_column, at, grid, left, rows.start, rows.end)
    invariant are_counts_of(counts, grid, area_of(left, left + at, rows), scale)

    column = columns.start + at
    for i in 0..line.size {
      invariant every j in 0..i { identical(line[j], grid.cell(column, rows.start + j)) }

      line[i] = grid.at(column, rows.start + i)
    }

    (found, counted) = tally_line(line, scale)
    proof {
      a_line_is_a_column(line, grid, area_of(column, column + 1, rows), scale)
      counts_add_across(grid, left, counts, column, counted, column + 1, rows, scale)
    }

    by_column.set(at, found)
    counts = counts.plus(counted)
  }

  counts
}

// Tallies `lanes` columns side by side.
inline fn tally_group<N: Number>(
  grid: Grid<N>,
  left: Size,
  rows: Span,
  scale: Scale,
) -> (Tallies<lanes>, Counts) {
  spec area = area_of(left, left + lanes, rows)

  claim are_columns(result.0, lanes, grid, left, rows.start, rows.end)
  claim are_counts_of(result.1, grid, area, scale)

  proof nothing_has_no_counts(grid, Area { ..area, bottom: area.top }, scale)
  var group = Tallies<lanes> {}, counts = Counts {}
  for row in rows.start..rows.end {
    invariant are_columns(group, lanes, grid, left, rows.start, row)
    invariant are_counts_of(counts, grid, Area { ..area, bottom: row }, scale)

    for k in 0..lanes by 8 {
      grid.cells.prefetch(row * grid.width + left + prefetch_distance + k)
    }

    values = load(grid.run(left, row, lanes))
    counted = count(values, scale)
    proof {
      a_line_is_a_row(values[..], grid, Area { ..area, top: row, bottom: row + 1 }, scale)
      counts_add_down(grid, area, counts, row, counted, row + 1, scale)
    }

    spec before = group
    group.add(values)
    prove every k in 0..lanes {
      is_tally_of(group.at(k), grid, Area {
        left: left + k,
        right: left + k + 1,
        top: rows.start,
        bottom: row + 1,
      })
    } by {
      a_cell_joins_its_column(before.at(k), grid, Area {
        left: left + k,
        right: left + k + 1,
        top: rows.start,
        bottom: row,
      })
    }

    counts = counts.plus(counted)
  }

  (group, counts)
}

simd fn tally_line<N: Number>(line: [N], scale: Scale) -> (Tally, Counts) {
  claim is_line_tally(result.0, line)
  claim is_counted(result.1, line, scale.low, scale.high)

  simd512.enable()
  var found = Tally {}, counts = Counts {}
  steps = line.size / lanes
  if steps > 0 {
    var group = Tallies<lanes> {}
    for step in 0..steps {
      invariant every k in 0..lanes { is_drawn_from(group.at(k), line) }
      invariant every i in 0..step * lanes {
        not F64(line[i]) < group.lowest[i % lanes] and not F64(line[i]) > group.highest[i % lanes]
      }

      invariant is_counted(counts, line[..step * lanes], scale.low, scale.high)

      values = load(line[step * lanes..step * lanes + lanes])
      group.add(values)
      counts = counts.plus(count(values, scale))
    }

    found = group.joined(0, lanes)
  }

  for i in steps * lanes..line.size {
    invariant is_drawn_from(found, line)
    invariant every j in 0..i {
      not F64(line[j]) < found.lowest and not F64(line[j]) > found.highest
    }

    invariant is_counted(counts, line[..i], scale.low, scale.high)

    value = F64(line[i])
    found = found.with_cell(value)
    counts.below += Int(value < scale.low)
    counts.above += Int(value > scale.high)
    counts.missing += Int(value.is_nan())
  }

  (found, counts)
}

// Several tallies side by side, so that each field fills vectors of its own.
type Tallies<n> {
  lowest: [F64; n] = [F64.infinity(); n],
  highest: [F64; n] = [-F64.infinity(); n],
  sum: [F64; n] = [0.0; n],
  count: [F64; n] = [0.0; n],
}

inline fn Tallies.at(self, k: Int) -> Tally {
  Tally { lowest: @lowest[k], highest: @highest[k], sum: @sum[k], count: @count[k] }
}

inline fn Tallies.set(edit self, k: Int, lane: Tally) {
  claim every j in 0..n {
    identical(@at(j), if j == k { lane } else { (old self).at(j) })
  }

  @lowest[k] = lane.lowest
  @highest[k] = lane.highest
  @sum[k] = lane.sum
  @count[k] = lane.count
}

inline fn Tallies.add(edit self, values: [F64; n]) {
  claim every k in 0..n { identical(@at(k), (old self).at(k).with_cell(values[k])) }

  for k in 0..n {
    invariant every j in 0..n {
      identical(
        @at(j),
        if j < k { (old self).at(j).with_cell(values[j]) } else { (old self).at(j) },
      )
    }

    @set(k, @at(k).with_cell(values[k]))
  }
}

inline fn Tallies.joined(self, start: Size, end: Size) -> Tally {
  require start <= end <= n

  claim is_join_of(result, self, start, end)

  var whole = Tally {}
  for k in start..end {
    invariant is_join_of(whole, self, start, k)

    whole = whole.plus(@at(k))
  }

  whole
}

inline fn load<N: Number>(run: [N]) -> [F64; lanes] {
  require run.size == lanes

  claim every k in 0..lanes { identical(result[k], F64(run[k])) }

  var values = [0.0; lanes]
  for k in 0..lanes { values[k] = F64(run[k]) }
  values
}

inline fn count(values: [F64; lanes], scale: Scale) -> Counts {
  Counts {
    below: values.count(value => value < scale.low),
    above: values.count(value => value > scale.high),
    missing: values.count(value => value.is_nan()),
  }
}

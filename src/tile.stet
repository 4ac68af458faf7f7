// Tallies and counts a tile of cells with vector code, reading each cell once.
//
// The order of the additions depends only on the tile's shape, so a mean is the same on any
// processor.

import cpu/simd512
import ./axis { Span }
import ./blocks { prefetch_distance }
import ./cells { Grid }
import ./paint { Counts }
import ./scale { Scale }
import ./tally { Tally }

// The number of cells that are tallied at once.
const lanes = 16

// A tile is at most this many columns wide, unless it's a single row.
pub const max_width = 1024

// A tally for each of a run of pixels, and the counts of all their cells.
pub data Tallied { pixels: List<Tally>, counts: Counts }

// Tallies these rows of a run of pixels. Each pixel's columns run from its edge up to the next one.
pub fn tally_tile<N: Number>(grid: Grid<N>, edges: [Size], rows: Span, scale: Scale) -> Tallied {
  columns = Span { start: edges[0], end: edges[edges.size - 1] }
  pixel_count = edges.size - 1
  if rows.size() == 1 and columns.size() >= 4 * lanes * pixel_count {
    return tally_row(grid, edges, rows.start, scale)
  }

  // Going down the columns first fills the vectors, however narrow the pixels are.
  var by_column = Tallies<max_width> {}
  counts = tally_columns(grid, columns, rows, scale, edit by_column)
  pixels = List.filled_by(pixel_count, x => {
    by_column.joined(edges[x] - columns.start, edges[x + 1] - columns.start)
  })

  Tallied { pixels, counts }
}

// Tallies a single row of wide pixels, each of which fills vectors by itself.
fn tally_row<N: Number>(grid: Grid<N>, edges: [Size], row: Size, scale: Scale) -> Tallied {
  var pixels = List<Tally>(), counts = Counts {}
  for x in 0..edges.size - 1 {
    (pixel, counted) = tally_line(grid.run(edges[x], row, edges[x + 1] - edges[x]), scale)
    pixels.push(pixel)
    counts = counts.plus(counted)
  }

  Tallied { pixels, counts }
}

// Gives each column a tally of its own.
simd fn tally_columns<N: Number>(
  grid: Grid<N>,
  columns: Span,
  rows: Span,
  scale: Scale,
  edit by_column: Tallies<max_width>,
) -> Counts {
  require columns.size() <= max_width

  simd512.enable()
  groups = columns.size() / lanes
  var counts = Counts {}
  for i in 0..groups {
    (group, counted) = tally_group(grid, columns.start + i * lanes, rows, scale)
    for k in 0..lanes { by_column.set(i * lanes + k, group.at(k)) }
    counts = counts.plus(counted)
  }

  // The columns that are left over may be all of a tall grid, so they fill vectors lengthwise.
  var line = List.filled(rows.size(), 0.0)
  for at in groups * lanes..columns.size() {
    for i in 0..line.size { line[i] = grid.at(columns.start + at, rows.start + i) }
    (column, counted) = tally_line(line, scale)
    by_column.set(at, column)
    counts = counts.plus(counted)
  }

  counts
}

// Tallies `lanes` columns side by side.
inline fn tally_group<N: Number>(
  grid: Grid<N>,
  left: Size,
  rows: Span,
  scale: Scale,
) -> (Tallies<lanes>, Counts) {
  var group = Tallies<lanes> {}, counts = Counts {}
  for row in rows.start..rows.end {
    for k in 0..lanes by 8 {
      grid.cells.prefetch(row * grid.width + left + prefetch_distance + k)
    }

    values = load(grid.run(left, row, lanes))
    group.add(values)
    counts = counts.plus(count(values, scale))
  }

  (group, counts)
}

simd fn tally_line<N: Number>(line: [N], scale: Scale) -> (Tally, Counts) {
  simd512.enable()
  var found = Tally {}, counts = Counts {}
  steps = line.size / lanes
  if steps > 0 {
    var group = Tallies<lanes> {}
    for step in 0..steps {
      values = load(line[step * lanes..step * lanes + lanes])
      group.add(values)
      counts = counts.plus(count(values, scale))
    }

    found = group.joined(0, lanes)
  }

  for i in steps * lanes..line.size {
    value = F64(line[i])
    found = found.with_cell(value)
    counts.below += Int(value < scale.low)
    counts.above += Int(value > scale.high)
    counts.missing += Int(value.is_nan())
  }

  (found, counts)
}

// Several tallies side by side, so that each field fills vectors of its own.
type Tallies<n> {
  lowest: [F64; n] = [F64.infinity(); n],
  highest: [F64; n] = [-F64.infinity(); n],
  sum: [F64; n] = [0.0; n],
  count: [F64; n] = [0.0; n],
}

inline fn Tallies.at(self, k: Int) -> Tally {
  Tally { lowest: @lowest[k], highest: @highest[k], sum: @sum[k], count: @count[k] }
}

inline fn Tallies.set(edit self, k: Int, lane: Tally) {
  @lowest[k] = lane.lowest
  @highest[k] = lane.highest
  @sum[k] = lane.sum
  @count[k] = lane.count
}

inline fn Tallies.add(edit self, values: [F64; n]) {
  for k in 0..n { @set(k, @at(k).with_cell(values[k])) }
}

inline fn Tallies.joined(self, start: Size, end: Size) -> Tally {
  require end <= n

  var whole = Tally {}
  for k in start..end { whole = whole.plus(@at(k)) }
  whole
}

inline fn load<N: Number>(run: [N]) -> [F64; lanes] {
  require run.size == lanes

  var values = [0.0; lanes]
  for k in 0..lanes { values[k] = F64(run[k]) }
  values
}

inline fn count(values: [F64; lanes], scale: Scale) -> Counts {
  Counts {
    below: values.count(value => value < scale.low),
    above: values.count(value => value > scale.high),
    missing: values.count(value => value.is_nan()),
  }
}

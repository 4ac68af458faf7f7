import random { Rng }
import ./axis { Span }
import ./plain_view
import /test/helpers { nan }

fn any_axis(size: Size, edit rng: Rng) -> Axis {
  start = if rng.chance(0.5) { 0 } else { rng.below(size) }
  end = if rng.chance(0.5) { size } else { start + 1 + rng.below(size - start) }
  pixels = 1 + rng.below(min(end - start, [3, 30, 3000][rng.below(3)]))
  Axis { span: Span { start, end }, pixels }
}

fn expect_plain_answer(grid: Grid<F64>, across: Axis, down: Axis, summary: Summary, scale: Scale) {
  (values, counts) = shrink(grid, across, down, summary, scale)
  columns = (across.span.start, across.span.size())
  rows = (down.span.start, down.span.size())
  expect counts
    == plain_view.counts_of(plain_view.cells_in(grid.cells, grid.width, columns, rows), scale)

  expect values.size == across.pixels * down.pixels
  for i, value in values {
    under = plain_view.cells_in(
      grid.cells,
      grid.width,
      plain_view.covered(i % across.pixels, across.pixels, columns.0, columns.1),
      plain_view.covered(i / across.pixels, down.pixels, rows.0, rows.1),
    )

    expect plain_view.is_summary(value, summary, under)
  }
}

test "each value is the summary of its pixel's cells, and each cell is counted once" (seed: u32) {
  var rng = random.new(seed)
  (width, height) = (1 + rng.below(70), 1 + rng.below(20))
  scale = helpers.any_scale(edit rng)
  cells = helpers.cells_for(scale, width * height, edit rng)
  (across, down) = (any_axis(width, edit rng), any_axis(height, edit rng))
  expect_plain_answer(Grid { cells, width, height }, across, down, Summary.all[rng.below(3)], scale)
}

test "every way of cutting a grid into tiles gives the plain answer" {
  set_time_limit(120s)

  // These have several runs, a run that's too high, a pixel that's too wide, a row that's too long,
  // a row of wide pixels, too few columns for a vector, and enough rows for two bands.
  (width, height, across, down) = each(
    (2100, 3, 700, 2),
    (530, 33, 9, 1),
    (2051, 3, 2, 1),
    (16_401, 1, 1, 1),
    (1300, 2, 13, 2),
    (3, 5500, 2, 1),
    (17, 7800, 2, 1),
  )

  var rng = random.new(width)
  cells = List.filled_by(width * height, _ => if rng.chance(0.1) { nan } else { rng.normal() })
  expect_plain_answer(
    Grid { cells, width, height },
    Axis { span: Span { start: 0, end: width }, pixels: across },
    Axis { span: Span { start: 0, end: height }, pixels: down },
    each(Summary.all),
    Scale.covering(:straight, -1.0, 2.0),
  )
}

test "a line of any length gives the plain answer, across or down" (seed: u32) {
  var rng = random.new(seed)
  size = 1 + rng.below(300)
  (width, height) = if rng.chance(0.5) { (size, 1) } else { (1, size) }
  scale = helpers.any_scale(edit rng)
  cells = helpers.cells_for(scale, size, edit rng)
  (across, down) = (any_axis(width, edit rng), any_axis(height, edit rng))
  expect_plain_answer(Grid { cells, width, height }, across, down, Summary.all[rng.below(3)], scale)
}

test "a row of several runs may have pixels of any width" (seed: u32) {
  var rng = random.new(seed)
  width = max_width + rng.below(2 * max_width)
  cells = List.filled_by(width * 2, _ => rng.normal())
  expect_plain_answer(
    Grid { cells, width, height: 2 },
    Axis { span: Span { start: 0, end: width }, pixels: 1 + rng.below(1 << rng.between(1, 10)) },
    Axis { span: Span { start: 0, end: 2 }, pixels: 1 },
    Summary.all[rng.below(3)],
    Scale.covering(:straight, -1.0, 2.0),
  )
}

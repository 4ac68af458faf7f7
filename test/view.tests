// Views, as a caller sees them.

import colors
import heatmap {
  BadShape, BadSize, BadWindow, Counts, Legend, Palette, Scale, Summary, View, Window, view,
}
import random
import ./helpers { grays, in_words, infinity, nan, navy_to_yellow, sunset, white }
import /src/plain_view

const eight = [1, 2, 3, 4, 5, 6, 7, 8]
const patchy = [nan, nan, nan, 4.0, -5.0, 6.0, 2.0, 99.0]

// Returns the pixels' values, with a slash between rows, once it has checked their colors.
fn shown(panel: View) -> Text {
  var rows = List<Text>()
  for y in 0..panel.picture.height {
    var row = List<Text>()
    for x in 0..panel.picture.width {
      value = (panel.tooltip(x, y) else panic("it's inside")).value
      expect panel.picture.pixel(x, y) == panel.legend.color_of(value)
      row.push(if value.is_nan() { "missing" } else { "{value}" })
    }

    rows.push(row.join(" "))
  }

  rows.join(" / ")
}

test "a pixel shows the summary of its cells, whether they're floats or whole numbers" {
  (summary, expected) =
    each((Summary.highest, "6 8"), (Summary.lowest, "1 3"), (Summary.mean, "3.5 5.5"))
  panel = if each(true, false) {
    view(eight, 4, 2, grays, 2, 1, summary)
  } else {
    view(eight.map(cell => F64(cell)), 4, 2, grays, 2, 1, summary)
  }

  expect shown(panel) == expected
  expect in_words(panel.legend.scale) == "straight 1 8"
}

test "a view may shrink one way and enlarge the other" {
  expect shown(view(eight, 4, 2, grays, 2, 4, :highest)) == "2 4 / 2 4 / 6 8 / 6 8"
  expect shown(view(eight, 4, 2, grays, 8, 1, :lowest)) == "1 1 2 2 3 3 4 4"
}

test "the cells needn't divide evenly among the pixels" {
  row = [10, 20, 30, 40, 50]
  panel = view(row, 5, 1, grays, 2, 1, :mean)
  expect shown(panel) == "15 40"
  expect panel.tooltip(1, 0)?.cells == Window { left: 2, top: 0, width: 3, height: 1 }
  expect shown(view(row, 5, 1, grays, 7, 1, each(Summary.all))) == "10 10 20 30 30 40 50"
}

test "a pixel is marked for its own value, and the counts are of cells" {
  scale = Scale.covering(:straight, 0.0, 10.0)
  highest = view(patchy, 8, 1, grays, 4, 1, :highest, scale)
  expect shown(highest) == "missing 4 6 99" and highest.picture.pixel(3, 0) == grays.above

  lowest = view(patchy, 8, 1, grays, 4, 1, :lowest, scale)
  expect shown(lowest) == "missing 4 -5 2" and lowest.picture.pixel(2, 0) == grays.below

  mean = view(patchy, 8, 1, grays, 4, 1, :mean, scale)
  expect shown(mean) == "missing 4 0.5 50.5" and mean.picture.pixel(3, 0) == grays.above
  expect mean.picture.pixel(0, 0) == grays.missing

  (width, height) = each((4, 1), (16, 2))
  expect view(patchy, 8, 1, grays, width, height, each(Summary.all), scale).counts
    == Counts { below: 1, above: 1, missing: 3 }
}

test "a mean doesn't round past its cells, or overflow" {
  tenths = view([0.1, 0.1, 0.1], 3, 1, grays, 1, 1, :mean, Scale.covering(:straight, 0.0, 0.1))
  expect shown(tenths) == "0.1" and tenths.picture.pixel(0, 0) == white
  expect shown(view([1e308, 1.5e308], 2, 1, grays, 1, 1, :mean)) == "1.25e+308"
  expect shown(view([u16(65535), u16(65534)], 2, 1, grays, 1, 1, :mean)) == "65534.5"
}

test "a mean with an infinite cell is marked" {
  expect view([-infinity, 3.0], 2, 1, grays, 1, 1, :mean).picture.pixel(0, 0) == grays.below

  both = view([-infinity, infinity], 2, 1, grays, 1, 1, :mean)
  expect both.picture.pixel(0, 0) == grays.above and both.counts == Counts { below: 1, above: 1 }
}

test "a window has its own cells and counts, on the whole grid's scale" {
  summary = each(Summary.all)
  window = Window { left: 1, top: 1, width: 3, height: 1 }
  panel = view(eight, 4, 2, grays, 3, 1, summary, window: window)
  expect shown(panel) == "6 7 8" and in_words(panel.legend.scale) == "straight 1 8"
  expect panel.tooltip(0, 0)?.cells == Window { left: 1, top: 1, width: 1, height: 1 }

  scale = Scale.covering(:straight, 0.0, 10.0)
  expect view(patchy, 8, 1, grays, 3, 1, summary, scale, Window {
    ..window,
    left: 2,
    top: 0,
  }).counts == Counts { below: 1, missing: 1 }
}

test "the mean is the ordinary one on a logarithmic scale, which a zero anywhere rules out" {
  panel = view([1, 10, 100, 1000], 4, 1, grays, 2, 1, :mean)
  expect shown(panel) == "5.5 550" and in_words(panel.legend.scale) == "logarithmic 1 1000"

  window = each(none, Window { left: 1, top: 0, width: 4, height: 1 })
  with_zero = view([0, 1, 10, 100, 1000], 5, 1, grays, 2, 1, :mean, window: window)
  expect in_words(with_zero.legend.scale) == "straight 0 1000"
}

test "on a given logarithmic scale, a pixel of zero or less is marked below" {
  (summary, values, last) =
    each((Summary.highest, "0 100", "#ffff00"), (Summary.mean, "-2.5 55", "#dede11"))
  (palette, scale) = (Palette.new(navy_to_yellow), Scale.covering(:logarithmic, 1.0, 100.0))
  panel = view([0, -5, 10, 100], 4, 1, palette, 2, 1, summary, scale)
  expect shown(panel) == values and panel.counts == Counts { below: 2 }
  expect "{panel.picture.pixel(0, 0)} {panel.picture.pixel(1, 0)}" == "#3300cc {last}"
}

test "a point outside the picture has no tooltip" {
  (x, y) = each((-1, 0), (0, -1), (2, 0), (0, 3), (Int.max_value(), Int.min_value()))
  expect view(eight, 4, 2, grays, 2, 3, :mean).tooltip(x, y) is none
}

test "a picture is from 1 to 8,192 pixels each way" {
  size = each(0, -1, 8193, Int.max_value(), Int.min_value())
  expect view(eight, 4, 2, grays, size, 1, :mean) fails BadSize { height: 1, .. }
  expect view(eight, 4, 2, grays, 1, size, :mean) fails BadSize { width: 1, .. }
}

test "a picture may be as wide or as high as the limit" {
  expect view(eight, 4, 2, grays, 8192, 1, :highest).tooltip(8191, 0)?.value == 8.0
  expect view(eight, 4, 2, grays, 1, 8192, :lowest).tooltip(0, 8191)?.value == 5.0
}

test "a window has to have cells, and lie inside the grid" {
  (largest, least) = (Int.max_value(), Int.min_value())
  (start, size) =
    each((-1, 1), (0, 0), (2, -1), (2, 3), (4, 1), (1, largest), (largest, 1), (least, least))
  wide = Window { left: start, top: 0, width: size, height: 1 }
  expect view(eight, 4, 2, grays, 2, 1, :mean, window: wide) fails BadWindow { .. }

  high = Window { left: 0, top: start, width: 1, height: size }
  expect view(eight, 2, 4, grays, 2, 1, :mean, window: high) fails BadWindow { .. }
}

test "a view fails for a shape that doesn't match the cells" {
  (width, height) = each((3, 2), (-4, -2), (Int.max_value(), 8))
  expect view(eight, width, height, grays, 2, 1, :mean) fails BadShape { cells: 8, .. }
}

test "a view fails for a grid with no cells" {
  (width, height) = each((0, 0), (5, 0), (0, 5), (0, Int.max_value()))
  expect view(List<F64>(), width, height, grays, 2, 1, :mean) fails BadWindow { .. }
}

test "a view of an empty grid says that it has no cells, however wide it is" {
  width = each(72057594037927936, 72057594037927937, Int.max_value())
  expect heatmap.colorize(List<F64>(), width, 0, grays).picture.rgba.is_empty()

  _ = view(List<F64>(), width, 0, grays, 1, 1, :mean) catch BadWindow(refusal) {
    expect "{refusal}" == "a grid of {width} by 0 has no cells to view"
    return
  }

  panic("the view should fail")
}

test "no window on an empty grid of any shape can be viewed" (
  extent: Int,
  is_wide: Bool,
  window: Window?,
) {
  (width, height) = if is_wide { (extent, 0) } else { (0, extent) }
  if extent < 0 {
    expect view(List<F64>(), width, height, grays, 1, 1, :mean, none, window) fails BadShape { .. }
  } else {
    expect view(List<F64>(), width, height, grays, 1, 1, :mean, none, window) fails BadWindow { .. }
  }
}

test "a failure says what's wrong" {
  expect "{BadSize { width: 8193, height: 1 }}"
    == "a view's width and height must be from 1 to 8192, and got 8193 by 1"

  window = Window { left: 2, top: 0, width: 3, height: 1 }
  outside = BadWindow { window, grid_width: 4, grid_height: 2 }
  expect "{outside}" == "a window of 3 by 1 at column 2 and row 0 isn't inside a grid of 4 by 2"
  expect "{BadWindow { ..outside, grid_width: 0 }}" == "a grid of 0 by 2 has no cells to view"
  expect "{BadWindow { ..outside, window: Window { ..window, width: 0 } }}"
    == "a window of 0 by 1 has no cells to view"
}

fn refusal_of(width: Int, picture_width: Int) -> Text {
  window = Window { left: 9, top: 0, width: 1, height: 1 }
  _ = view([1, 2, 3, 4, 5, 6], width, 2, grays, picture_width, 1, :mean, none, window) catch e {
    return "{e}"
  }

  panic("the view should fail")
}

test "a view fails for its grid's shape first, then for its size, and then for its window" {
  expect refusal_of(4, 0) == "6 cells don't make a grid of 4 by 2"
  expect refusal_of(3, 0) == "a view's width and height must be from 1 to 8192, and got 0 by 1"
  expect refusal_of(3, 1)
    == "a window of 1 by 1 at column 9 and row 0 isn't inside a grid of 3 by 2"
}

fn is_same(a: Legend, b: Legend) -> Bool { a.scale.kind == b.scale.kind and a.ticks == b.ticks }

test "any view shows what the plain model does" (seed: u32) {
  var rng = random.new(seed)
  (width, height) = (1 + rng.below(30), 1 + rng.below(12))
  cells = helpers.any_cells(width * height, edit rng)
  (left, top) = (rng.below(width), rng.below(height))
  window = Window {
    left,
    top,
    width: 1 + rng.below(width - left),
    height: 1 + rng.below(height - top),
  }

  (across, down) = (1 + rng.below(2 * window.width), 1 + rng.below(2 * window.height))
  summary = Summary.all[rng.below(3)]
  given = if rng.chance(0.5) { helpers.any_scale(edit rng) } else { none }
  panel = view(cells, width, height, sunset, across, down, summary, given, window)

  expect (panel.picture.width, panel.picture.height) == (across, down)
  expect is_same(panel.legend, heatmap.colorize(cells, width, height, sunset, given).legend)
  inside = plain_view.cells_in(cells, width, (left, window.width), (top, window.height))
  expect panel.counts == plain_view.counts_of(inside, panel.legend.scale)

  for y in 0..down {
    for x in 0..across {
      columns = plain_view.covered(x, across, left, window.width)
      rows = plain_view.covered(y, down, top, window.height)
      tip = panel.tooltip(x, y) else panic("it's inside")
      expect tip.cells == Window { left: columns.0, top: rows.0, width: columns.1, height: rows.1 }
      under = plain_view.cells_in(cells, width, columns, rows)
      expect plain_view.is_summary(tip.value, summary, under)
      expect panel.picture.pixel(x, y) == panel.legend.color_of(tip.value)
    }
  }
}

test "a lone spike shows at any size, wherever it is" {
  var cells = List.filled(7 * 5, 1.0)
  (summary, spike, mark) =
    each((Summary.highest, 9.0, grays.above), (Summary.lowest, -9.0, grays.below))
  cells[each(0..cells.size)] = spike
  (across, down) = (each(1, 3, 6, 9), each(2, 4, 7))
  panel = view(cells, 7, 5, grays, across, down, summary, Scale.covering(:straight, 0.0, 2.0))
  expect any i in 0..across * down { panel.picture.pixel(i % across, i / across) == mark }
}

test "a whole grid at its own size is what colorize makes of it" (seed: u32) {
  var rng = random.new(seed)
  (width, height) = (1 + rng.below([40, 700][rng.below(2)]), 1 + rng.below(9))
  cells = if rng.chance(0.5) {
    helpers.any_cells(width * height, edit rng)
  } else {
    helpers.sparse_cells(width * height, edit rng)
  }

  given = if rng.chance(0.3) { helpers.any_scale(edit rng) } else { none }
  map = heatmap.colorize(cells, width, height, sunset, given)
  for summary in Summary.all {
    panel = view(cells, width, height, sunset, width, height, summary, given)
    expect panel.picture == map.picture and panel.counts == map.counts
    expect is_same(panel.legend, map.legend)
  }
}

// The package's promises that span several calls, or that are about one kind of number.

part src/proofs/views

import colors { Color }
import ./heatmap {
  Counts, Heatmap, Legend, Palette, Scale, Summary, Tooltip, View, Window, is_share,
}
import ./src/area_counts
import ./src/grid { Grid }
import ./src/legend
import ./src/tally { is_summary_of }
import ./src/view { area_in, is_inside }

pub proof fn no_real_value_looks_missing(key: Legend, real: F64, missing: F64) {
  require not real.is_nan(), missing.is_nan()

  claim key.color_of(real) != key.color_of(missing)
}

pub proof fn ticks_have_their_values_colors(key: Legend) {
  claim every tick in key.ticks { tick.color == key.color_of(tick.value) }
}

// The legends of one scale, with no marks named and with some. Every picture has its legend's
// colors.
pub fn plain_and_named_legends(
  scale: Scale,
  stops: [Color],
  missing: Color?,
  below: Color?,
  above: Color?,
) -> (Legend, Legend) {
  // A value on the scale keeps its color.
  claim if succeeds {
    every value: F64 {
      if scale.low <= value <= scale.high { result.1.color_of(value) == result.0.color_of(value) }
    }
  }

  // Any other value has exactly the color that was named for it.
  claim if succeeds {
    every value: F64 {
      color = result.1.color_of(value)
      (missing is none or not value.is_nan() or color == missing)
        and (below is none or not value < scale.low or color == below)
        and (above is none or not value > scale.high or color == above)
    }
  }

  named = Palette.with_marks(stops, missing, below, above)
  (Legend.new(scale, Palette.new(stops)), Legend.new(scale, named))
}

// `colorize`, with what a reader of its picture can rely on.
fn colorize_as_promised<N: Number>(
  cells: [N],
  width: Int,
  height: Int,
  palette: Palette,
  scale: Scale?,
) -> Heatmap {
  // Equal values get identical colors.
  claim if succeeds {
    every i, a in cells {
      every j, b in cells {
        if a == b { color_of_cell(result, i) == color_of_cell(result, j) }
      }
    }
  }

  // Each mark is on the cells that it stands for, and on no others. One that the ends share stands
  // for both.
  claim if succeeds {
    every i, cell in cells {
      is_below = F64(cell) < result.legend.scale.low
      is_above = F64(cell) > result.legend.scale.high
      is_shared = palette.below == palette.above
      (color_of_cell(result, i) == palette.missing) == F64(cell).is_nan()
        and (color_of_cell(result, i) == palette.below) == (is_below or (is_shared and is_above))
        and (color_of_cell(result, i) == palette.above) == (is_above or (is_shared and is_below))
    }
  }

  // A cell that holds a tick's value has that tick's color.
  claim if succeeds {
    every i, cell in cells {
      every tick in result.legend.ticks {
        if F64(cell) == tick.value { color_of_cell(result, i) == tick.color }
      }
    }
  }

  claim if succeeds and scale is none and result.legend.scale.kind is :logarithmic {
    every cell in cells { not cell <= 0 }
  }

  map = heatmap.colorize(cells, width, height, palette, scale)
  prove every i, cell in cells { color_of_cell(map, i) == map.legend.color_of(F64(cell)) }
  prove every a: F64 {
    every b: F64 {
      if a == b { map.legend.color_of(a) == map.legend.color_of(b) }
    }
  } by {
    legend.equal_values_get_identical_colors(map.legend, a, b)
  }

  prove every cell in cells { not cell <= 0 or F64(cell) <= 0.0 }
  map
}

spec fn color_of_cell(map: Heatmap, i: Int) -> Color? {
  opaque

  if 0 <= i < map.picture.width * map.picture.height {
    map.picture.pixel(i % map.picture.width, i / map.picture.width)
  } else {
    none
  }
}

// `view`, which never loses an extreme.
fn view_as_promised<N: Number>(
  cells: [N],
  width: Int,
  height: Int,
  palette: Palette,
  size: (Int, Int),
  summary: Summary,
  scale: Scale?,
  window: Window,
) -> View {
  claim if succeeds and summary != :mean {
    every row in window.top..window.top + window.height {
      every column in window.left..window.left + window.width {
        cell = F64(cells[row * width + column])
        cell.is_nan() or any y in 0..size.1 {
          any x in 0..size.0 {
            result.tooltip(x, y) is some(tip) and keeps(tip, column, row, cell, summary)
          }
        }
      }
    }
  }

  panel = heatmap.view(cells, width, height, palette, size.0, size.1, summary, scale, window)
  spec grid = Grid { cells, width, height }
  proof every_cell_is_kept(panel, grid, window, size.0, size.1, summary)
  panel
}

// Whether a pixel covers a cell, and its value is at least as extreme.
spec fn keeps(tip: Tooltip, column: Int, row: Int, cell: F64, summary: Summary) -> Bool {
  0 <= column - tip.cells.left < tip.cells.width
    and 0 <= row - tip.cells.top < tip.cells.height
    and if summary is :highest { tip.value >= cell } else { tip.value <= cell }
}

// On the same scale, a view of a whole grid at its own size is what `colorize` makes of it.
fn colorize_and_view<N: Number>(
  cells: [N],
  width: Int,
  height: Int,
  palette: Palette,
  summary: Summary,
) -> (Heatmap, View) {
  claim if succeeds { result.1.counts == result.0.counts }
  claim if succeeds {
    every y in 0..height {
      every x in 0..width { result.1.picture.pixel(x, y) == result.0.picture.pixel(x, y) }
    }
  }

  map = heatmap.colorize(cells, width, height, palette)
  panel = heatmap.view(cells, width, height, palette, width, height, summary, map.legend.scale)
  spec grid = Grid { cells, width, height }
  proof area_counts.a_whole_grid_has_its_cells_counts(panel.counts, grid, map.legend.scale)
  proof own_size_shows_each_cell(panel, map, grid, summary)
  (map, panel)
}

// A generic function is proved for the types that the package gives it, so these give it both
// floats and an integer.
pub fn choose_f64(cells: [F64]) -> Scale {
  claim if any cell in cells { cell <= 0.0 } { result.kind != :logarithmic }

  heatmap.choose_scale(cells)
}

pub fn choose_f32(cells: [F32]) -> Scale {
  claim if any cell in cells { cell <= 0.0 } { result.kind != :logarithmic }

  heatmap.choose_scale(cells)
}

pub fn choose_int(cells: [Int]) -> Scale {
  claim if any cell in cells { cell <= 0 } { result.kind != :logarithmic }

  heatmap.choose_scale(cells)
}

pub fn colorize_f64(cells: [F64], width: Int, height: Int, palette: Palette) -> Heatmap {
  claim if succeeds and any cell in cells { cell <= 0.0 } {
    result.legend.scale.kind != :logarithmic
  }

  colorize_as_promised(cells, width, height, palette, none)
}

pub fn colorize_f32(cells: [F32], width: Int, height: Int, palette: Palette) -> Heatmap {
  claim if succeeds and any cell in cells { cell <= 0.0 } {
    result.legend.scale.kind != :logarithmic
  }

  colorize_as_promised(cells, width, height, palette, none)
}

pub fn colorize_int(cells: [Int], width: Int, height: Int, palette: Palette) -> Heatmap {
  claim if succeeds and any cell in cells { cell <= 0 } { result.legend.scale.kind != :logarithmic }

  colorize_as_promised(cells, width, height, palette, none)
}

pub fn paint_f64(cells: [F64], scale: Scale, palette: Palette, edit rgba: [u8]) -> Counts {
  require rgba.size == cells.size * 4

  claim never allocates

  heatmap.paint(cells, scale, palette, edit rgba)
}

pub fn paint_f32(cells: [F32], scale: Scale, palette: Palette, edit rgba: [u8]) -> Counts {
  require rgba.size == cells.size * 4

  claim never allocates

  heatmap.paint(cells, scale, palette, edit rgba)
}

pub fn paint_int(cells: [Int], scale: Scale, palette: Palette, edit rgba: [u8]) -> Counts {
  require rgba.size == cells.size * 4

  claim never allocates

  heatmap.paint(cells, scale, palette, edit rgba)
}

pub fn view_f64(
  cells: [F64],
  width: Int,
  height: Int,
  palette: Palette,
  size: (Int, Int),
  summary: Summary,
  scale: Scale?,
  window: Window,
) -> View {
  view_as_promised(cells, width, height, palette, size, summary, scale, window)
}

pub fn view_f32(
  cells: [F32],
  width: Int,
  height: Int,
  palette: Palette,
  size: (Int, Int),
  summary: Summary,
  scale: Scale?,
  window: Window,
) -> View {
  view_as_promised(cells, width, height, palette, size, summary, scale, window)
}

pub fn view_int(
  cells: [Int],
  width: Int,
  height: Int,
  palette: Palette,
  size: (Int, Int),
  summary: Summary,
  scale: Scale?,
  window: Window,
) -> View {
  view_as_promised(cells, width, height, palette, size, summary, scale, window)
}

pub fn colorize_and_view_f64(
  cells: [F64],
  width: Int,
  height: Int,
  palette: Palette,
  summary: Summary,
) -> (Heatmap, View) {
  colorize_and_view(cells, width, height, palette, summary)
}

pub fn colorize_and_view_f32(
  cells: [F32],
  width: Int,
  height: Int,
  palette: Palette,
  summary: Summary,
) -> (Heatmap, View) {
  colorize_and_view(cells, width, height, palette, summary)
}

pub fn colorize_and_view_int(
  cells: [Int],
  width: Int,
  height: Int,
  palette: Palette,
  summary: Summary,
) -> (Heatmap, View) {
  colorize_and_view(cells, width, height, palette, summary)
}

// Turns grids of numbers into colored pictures with matching legends.
//
// A grid is a slice of any kind of number, row after row. A missing cell holds NaN.

pub module

import ./src/area_counts { are_counts_of }
import ./src/choice
import ./src/counts
import ./src/grid { Grid }
import ./src/legend
import ./src/legend_picture
import ./src/named_marks
import ./src/palette
import ./src/parallel_paint
import ./src/picture
import ./src/pixels
import ./src/scale
import ./src/tally { is_summary_of }
import ./src/vector_paint
import ./src/view as viewing { area_in }

pub type Palette = palette.Palette
pub type BadPalette = palette.BadPalette
pub type Mark = named_marks.Mark
pub type BadMark = named_marks.BadMark
pub type Scale = scale.Scale
pub type Kind = scale.Kind
pub type BadRange = scale.BadRange
pub type Legend = legend.Legend
pub type LegendStyle = legend_picture.LegendStyle
pub type Tick = legend.Tick
pub type Position = legend.Position
pub type Picture = picture.Picture
pub type Counts = counts.Counts
pub type View = viewing.View
pub type Summary = tally.Summary
pub type Window = viewing.Window
pub type Tooltip = viewing.Tooltip
pub type BadSize = viewing.BadSize
pub type BadWindow = viewing.BadWindow

// The picture has one pixel for each cell.
pub data Heatmap { picture: Picture, legend: Legend, counts: Counts }

pub data BadShape { width: Int, height: Int, cells: Size }

pub BadShape is Shown {
  fn text(self) -> Text { "{@cells} cells don't make a grid of {@width} by {@height}" }
}

// Colors a grid. It chooses a scale unless it's given one, as it should be when several pictures
// have to share a legend.
pub fn colorize<N: Number>(
  cells: [N],
  width: Int,
  height: Int,
  palette: Palette,
  scale: Scale? = none,
) -> Heatmap fails BadShape {
  claim succeeds == (width >= 0 and height >= 0 and width * height == cells.size)
  claim if succeeds {
    result.picture.width == width and result.picture.height == height
  }

  claim if succeeds { identical(result.legend.palette, palette) }
  claim if succeeds and scale is some(given) { identical(result.legend.scale, given) }
  claim if succeeds {
    every i, cell in cells {
      result.picture.pixel(i % width, i / width) == result.legend.color_of(F64(cell))
    }
  }

  claim if succeeds {
    result.counts.below == cells.count(cell => F64(cell) < result.legend.scale.low)
      and result.counts.above == cells.count(cell => F64(cell) > result.legend.scale.high)
      and result.counts.missing == cells.count(cell => F64(cell).is_nan())
  }

  claim if succeeds and scale is none and result.legend.scale.kind is :logarithmic {
    every cell in cells { not F64(cell) <= 0.0 }
  }

  check_shape(cells.size, width, height)
  painted = if scale is some(given) {
    parallel_paint.paint_on(cells, given, palette)
  } else {
    parallel_paint.choose_and_paint(cells, palette)
  }

  key = Legend.new(painted.scale, palette)
  proof pixels.painted_cells_match_the_legend(painted.rgba, cells, key)
  drawn = Picture { width, height, rgba: take painted.rgba }
  proof picture.pixels_are_in_order(drawn)
  Heatmap { picture: drawn, legend: key, counts: painted.counts }
}

// Fits a grid, or a window on it, to a picture of 1 to 8,192 pixels each way. Each pixel shows the
// summary of the cells that it covers. Unless it's given a scale, it has the whole grid's.
pub fn view<N: Number>(
  cells: [N],
  width: Int,
  height: Int,
  palette: Palette,
  picture_width: Int,
  picture_height: Int,
  summary: Summary,
  scale: Scale? = none,
  window: Window? = none,
) -> View fails BadShape | BadSize | BadWindow {
  spec wanted = window else Window { left: 0, top: 0, width, height }

  claim succeeds
    == (width >= 0
      and height >= 0
      and width * height == cells.size
      and 1 <= picture_width <= 8192
      and 1 <= picture_height <= 8192
      and viewing.is_inside(wanted, width, height))
  claim if succeeds {
    result.picture.width == picture_width and result.picture.height == picture_height
  }

  claim if succeeds { identical(result.legend.palette, palette) }
  claim if succeeds {
    identical(result.legend.scale, scale else choice.choose_scale(cells))
  }

  claim if succeeds {
    are_counts_of(
      result.counts,
      Grid { cells, width, height },
      area_in(wanted),
      result.legend.scale,
    )
  }

  claim if succeeds {
    every y in 0..picture_height {
      every x in 0..picture_width {
        result.tooltip(x, y) is some(tip)
          and is_share(
            tip.cells.left - wanted.left,
            tip.cells.width,
            x,
            wanted.width,
            picture_width,
          )
          and is_share(
            tip.cells.top - wanted.top,
            tip.cells.height,
            y,
            wanted.height,
            picture_height,
          )
          and is_summary_of(tip.value, summary, Grid { cells, width, height }, area_in(tip.cells))
      }
    }
  }

  claim if succeeds {
    every y in 0..picture_height {
      every x in 0..picture_width {
        result.tooltip(x, y) is some(tip)
          and result.picture.pixel(x, y) == result.legend.color_of(tip.value)
      }
    }
  }

  check_shape(cells.size, width, height)
  whole = Grid { cells, width, height }
  shown = window else Window { left: 0, top: 0, width, height }
  (across, down) = viewing.axes_for(whole, shown, picture_width, picture_height)
  viewing.fit(whole, across, down, summary, scale else choice.choose_scale(cells), palette)
}

// Whether `size` of a window's columns or rows, from `start` on, are the ones that a pixel covers.
pub spec fn is_share(start: Int, size: Int, pixel: Int, cells: Int, pixels: Int) -> Bool {
  pixels > 0
    and start == pixel * cells / pixels
    and size == max((pixel + 1) * cells / pixels - start, 1)
}

fn check_shape(cells: Size, width: Int, height: Int) fails BadShape {
  claim never panics

  if width < 0 or height < 0 or width.checked_mul(height) != cells {
    fail BadShape { width, height, cells }
  }
}

// Returns the scale that `colorize` would choose for these cells.
pub fn choose_scale<N: Number>(cells: [N]) -> Scale {
  claim if result.kind is :logarithmic {
    every cell in cells { not F64(cell) <= 0.0 }
  }

  choice.choose_scale(cells)
}

// Draws a legend on a transparent background. To draw your own, use its `ticks` and `color_at`.
pub fn draw_legend(key: Legend, style: LegendStyle = LegendStyle {}) -> Picture {
  legend_picture.draw(key, style)
}

// Writes each cell's color to four bytes of `rgba`, on this thread and without allocating. Use it
// to draw a new frame, or a few rows that have changed, into a picture that you already have.
pub fn paint<N: Number>(cells: [N], scale: Scale, palette: Palette, edit rgba: [u8]) -> Counts {
  require rgba.size == cells.size * 4

  claim if Legend.new(scale, palette) returns key {
    every i, cell in cells { rgba.load_be32(i * 4) == key.color_of(F64(cell)).rgba }
  }

  claim result.below == cells.count(cell => F64(cell) < scale.low)
  claim result.above == cells.count(cell => F64(cell) > scale.high)
  claim result.missing == cells.count(cell => F64(cell).is_nan())
  claim never allocates

  counts = vector_paint.paint(cells, scale, palette, edit rgba)
  proof if Legend.new(scale, palette) returns key {
    pixels.painted_cells_match_the_legend(rgba, cells, key)
  }

  counts
}

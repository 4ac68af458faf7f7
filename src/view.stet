// Fits a grid, or a window on it, to a picture of any size.

import parallel
import ./area_counts { are_counts_of }
import ./axis { Axis, Span, max_pixels }
import ./counts { Counts }
import ./grid { Area, Grid, area_of }
import ./legend { Legend }
import ./palette { Palette }
import ./parallel_paint
import ./picture { Picture }
import ./pixels { painted_cells_match_the_legend }
import ./scale { Scale }
import ./shrink { area_under }
import ./tally { Summary, is_summary_of }

// A rectangle of a grid's cells. Columns and rows count from 0.
pub data Window { left: Int, top: Int, width: Int, height: Int }

pub spec fn area_in(window: Window) -> Area {
  Area {
    left: window.left,
    right: window.left + window.width,
    top: window.top,
    bottom: window.top + window.height,
  }
}

// Whether a window has a cell, and lies wholly inside a grid of this size.
pub spec fn is_inside(window: Window, width: Int, height: Int) -> Bool {
  area = area_in(window)
  0 <= area.left < area.right <= width and 0 <= area.top < area.bottom <= height
}

pub type View {
  pub readonly picture: Picture,
  pub readonly legend: Legend,
  // These count the window's cells, and not the picture's pixels.
  pub readonly counts: Counts,
  across: Axis,
  down: Axis,
  // Each pixel's value, row after row, without the columns and rows that only repeat a neighbor.
  values: List<F64>,
} where values.size == across.without_repeats().pixels * down.without_repeats().pixels

// What a pixel stands for. Its value is NaN if it's missing, and its cells are in the whole grid.
pub data Tooltip { value: F64, cells: Window }

pub data BadSize { width: Int, height: Int }

pub BadSize is Shown {
  fn text(self) -> Text {
    "a view's width and height must be from 1 to {max_pixels}, and got {@width} by {@height}"
  }
}

pub data BadWindow { window: Window, grid_width: Int, grid_height: Int }

pub BadWindow is Shown {
  fn text(self) -> Text {
    grid = "a grid of {@grid_width} by {@grid_height}"
    window = "a window of {@window.width} by {@window.height}"
    if @grid_width == 0 or @grid_height == 0 { return "{grid} has no cells to view" }
    if @window.width < 1 or @window.height < 1 { return "{window} has no cells to view" }
    "{window} at column {@window.left} and row {@window.top} isn't inside {grid}"
  }
}

// Returns the axes that fit a window to a picture of this size, across and then down.
pub fn axes_for<N: Number>(grid: Grid<N>, window: Window, width: Int, height: Int) -> (Axis, Axis)
    fails BadSize | BadWindow {
  claim never panics
  claim succeeds
    == (1 <= width <= max_pixels
      and 1 <= height <= max_pixels
      and is_inside(window, grid.width, grid.height))
  claim if succeeds {
    result.0.pixels == width
      and result.1.pixels == height
      and area_in(window) == area_of(result.0.span.start, result.0.span.end, result.1.span)
  }

  if not (1 <= width <= max_pixels and 1 <= height <= max_pixels) { fail BadSize { width, height } }

  // A grid with no cells may be wider than any Span, so both ways are checked before one is made.
  if not fits(window.left, window.width, grid.width)
      or not fits(window.top, window.height, grid.height) {
    fail BadWindow { window, grid_width: grid.width, grid_height: grid.height }
  }

  columns = Span { start: window.left, end: window.left + window.width }
  rows = Span { start: window.top, end: window.top + window.height }
  (Axis { span: columns, pixels: width }, Axis { span: rows, pixels: height })
}

fn fits(start: Int, size: Int, limit: Int) -> Bool {
  0 <= start < limit and 1 <= size <= limit - start
}

pub fn fit<N: Number>(
  grid: Grid<N>,
  across: Axis,
  down: Axis,
  summary: Summary,
  scale: Scale,
  palette: Palette,
) -> View {
  require grid.has(across.span, down.span)

  claim result.picture.width == across.pixels and result.picture.height == down.pixels
  claim identical(result.legend.scale, scale) and identical(result.legend.palette, palette)
  claim are_counts_of(
    result.counts,
    grid,
    area_of(across.span.start, across.span.end, down.span),
    scale,
  )
  claim every y in 0..down.pixels {
    every x in 0..across.pixels {
      result.tooltip(x, y) is some(tip)
        and area_in(tip.cells) == area_under(across, x, down, y)
        and is_summary_of(tip.value, summary, grid, area_in(tip.cells))
    }
  }

  claim every y in 0..down.pixels {
    every x in 0..across.pixels {
      result.tooltip(x, y) is some(tip)
        and result.picture.pixel(x, y) == result.legend.color_of(tip.value)
    }
  }

  (values, counts) =
    shrink.shrink(grid, across.without_repeats(), down.without_repeats(), summary, scale)
  prove every y in 0..down.pixels {
    every x in 0..across.pixels {
      is_summary_of(
        values[source_of(across, x, down, y)],
        summary,
        grid,
        area_under(across, x, down, y),
      )
    }
  } by {
    prove area_under(across, x, down, y) == area_under(
      across.without_repeats(),
      across.source_of(x),
      down.without_repeats(),
      down.source_of(y),
    )
  }

  painted = parallel_paint.paint_on(values, scale, palette)
  key = Legend.new(scale, palette)
  proof painted_cells_match_the_legend(painted.rgba, values, key)
  rgba = with_repeats(take painted.rgba, across, down)
  picture = Picture { width: across.pixels, height: down.pixels, rgba }
  prove every y in 0..down.pixels {
    every x in 0..across.pixels {
      picture.pixel(x, y) == key.color_of(values[source_of(across, x, down, y)])
    }
  }

  View { picture, legend: key, counts, across, down, values }
}

// Where a pixel is among those that don't repeat a neighbor.
fn source_of(across: Axis, x: Size, down: Axis, y: Size) -> Size {
  require x < across.pixels, y < down.pixels

  claim result < across.without_repeats().pixels * down.without_repeats().pixels

  down.source_of(y) * across.without_repeats().pixels + across.source_of(x)
}

// Enlarges a picture whose axes are without their repeats.
fn with_repeats(take shrunk: List<u8>, across: Axis, down: Axis) -> List<u8> {
  require shrunk.size == across.without_repeats().pixels * down.without_repeats().pixels * 4

  claim result.size == across.pixels * down.pixels * 4
  claim every y in 0..down.pixels {
    every x in 0..across.pixels {
      result.load_be32((y * across.pixels + x) * 4)
        == (old shrunk).load_be32(source_of(across, x, down, y) * 4)
    }
  }

  if across.pixels <= across.span.size() and down.pixels <= down.span.size() { return shrunk }

  sources = List.filled_by(across.pixels, x => across.source_of(x))
  var rgba = List.filled(across.pixels * down.pixels * 4, u8(0))
  parallel.each_index(down.pixels, y => {
    from = shrunk.chunk(down.source_of(y), across.without_repeats().pixels * 4)
    edit to = rgba.chunk(y, across.pixels * 4)
    for x, source in sources { to.store_le32(x * 4, from.load_le32(source * 4)) }
  })

  rgba
}

// Returns a pixel's value and the cells that it covers, or none for a point outside the picture.
pub fn View.tooltip(self, x: Int, y: Int) -> Tooltip? {
  claim never panics
  claim (result is not none) == (0 <= x < @across.pixels and 0 <= y < @down.pixels)
  claim if result is some(tip) {
    area_in(tip.cells) == area_under(@across, x, @down, y)
      and identical(tip.value, @values[source_of(@across, x, @down, y)])
  }

  if not (0 <= x < @across.pixels and 0 <= y < @down.pixels) { return none }

  (columns, rows) = (@across.covered_by(x), @down.covered_by(y))
  Tooltip {
    value: @values[source_of(@across, x, @down, y)],
    cells: Window {
      left: columns.start,
      top: rows.start,
      width: columns.size(),
      height: rows.size(),
    },
  }
}

// Fits a grid, or a window on it, to a picture of any size.

import parallel
import ./axis { Axis, Span, max_pixels }
import ./cells { Grid }
import ./grid as painter
import ./legend { Legend }
import ./paint { Counts }
import ./palette { Palette }
import ./picture { Picture }
import ./scale { Scale }
import ./shrink
import ./tally { Summary }

// A rectangle of a grid's cells. Columns and rows count from 0.
pub data Window { left: Int, top: Int, width: Int, height: Int }

pub type View {
  pub readonly picture: Picture,
  pub readonly legend: Legend,
  // These count the window's cells, and not the picture's pixels.
  pub readonly counts: Counts,
  across: Axis,
  down: Axis,
  // Each pixel's value, row after row, without the columns and rows that only repeat a neighbor.
  values: List<F64>,
}

// What a pixel stands for. Its value is NaN if it's missing, and its cells are in the whole grid.
pub data Tooltip { value: F64, cells: Window }

pub data BadSize { width: Int, height: Int }

pub BadSize is Shown {
  fn text(self) -> Text {
    "a view's width and height must be from 1 to {max_pixels}, and got {@width} by {@height}"
  }
}

pub data BadWindow { window: Window, grid_width: Int, grid_height: Int }

pub BadWindow is Shown {
  fn text(self) -> Text {
    grid = "a grid of {@grid_width} by {@grid_height}"
    window = "a window of {@window.width} by {@window.height}"
    if @grid_width == 0 or @grid_height == 0 { return "{grid} has no cells to view" }
    if @window.width < 1 or @window.height < 1 { return "{window} has no cells to view" }
    "{window} at column {@window.left} and row {@window.top} isn't inside {grid}"
  }
}

// Returns the axes that fit a window to a picture of this size, across and then down.
pub fn axes_for<N: Number>(grid: Grid<N>, window: Window, width: Int, height: Int) -> (Axis, Axis)
    fails BadSize | BadWindow {
  if not (1 <= width <= max_pixels and 1 <= height <= max_pixels) { fail BadSize { width, height } }

  refusal = BadWindow { window, grid_width: grid.width, grid_height: grid.height }
  columns = span_inside(window.left, window.width, grid.width) else fail refusal
  rows = span_inside(window.top, window.height, grid.height) else fail refusal
  (Axis { span: columns, pixels: width }, Axis { span: rows, pixels: height })
}

fn span_inside(start: Int, size: Int, limit: Int) -> Span? {
  if start >= 0 and 1 <= size <= limit - start { Span { start, end: start + size } } else { none }
}

pub fn fit<N: Number>(
  grid: Grid<N>,
  across: Axis,
  down: Axis,
  summary: Summary,
  scale: Scale,
  palette: Palette,
) -> View {
  require grid.has(across.span, down.span)

  (values, counts) =
    shrink.shrink(grid, across.without_repeats(), down.without_repeats(), summary, scale)
  painted = painter.paint_on(values, scale, palette)
  rgba = with_repeats(take painted.rgba, across, down)
  picture = Picture { width: across.pixels, height: down.pixels, rgba }
  View { picture, legend: Legend.new(scale, palette), counts, across, down, values }
}

// Enlarges a picture whose axes are without their repeats.
fn with_repeats(take shrunk: List<u8>, across: Axis, down: Axis) -> List<u8> {
  if across.pixels <= across.span.size() and down.pixels <= down.span.size() { return shrunk }

  sources = List.filled_by(across.pixels, x => across.source_of(x))
  var rgba = List.filled(across.pixels * down.pixels * 4, u8(0))
  parallel.each_index(down.pixels, y => {
    from = shrunk.chunk(down.source_of(y), across.without_repeats().pixels * 4)
    edit to = rgba.chunk(y, across.pixels * 4)
    for x, source in sources { to.store_le32(x * 4, from.load_le32(source * 4)) }
  })

  rgba
}

// Returns a pixel's value and the cells that it covers, or none for a point outside the picture.
pub fn View.tooltip(self, x: Int, y: Int) -> Tooltip? {
  if not (0 <= x < @across.pixels and 0 <= y < @down.pixels) { return none }

  (columns, rows) = (@across.covered_by(x), @down.covered_by(y))
  Tooltip {
    value: @values[@down.source_of(y) * @across.without_repeats().pixels + @across.source_of(x)],
    cells: Window {
      left: columns.start,
      top: rows.start,
      width: columns.size(),
      height: rows.size(),
    },
  }
}

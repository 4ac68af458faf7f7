// Which of a grid's columns each of a picture's columns covers. Rows are treated alike.

pub const max_pixels = 8192

// A run of columns or of rows, up to but not including `end`.
pub data Span { start: Size, end: Size } where start < end

pub fn Span.size(self) -> Size { @end - @start }

pub fn Span.halves(self) -> (Span, Span) {
  require @size() >= 2

  middle = @start + @size() / 2
  (Span { start: @start, end: middle }, Span { start: middle, end: @end })
}

// A window's columns, and the number of pixels that they're fitted to.
pub data Axis { span: Span, pixels: Int } where 1 <= pixels <= max_pixels

// Returns the first column that a pixel covers. One pixel past the last, that's the span's end.
pub fn Axis.edge(self, pixel: Size) -> Size {
  require pixel <= @pixels

  @span.start + pixel * @span.size() / @pixels
}

pub fn Axis.covered_by(self, pixel: Size) -> Span {
  require pixel < @pixels

  start = @edge(pixel)
  Span { start, end: max(@edge(pixel + 1), start + 1) }
}

// Returns the axis without the pixels that only repeat a neighbor, so that each column is covered
// once.
pub fn Axis.without_repeats(self) -> Axis {
  Axis { span: @span, pixels: min(@pixels, @span.size()) }
}

// Returns the pixel of `without_repeats` that covers the same columns as this one.
pub fn Axis.source_of(self, pixel: Size) -> Size {
  require pixel < @pixels

  if @pixels <= @span.size() { pixel } else { @edge(pixel) - @span.start }
}

// Which of a grid's columns each of a picture's columns covers. Rows are treated alike.

pub const max_pixels = 8192

// No list is longer than this, so a column times a pixel can't overflow.
const max_cells = 1 << 48

// A run of columns or of rows, up to but not including `end`.
pub data Span { start: Size, end: Size } where start < end

pub fn Span.size(self) -> Size { @end - @start }

pub fn Span.halves(self) -> (Span, Span) {
  require @size() >= 2

  middle = @start + @size() / 2
  (Span { start: @start, end: middle }, Span { start: middle, end: @end })
}

// A window's columns, and the number of pixels that they're fitted to.
pub data Axis { span: Span, pixels: Int } where 1 <= pixels <= max_pixels and span.end <= max_cells

// Where a pixel's columns start.
pub spec fn Axis.start_of(self, pixel: Int) -> Int {
  opaque

  @span.start + (pixel * (@span.end - @span.start)).floor_div(@pixels)
}

// A pixel's columns end where the next one's start, unless that would leave it none.
pub spec fn Axis.end_of(self, pixel: Int) -> Int {
  if @start_of(pixel + 1) == @start_of(pixel) { @start_of(pixel) + 1 } else { @start_of(pixel + 1) }
}

// Returns the first column that a pixel covers. One pixel past the last, that's the span's end.
pub fn Axis.edge(self, pixel: Size) -> Size {
  require pixel <= @pixels

  claim result == @start_of(pixel)

  @span.start + pixel * @span.size() / @pixels
}

pub fn Axis.covered_by(self, pixel: Size) -> Span {
  require pixel < @pixels

  claim result.start == @start_of(pixel) and result.end == @end_of(pixel)
  claim @span.start <= result.start and result.end <= @span.end

  start = @edge(pixel)
  Span { start, end: max(@edge(pixel + 1), start + 1) }
}

// Returns the axis without the pixels that only repeat a neighbor, so that each column is covered
// once.
pub fn Axis.without_repeats(self) -> Axis {
  Axis { span: @span, pixels: min(@pixels, @span.size()) }
}

// Returns the pixel of `without_repeats` that covers the same columns as this one.
pub fn Axis.source_of(self, pixel: Size) -> Size {
  require pixel < @pixels

  claim result < @without_repeats().pixels
  claim @without_repeats().start_of(result) == @start_of(pixel)
  claim @without_repeats().start_of(result + 1) == @end_of(pixel)

  if @pixels <= @span.size() { pixel } else { @edge(pixel) - @span.start }
}

pub proof fn edges_rise(axis: Axis) {
  require axis.pixels <= axis.span.size()

  claim axis.start_of(0) == axis.span.start and axis.start_of(axis.pixels) == axis.span.end
  claim every j in 0..=axis.pixels {
    every i in 0..j { axis.start_of(i) < axis.start_of(j) }
  }
}

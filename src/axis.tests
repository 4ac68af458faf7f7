fn spans_of(axis: Axis) -> List<(Int, Int)> {
  List.filled_by(axis.pixels, pixel => (axis.edge(pixel), axis.covered_by(pixel).end))
}

test "a pixel covers its share of the columns, or else one" {
  span = Span { start: 10, end: 15 }
  expect spans_of(Axis { span, pixels: 1 }) == [(10, 15)]
  expect spans_of(Axis { span, pixels: 2 }) == [(10, 12), (12, 15)]
  expect spans_of(Axis { span, pixels: 7 })
    == [(10, 11), (10, 11), (11, 12), (12, 13), (12, 13), (13, 14), (14, 15)]
}

test "without its repeats, an axis covers each column once, and has each pixel's source" {
  axis = Axis { span: Span { start: 3, end: 3 + each(1..20) }, pixels: each(1..20) }
  shrunk = axis.without_repeats()
  expect spans_of(shrunk).flat_map(((start, end)) => List.filled_by(end - start, i => start + i))
    == List.filled_by(axis.span.size(), i => 3 + i)

  for pixel in 0..axis.pixels {
    expect shrunk.covered_by(axis.source_of(pixel)) == axis.covered_by(pixel)
  }
}

test "the longest row that a list can hold doesn't overflow" {
  axis = Axis { span: Span { start: 0, end: 1 << 48 }, pixels: max_pixels }
  expect axis.covered_by(max_pixels - 1) == Span { start: (1 << 48) - (1 << 35), end: 1 << 48 }
}

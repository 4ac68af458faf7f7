test "a fill reaches every pixel, around the ends of a row and of a stream" {
  size = each(0..10) * lanes + each(0, 1, lanes - 1)
  var rgba = List.filled(size * 4, u8(0))
  fill(edit rgba, 0x0403_0201)
  expect rgba == List.filled_by(size * 4, i => u8(i % 4 + 1))
}

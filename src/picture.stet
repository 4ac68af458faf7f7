// Pictures, in the layout that a canvas, a texture or a PNG encoder takes.

import colors { Color }

// `rgba` has four bytes for each pixel, which are red, green, blue and alpha. The rows run from the
// top, with nothing between them.
pub data Picture { width: Int, height: Int, rgba: List<u8> }
  where width >= 0 and height >= 0 and rgba.size % 4 == 0 and rgba.size / 4 == width * height

pub fn Picture.pixel(self, x: Int, y: Int) -> Color {
  require 0 <= x < @width, 0 <= y < @height

  claim result.rgba == @rgba.load_be32((y * @width + x) * 4)

  at = (y * @width + x) * 4
  colors.rgb(@rgba[at], @rgba[at + 1], @rgba[at + 2]).with_alpha(@rgba[at + 3])
}

pub proof fn pixels_are_in_order(picture: Picture) {
  claim every i in 0..picture.rgba.size / 4 {
    picture.width > 0
      and i / picture.width < picture.height
      and picture.pixel(i % picture.width, i / picture.width).rgba == picture.rgba.load_be32(i * 4)
  }
}

// Makes a picture that's transparent all over.
internal fn Picture.blank(width: Size, height: Size) -> Picture {
  Picture { width, height, rgba: List.filled(width * height * 4, 0) }
}

internal fn Picture.fill(edit self, left: Int, top: Int, width: Int, height: Int, color: Color) {
  require 0 <= left, 0 <= width, left + width <= @width, 0 <= top, top + height <= @height

  pixel = color.rgba.swap_bytes()
  for y in top..top + height {
    start = (y * @width + left) * 4
    edit row = @rgba[start..start + width * 4]
    for x in 0..row.size / 4 { row.store_le32(x * 4, pixel) }
  }
}

// Pictures, in the layout that a canvas, a texture or a PNG encoder takes.

import colors { Color }

// `rgba` has four bytes for each pixel, which are red, green, blue and alpha. The rows run from the
// top, with nothing between them.
pub data Picture { width: Int, height: Int, rgba: List<u8> }
  where width >= 0 and height >= 0 and rgba.size % 4 == 0 and rgba.size / 4 == width * height

pub fn Picture.pixel(self, x: Int, y: Int) -> Color {
  require 0 <= x < @width, 0 <= y < @height

  at = (y * @width + x) * 4
  colors.rgb(@rgba[at], @rgba[at + 1], @rgba[at + 2]).with_alpha(@rgba[at + 3])
}

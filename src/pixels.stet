// What it means for a buffer's pixels to show some cells, however they were painted.

import ./legend { Legend, color_for }
import ./palette { Palette }
import ./pixel_table { pixel_of }
import ./ruler { Ruler }

// Whether each cell's four bytes hold the color that the legend gives its value.
pub spec fn is_painted<N: Number>(
  rgba: [u8],
  cells: [N],
  measure: Ruler,
  palette: Palette,
) -> Bool {
  rgba.size == cells.size * 4 and every i in 0..cells.size {
    pixel_at(rgba, i) == pixel_for(F64(cells[i]), measure, palette)
  }
}

pub spec fn pixel_at(rgba: [u8], i: Int) -> u32 {
  if 0 <= i < rgba.size / 4 { rgba.load_le32(i * 4) } else { 0 }
}

pub spec fn pixel_for(value: F64, measure: Ruler, palette: Palette) -> u32 {
  opaque

  pixel_of(color_for(value, measure, palette))
}

pub inline fn set_pixel(edit rgba: [u8], at: Int, pixel: u32) {
  require 0 <= at, at * 4 + 4 <= rgba.size

  claim every i in 0..rgba.size / 4 {
    pixel_at(rgba, i) == if i == at { pixel } else { pixel_at(old rgba, i) }
  }

  rgba.store_le32(at * 4, pixel)
}

pub proof fn painted_cells_match_the_legend<N: Number>(rgba: [u8], cells: [N], key: Legend) {
  require is_painted(rgba, cells, Ruler.new(key.scale, key.palette.ramp.top()), key.palette)

  claim every i, cell in cells { rgba.load_be32(i * 4) == key.color_of(F64(cell)).rgba } by {
    pixel_matches_the_legend(rgba, i, F64(cell), key)
  }
}

proof fn pixel_matches_the_legend(rgba: [u8], i: Int, value: F64, key: Legend) {
  require 0 <= i < rgba.size / 4
  require pixel_at(rgba, i)
    == pixel_for(value, Ruler.new(key.scale, key.palette.ramp.top()), key.palette)

  claim rgba.load_be32(i * 4) == key.color_of(value).rgba

  prove pixel_at(rgba, i) == pixel_of(key.color_of(value))
}

// Colors cells, and counts those that aren't on the scale.

import ./legend { Legend }
import ./palette { Palette }
import ./scale { Scale }

// How many cells fell off the low end, fell off the high end, and held NaN.
pub data Counts { below: Int = 0, above: Int = 0, missing: Int = 0 }

// Writes each cell's color to four bytes of `rgba`.
pub fn paint<N: Number>(cells: [N], scale: Scale, palette: Palette, edit rgba: [u8]) -> Counts {
  require rgba.size == cells.size * 4

  key = Legend.new(scale, palette)
  for i, cell in cells { rgba.store_be32(i * 4, key.color_of(F64(cell)).rgba) }
  Counts {
    below: cells.count(cell => F64(cell) < scale.low),
    above: cells.count(cell => F64(cell) > scale.high),
    missing: cells.count(cell => F64(cell).is_nan()),
  }
}

// The table in which vector code looks up a cell's pixel.

import colors { Color }
import ./ramp { Ramp }

// A cell's code is its level in the ramp, or else one of the three below. A clamp turns NaN into
// its lowest value, so `missing_code` has to be the lowest.
pub type Code = i32 where missing_code <= it <= ramp.max_level

pub const below_code = -1
pub const above_code = -2
pub const missing_code = -3

const code_count = ramp.max_level - missing_code + 1

// Each code's pixel, from `missing_code` up. A short ramp's last color fills the rest, since vector
// code is quicker to clamp to a constant.
pub type PixelTable { pub readonly pixels: List<u32> } where pixels.size == code_count

pub fn PixelTable.new(shades: Ramp, missing: Color, below: Color, above: Color) -> PixelTable {
  claim result.is_for(shades, missing, below, above)

  pixels = List.filled_by(code_count, i => {
    color = match i + missing_code {
      pixel_table.missing_code => missing
      pixel_table.above_code => above
      pixel_table.below_code => below
      else => shades.shade(min(i + missing_code, shades.top()))
    }

    color.rgba.swap_bytes()
  })

  PixelTable { pixels }
}

// Whether each code has the pixel of its mark or its shade.
pub spec fn PixelTable.is_for(
  self,
  shades: Ramp,
  missing: Color,
  below: Color,
  above: Color,
) -> Bool {
  @pixel(missing_code) == pixel_of(missing)
    and @pixel(below_code) == pixel_of(below)
    and @pixel(above_code) == pixel_of(above)
    and every level in 0..=ramp.max_level {
      @pixel(level) == pixel_of(shades.shade(min(level, shades.top())))
    }
}

pub spec fn PixelTable.pixel(self, code: Int) -> u32 { @pixels.get(code - missing_code) else 0 }

// A color's four bytes in a picture, read as a little-endian number, so red is its lowest byte.
pub spec fn pixel_of(color: Color) -> u32 { color.rgba.swap_bytes() }

// A caller's colors, and three others that mark the cells which have no place among them.

import colors { Color }
import ./named_marks { BadMark, NamedMarks }
import ./picked_marks { Picker, is_page }
import ./pixel_table { PixelTable }
import ./ramp { Ramp }

// Missing cells get this color if it stands out, and otherwise the nearest one that does.
const missing_gray = colors.rgb(153, 153, 153)

pub data BadPalette { size: Size }

pub BadPalette is Shown {
  fn text(self) -> Text {
    "a palette needs from 1 to {ramp.max_colors} colors, and got {@size}"
  }
}

pub type Palette {
  internal readonly ramp: Ramp,
  // The color of a cell that holds NaN.
  pub readonly missing: Color,
  // The colors of the cells that fall off the low end and the high end of a scale.
  pub readonly below: Color,
  pub readonly above: Color,
  internal readonly table: PixelTable,
}
  claim @missing != @below and @missing != @above
  claim every level in 0..=@ramp.top() {
    @ramp.shade(level) != @missing and @ramp.shade(level) != @below and @ramp.shade(level) != @above
  }
  claim @table.is_for(@ramp, @missing, @below, @above)

// Makes a palette of 1 to 16 colors, from the lowest value's to the highest's. Missing cells are
// gray if that stands out from them, and each end's mark resembles that end as far as it safely
// can.
pub fn Palette.new(stops: [Color]) -> Palette fails BadPalette {
  claim succeeds == (1 <= stops.size <= 16)
  claim if succeeds { result.ramp.colors == stops and result.below != result.above }
  claim if succeeds {
    not is_page(result.missing) and not is_page(result.below) and not is_page(result.above)
  }

  shades = Ramp.of(stops) else fail BadPalette { size: stops.size }
  palette_from(shades, NamedMarks {})
}

// Like `new`, but a mark that's named has exactly that color, which may be translucent or clear. It
// can't be one of the palette's shades, and missing can't share a color with an end.
pub fn Palette.with_marks(
  stops: [Color],
  missing: Color? = none,
  below: Color? = none,
  above: Color? = none,
) -> Palette fails BadPalette | BadMark {
  claim succeeds
    == (Ramp.of(stops) is some(shades) and NamedMarks { missing, below, above }.can_mark(shades))
  claim if succeeds { result.ramp.colors == stops }
  claim if succeeds and missing is some(color) { result.missing == color }
  claim if succeeds and below is some(color) { result.below == color }
  claim if succeeds and above is some(color) { result.above == color }
  claim if succeeds and (below is none or above is none) { result.below != result.above }
  claim if succeeds and missing is none { not is_page(result.missing) }
  claim if succeeds and below is none { not is_page(result.below) }
  claim if succeeds and above is none { not is_page(result.above) }

  shades = Ramp.of(stops) else fail BadPalette { size: stops.size }
  named = NamedMarks { missing, below, above }
  named.check(shades)
  palette_from(shades, named)
}

fn palette_from(shades: Ramp, named: NamedMarks) -> Palette {
  proved require named.can_mark(shades)

  claim result.ramp == shades
  claim if named.missing is some(color) { result.missing == color }
  claim if named.below is some(color) { result.below == color }
  claim if named.above is some(color) { result.above == color }
  claim if named.below is none or named.above is none { result.below != result.above }
  claim if named.missing is none { not is_page(result.missing) }
  claim if named.below is none { not is_page(result.below) }
  claim if named.above is none { not is_page(result.above) }

  var picker = Picker.new(shades, named)
  missing = named.missing else picker.pick(missing_gray)
  below = named.below else picker.pick(shades.shade(0))
  above = named.above else picker.pick(shades.shade(shades.top()))
  table = PixelTable.new(shades, missing, below, above)
  Palette { ramp: shades, missing, below, above, table }
}

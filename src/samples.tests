// Palettes and grids that several modules' tests share.

import colors { Color }
import ./palette { Palette }

pub fn parse_colors(names: Str) -> List<Color> {
  names.words().map(name => colors.parse(name) else panic("a color"))
}

pub fn palette_of(names: Str) -> Palette {
  Palette.new(parse_colors(names)) catch _ { panic("1 to 16 colors") }
}

pub const sunset = "#000004 #51127c #b73779 #fc8961 #fcfdbf"
pub const cool_to_warm = "#2166ac #92c5de #f7f7f7 #f4a582 #b2182b"

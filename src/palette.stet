// A caller's colors, and three others that mark the cells which have no place among them.

import colors { Color }
import ./looks { Look, look_of }
import ./pixel_table { PixelTable }
import ./ramp { Ramp }

// Colors that are this far apart in Oklab differ at a glance.
const clear_distance = 0.15

// A picked mark has to be seen on a page of either color.
const white = colors.rgb(255, 255, 255)
const black = colors.rgb(0, 0, 0)

// Marks come from the 216 colors whose channels are multiples of 51. The shades between two palette
// colors lie along a line, which meets at most 6 of those, so a ramp and the two pages leave at
// least 124 free.
const candidates: List<Color> = List.filled_by(216, i => {
  colors.rgb(u8(i / 36 * 51), u8(i / 6 % 6 * 51), u8(i % 6 * 51))
})

pub data BadPalette { size: Size }

pub BadPalette is Shown {
  fn text(self) -> Text {
    "a palette needs from 1 to {ramp.max_colors} colors, and got {@size}"
  }
}

pub type Mark = missing | below | above

// A named color that other cells would have too. `shared_with` is their mark, or none if they're on
// the scale.
pub data BadMark { mark: Mark, color: Color, shared_with: Mark? }

pub BadMark is Shown {
  fn text(self) -> Text {
    owner = if @shared_with is some(other) {
      "the mark for {other.name}"
    } else {
      "one of the palette's shades"
    }

    "the mark for {@mark.name} can't be {@color}, since that's also {owner}"
  }
}

pub type Palette {
  internal readonly ramp: Ramp,
  // The color of a cell that holds NaN.
  pub readonly missing: Color,
  // The colors of the cells that fall off the low end and the high end of a scale.
  pub readonly below: Color,
  pub readonly above: Color,
  internal readonly table: PixelTable,
}
  claim @missing != @below and @missing != @above
  claim every level in 0..=@ramp.top() {
    @ramp.shade(level) != @missing and @ramp.shade(level) != @below and @ramp.shade(level) != @above
  }
  claim @table.is_for(@ramp, @missing, @below, @above)

// Makes a palette of 1 to 16 colors, from the lowest value's to the highest's. Missing cells are
// gray if that stands out from them, and each end's mark resembles that end as far as it safely
// can.
pub fn Palette.new(stops: [Color]) -> Palette fails BadPalette {
  claim succeeds == (1 <= stops.size <= 16)
  claim if succeeds { result.ramp.colors == stops and result.below != result.above }
  claim if succeeds {
    not is_page(result.missing) and not is_page(result.below) and not is_page(result.above)
  }

  shades = Ramp.of(stops) else fail BadPalette { size: stops.size }
  palette_from(shades, none, none, none)
}

// Like `new`, but a mark that's named has exactly that color, which may be translucent or clear. It
// can't be one of the palette's shades, and missing can't share a color with an end.
pub fn Palette.with_marks(
  stops: [Color],
  missing: Color? = none,
  below: Color? = none,
  above: Color? = none,
) -> Palette fails BadPalette | BadMark {
  claim succeeds == (Ramp.of(stops) is some(shades) and can_mark(shades, missing, below, above))
  claim if succeeds { result.ramp.colors == stops }
  claim if succeeds and missing is some(color) { result.missing == color }
  claim if succeeds and below is some(color) { result.below == color }
  claim if succeeds and above is some(color) { result.above == color }
  claim if succeeds and (below is none or above is none) { result.below != result.above }
  claim if succeeds and missing is none { not is_page(result.missing) }
  claim if succeeds and below is none { not is_page(result.below) }
  claim if succeeds and above is none { not is_page(result.above) }

  shades = Ramp.of(stops) else fail BadPalette { size: stops.size }
  check_mark(:missing, missing, shades, none)
  check_mark(:below, below, shades, missing)
  check_mark(:above, above, shades, missing)
  palette_from(shades, missing, below, above)
}

// Whether a color is that of a white page or a black one.
spec fn is_page(color: Color) -> Bool { color.rgba == 0xffffffff or color.rgba == 0x000000ff }

// Whether no named color is a shade, and missing's isn't also an end's.
spec fn can_mark(shades: Ramp, missing: Color?, below: Color?, above: Color?) -> Bool {
  (missing is none or (missing != below and missing != above)) and every level in 0..=shades.top() {
    shade = shades.shade(level)
    shade != missing and shade != below and shade != above
  }
}

// Refuses a named color that would make a marked cell pass for a shade, or for a missing cell.
fn check_mark(mark: Mark, named: Color?, shades: Ramp, missing: Color?) fails BadMark {
  claim succeeds
    == (named is none
      or (named != missing and every level in 0..=shades.top() { shades.shade(level) != named }))

  color = named else return
  for level in 0..=shades.top() {
    if shades.shade(level) == color { fail BadMark { mark, color, shared_with: none } }
  }

  if color == missing { fail BadMark { mark, color, shared_with: Mark.missing } }
}

// Picks each mark that isn't named.
fn palette_from(
  shades: Ramp,
  named_missing: Color?,
  named_below: Color?,
  named_above: Color?,
) -> Palette {
  proved require can_mark(shades, named_missing, named_below, named_above)

  claim result.ramp == shades
  claim if named_missing is some(color) { result.missing == color }
  claim if named_below is some(color) { result.below == color }
  claim if named_above is some(color) { result.above == color }
  claim if named_below is none or named_above is none { result.below != result.above }
  claim if named_missing is none { not is_page(result.missing) }
  claim if named_below is none { not is_page(result.below) }
  claim if named_above is none { not is_page(result.above) }

  var taken = List.filled_by(shades.top() + 1, level => shades.shade(level))
  var seen = looks_of(shades)

  // The marks that are picked have to keep clear of the pages, and of all the named ones.
  for reserved in [white, black, named_missing, named_below, named_above] {
    color = reserved else continue
    taken.push(color)
    looks.add_looks(edit seen, color)
  }

  missing = named_missing else pick_mark(colors.rgb(153, 153, 153), edit taken, edit seen)
  below = named_below else pick_mark(shades.shade(0), edit taken, edit seen)
  above = named_above else pick_mark(shades.shade(shades.top()), edit taken, edit seen)
  Palette {
    ramp: shades,
    missing,
    below,
    above,
    table: PixelTable.new(shades, missing, below, above),
  }
}

// Returns the ways that a ramp's shades can look.
fn looks_of(shades: Ramp) -> List<Look> {
  var found = List<Look>()

  // Neighboring shades look alike, so every eighth one is enough to judge what stands out.
  for level in 0..=shades.top() by 8 { looks.add_looks(edit found, shades.shade(level)) }
  found
}

// Returns the free color that's most like `wish`, among those that stand out from all that's seen.
// If none stands out, it returns the one that comes closest to that. The color is then taken.
fn pick_mark(wish: Color, edit taken: List<Color>, edit seen: List<Look>) -> Color {
  claim not (old taken).has(result) and taken == old taken + [result]

  wished = look_of(wish)
  var ranked = candidates.map(color => {
    look = look_of(color)
    var clearance = clear_distance
    for other in seen { clearance = min(clearance, look.distance(other)) }
    (color, (-clearance, look.distance(wished)))
  })

  ranked.sort_by(((_, rank)) => rank)
  for (color, _) in ranked {
    if not taken.has(color) {
      taken.push(color)
      seen.push(look_of(color))
      return color
    }
  }

  panic("a ramp and its marks can't use up the candidates for marks")
}

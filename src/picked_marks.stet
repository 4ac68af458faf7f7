// Picks colors for the marks that a caller doesn't name.

import colors { Color }
import ./looks { Look, add_looks, look_of }
import ./named_marks { NamedMarks }
import ./ramp { Ramp }

// Colors that are this far apart in Oklab differ at a glance.
const clear_distance = 0.15

// A picked mark has to be seen on a page of either color.
const white = colors.rgb(255, 255, 255)
const black = colors.rgb(0, 0, 0)

// Whether a color is that of a white page or a black one.
pub spec fn is_page(color: Color) -> Bool { color.rgba == 0xffffffff or color.rgba == 0x000000ff }

// Marks come from the 216 colors whose channels are multiples of 51. The shades between two palette
// colors lie along a line, which meets at most 6 of those, so a ramp and the two pages leave at
// least 124 free.
pub const candidates: List<Color> = List.filled_by(216, i => {
  colors.rgb(u8(i / 36 * 51), u8(i / 6 % 6 * 51), u8(i % 6 * 51))
})

// What the next mark has to keep clear of.
pub type Picker {
  pub readonly shades: read Ramp,
  shade_looks: List<Look>,
  // The two pages, the named marks, and those that have been picked so far.
  pub readonly reserved: List<Color>,
}

pub fn Picker.new(shades: Ramp, named: NamedMarks) -> Picker {
  claim result.shades == shades
  claim result.reserved.has(white) and result.reserved.has(black)
  claim every mark in [named.missing, named.below, named.above] {
    if mark is some(color) { result.reserved.has(color) }
  }

  // Neighboring shades look alike, so every eighth one is enough to judge what stands out.
  var shade_looks = List<Look>()
  for level in 0..=shades.top() by 8 { add_looks(edit shade_looks, shades.shade(level)) }

  reserved = [white, black, named.missing, named.below, named.above].filter_map(color => color)
  Picker { shades, shade_looks, reserved }
}

// Returns the best candidate that's neither a shade nor reserved, and reserves it.
pub fn Picker.pick(edit self, wish: Color) -> Color {
  claim @shades == (old self).shades and not @shades.has_shade(result)
  claim not (old @reserved).has(result) and @reserved == old @reserved + [result]

  for rating in @ranked_for(wish) {
    if not @reserved.has(rating.color) and not @shades.has_shade(rating.color) {
      @reserved.push(rating.color)
      return rating.color
    }
  }

  panic("a ramp and its marks can't use up the candidates for marks")
}

// Rates every candidate, and puts the best first.
fn Picker.ranked_for(self, wish: Color) -> List<Rating> {
  var others = copy @shade_looks
  for color in @reserved { add_looks(edit others, color) }

  wished = look_of(wish)
  var ratings = candidates.map(color => {
    look = look_of(color)
    Rating {
      color,
      room: look.distance_to_nearest(others),
      distance_to_wish: look.distance(wished),
    }
  })

  ratings.sort_with(is_better)
  ratings
}

// `room` is the distance to the nearest shade, mark or page.
type Rating { color: Color, room: F64, distance_to_wish: F64 }

// More room is better, until a color has enough to stand out. Between two that stand out, or that
// have the same room, the one that's nearer to the wish is better.
fn is_better(a: Rating, b: Rating) -> Bool {
  both_stand_out = a.room >= clear_distance and b.room >= clear_distance
  if both_stand_out or a.room == b.room {
    a.distance_to_wish < b.distance_to_wish
  } else {
    a.room > b.room
  }
}

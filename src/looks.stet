// Measures how different colors look.

import colors { Color }

// A color's place in Oklab, where distance follows what the eye sees, and black to white is 1. It
// leaves out alpha.
pub type Look { lightness: F64, a: F64, b: F64 }

pub fn look_of(color: Color) -> Look {
  (lightness, a, b) = color.to_oklab()
  Look { lightness, a, b }
}

pub fn Look.distance(self, other: Look) -> F64 { @squared_distance(other).sqrt() }

// With no others, this is infinite.
pub fn Look.distance_to_nearest(self, others: [Look]) -> F64 {
  var least = F64.infinity()
  for other in others { least = min(least, @squared_distance(other)) }
  least.sqrt()
}

fn Look.squared_distance(self, other: Look) -> F64 {
  (lightness, a, b) = (@lightness - other.lightness, @a - other.a, @b - other.b)
  lightness * lightness + a * a + b * b
}

// Adds each way that a color can look. A translucent one takes on some of the page's color, so it's
// also judged on a white page and on a black one.
pub fn add_looks(edit looks: List<Look>, color: Color) {
  looks.push(look_of(color))
  if color.alpha() < 255 {
    looks.extend([look_of(over_gray(color, 255)), look_of(over_gray(color, 0))])
  }
}

// Returns what shows where a color is laid over a gray page, from 0 for black to 255 for white.
fn over_gray(color: Color, page: u8) -> Color {
  alpha = Int(color.alpha())
  channels = [color.red(), color.green(), color.blue()].map(channel => {
    u8((channel * alpha + page * (255 - alpha) + 127) / 255)
  })

  colors.rgb(channels[0], channels[1], channels[2])
}

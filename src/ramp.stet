// The run of shades that comes from mixing each palette color into the next.

import colors { Color }

pub const max_colors = 16

// The number of shades from one palette color up to the next.
pub const shades_per_color = 256

// A shade's place in a ramp. Its high byte picks a color, and its low byte is how much of the next
// color is mixed in.
pub type Level = Int where 0 <= it <= max_level

pub const max_level = (max_colors - 1) * shades_per_color

pub type Ramp { pub readonly colors: List<Color> } where 1 <= colors.size <= max_colors

pub fn Ramp.of(stops: [Color]) -> Ramp? {
  claim (result is not none) == (1 <= stops.size <= max_colors)

  if 1 <= stops.size <= max_colors { Ramp { colors: stops } } else { none }
}

// The level of the last color. A lone color runs into itself, so that a legend still has a length.
pub fn Ramp.top(self) -> Level { max(@colors.size - 1, 1) * shades_per_color }

// Returns the color at an index. The last one goes on forever.
pub fn Ramp.color(self, index: Size) -> Color { @colors[min(index, @colors.size - 1)] }

pub fn Ramp.shade(self, level: Level) -> Color {
  spec last = @colors.size - 1
  spec before = @colors[min(level / 256, last)]
  spec after = @colors[min(level / 256 + 1, last)]

  claim is_mix(result.red(), before.red(), after.red(), level % 256)
  claim is_mix(result.green(), before.green(), after.green(), level % 256)
  claim is_mix(result.blue(), before.blue(), after.blue(), level % 256)
  claim is_mix(result.alpha(), before.alpha(), after.alpha(), level % 256)

  // A ramp starts and ends on the caller's own colors.
  claim if level == 0 { result == @colors[0] }
  claim if level == @top() { result == @colors[last] }

  from = @color(level / shades_per_color)
  to = @color(level / shades_per_color + 1)
  weight = u8(level % shades_per_color)
  red = mix(from.red(), to.red(), weight)
  green = mix(from.green(), to.green(), weight)
  blue = mix(from.blue(), to.blue(), weight)
  colors.rgb(red, green, blue).with_alpha(mix(from.alpha(), to.alpha(), weight))
}

pub fn Ramp.has_shade(self, color: Color) -> Bool {
  claim result == any level in 0..=@top() { @shade(level) == color }

  for level in 0..=@top() {
    if @shade(level) == color { return true }
  }

  false
}

// Returns the byte nearest to `weight` 256ths of the way from `from` to `to`.
fn mix(from: u8, to: u8, weight: u8) -> u8 {
  claim min(from, to) <= result <= max(from, to)
  claim is_mix(result, from, to, weight)

  u8((Int(from) * (shades_per_color - Int(weight)) + Int(to) * weight + 128) / shades_per_color)
}

// Whether `mixed` is within a half of the point that's `weight` 256ths of the way along.
spec fn is_mix(mixed: Int, from: Int, to: Int, weight: Int) -> Bool {
  -128 <= (mixed - from) * 256 - (to - from) * weight <= 128
}

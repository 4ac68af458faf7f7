// A legend says which color stands for which value.

import colors { Color }
import ./labels
import ./palette { Palette }
import ./ramp { Level }
import ./ruler { Ruler }
import ./scale { Scale }

// How far along a legend's bar something is, from 0 at the low end to 1 at the high end.
pub type Position = F64 where 0.0 <= it <= 1.0

// A round number, and where it stands on the bar.
pub data Tick { value: F64, label: Text, position: Position, color: Color }

pub type Legend {
  pub readonly scale: Scale,
  pub readonly palette: Palette,
  // From the low end to the high end, which both have one.
  pub readonly ticks: List<Tick>,
  ruler: Ruler,
}
  claim identical(@ruler, Ruler.new(@scale, @palette.ramp.top()))
  claim @ruler.top == @palette.ramp.top()
  claim @ruler.low == @scale.low and @ruler.high == @scale.high
  claim every tick in @ticks { tick.color == color_for(tick.value, @ruler, @palette) }
  claim @ticks.size == @scale.numbers.size
  claim every i, tick in @ticks {
    tick.value == @scale.numbers[i] and tick.label.to_float() == tick.value
  }
  claim every tick in @ticks {
    @ruler.place(tick.value) is :inside(level) and tick.position == F64(level) / F64(@ruler.top)
  }

pub fn Legend.new(scale: Scale, palette: Palette) -> Legend {
  claim identical(result.scale, scale) and identical(result.palette, palette)

  top = palette.ramp.top()
  measure = Ruler.new(scale, top)
  texts = labels.for_numbers(scale.numbers)
  var ticks = List<Tick>()
  for i, value in scale.numbers {
    :inside(level) = measure.place(value) else panic("a scale's numbers are inside it")
    color = palette.ramp.shade(level)
    ticks.push(Tick { value, label: texts[i], position: F64(level) / F64(top), color })
  }

  Legend { scale, palette, ticks, ruler: measure }
}

// Returns the color of every cell that holds this value.
pub fn Legend.color_of(self, value: F64) -> Color {
  claim result == color_for(value, Ruler.new(@scale, @palette.ramp.top()), @palette)
  claim (result == @palette.missing) == value.is_nan()

  // An end's mark is only on the other end's cells too if the caller named one color for both.
  spec is_shared = @palette.below == @palette.above

  claim (result == @palette.below) == (value < @scale.low or (is_shared and value > @scale.high))
  claim (result == @palette.above) == (value > @scale.high or (is_shared and value < @scale.low))

  color_for(value, @ruler, @palette)
}

pub proof fn equal_values_get_identical_colors(key: Legend, a: F64, b: F64) {
  require a == b

  claim key.color_of(a) == key.color_of(b)

  ruler.equal_values_share_a_place(key.ruler, a, b)
}

pub proof fn larger_values_get_later_shades(key: Legend, a: F64, b: F64) {
  require key.scale.low <= a <= b <= key.scale.high

  claim key.ruler.place(a) is :inside(first)
    and key.ruler.place(b) is :inside(second)
    and first <= second
    and key.color_of(a) == key.palette.ramp.shade(first)
    and key.color_of(b) == key.palette.ramp.shade(second)

  ruler.levels_rise_with_values(key.ruler, a, b)
}

// Returns the bar's color at a position, for a caller who draws the legend.
pub fn Legend.color_at(self, position: Position) -> Color {
  @palette.ramp.shade((position * F64(@ruler.top)).round().to_int() else panic("it's finite"))
}

pub proof fn the_bar_has_each_ticks_color(key: Legend, i: Size) {
  require i < key.ticks.size

  claim key.color_at(key.ticks[i].position) == key.ticks[i].color

  tick = key.ticks[i]
  if key.ruler.place(tick.value) is :inside(level) {
    a_position_keeps_its_level(tick.position, level, key.ruler.top)
  }
}

proof fn a_position_keeps_its_level(position: Position, level: Level, top: Level) {
  require level <= top, top >= 1, position == F64(level) / F64(top)

  claim (position * F64(top)).round().to_int() == level

  prove (position * F64(top) - F64(level)).abs() <= 0.001
}

pub fn color_for(value: F64, measure: Ruler, palette: Palette) -> Color {
  match measure.place(value) {
    :missing => palette.missing
    :below => palette.below
    :above => palette.above
    :inside(level) => palette.ramp.shade(level)
  }
}

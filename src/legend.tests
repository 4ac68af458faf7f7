import random
import /test/helpers { grays, nan, palette_of, sunset }

test "a legend has a labeled tick at each round number" {
  legend = Legend.new(Scale.covering(:logarithmic, 1.0, 10_000.0), palette_of("black red"))
  expect legend.ticks.map(tick => "{tick.label} {tick.position} {tick.color}") == [
    "1 0 #000000",
    "10 0.25 #400000",
    "100 0.5 #800000",
    "1000 0.75 #bf0000",
    "10000 1 #ff0000",
  ]
}

test "values that aren't on the scale get its marks" {
  legend = Legend.new(Scale.covering(:straight, 0.0, 10.0), sunset)
  expect legend.color_of(nan) == sunset.missing
  expect legend.color_of(-0.001) == sunset.below and legend.color_of(10.001) == sunset.above
  expect legend.color_of(-0.0) == sunset.ramp.shade(0)
}

const palettes = [palette_of("teal"), grays, sunset]

test "each tick's label, position and color all stand for its value" (seed: u32) {
  var rng = random.new(seed)
  scale = helpers.any_scale(edit rng)
  legend = Legend.new(scale, palettes[rng.below(palettes.size)])
  expect legend.ticks.map(tick => tick.value) == scale.numbers
  expect legend.ticks[0].position == 0.0 and legend.ticks[legend.ticks.size - 1].position == 1.0
  for tick in legend.ticks {
    expect tick.label.to_float() == tick.value
    expect (tick.position - helpers.fraction(scale, tick.value)).abs() < 0.0021
    expect legend.color_of(tick.value) == tick.color
    expect legend.color_at(tick.position) == tick.color
  }
}

import random
import ./scale { Scale }
import /test/helpers { black, palette_of, sunset }

// The rows that have a tick mark, from the bottom up.
fn tick_rows(canvas: Picture, dot: Int) -> List<Int> {
  List
    .filled_by(canvas.height, y => y)
    .filter(y => canvas.pixel(bar_width * dot, y) == black)
    .reversed()
}

// Whether the line of text that starts at this row is exactly `text`.
fn says(canvas: Picture, top: Int, text: Str) -> Bool {
  var expected = Picture.blank(canvas.width, font.height)
  font.write(edit expected, text, text_left, 0, 1, black)
  for y in 0..font.height {
    for x in text_left..canvas.width {
      if canvas.pixel(x, top + y) != expected.pixel(x, y) { return false }
    }
  }

  true
}

test "each swatch has its mark's color, and says what it's for" {
  key = Legend.new(Scale.covering(:two_sided, -1.0, 2.5), sunset)
  canvas = draw(key, LegendStyle { bar_height: 100, text_size: 1 })
  expect canvas.height == 100 + 39
  expect canvas.pixel(0, 0) == sunset.above and says(canvas, 0, "> 2.5")
  expect canvas.pixel(0, 123) == sunset.below and says(canvas, 123, "< -2.5")
  expect canvas.pixel(0, 132) == sunset.missing and says(canvas, 132, "n/a")
}

test "the bar runs from the last color down to the first" {
  key = Legend.new(Scale.covering(:straight, 0.0, 256.0), palette_of("navy orange"))
  canvas = draw(key, LegendStyle { bar_height: 257, text_size: 1 })
  for up in 0..=256 {
    expect canvas.pixel(0, margin + 256 - up) == key.palette.ramp.shade(up)
  }
}

test "beside each label, the bar has the color of a cell with that value" (seed: u32) {
  var rng = random.new(seed)
  key = Legend.new(helpers.any_scale(edit rng), sunset)
  canvas = draw(key, LegendStyle { bar_height: 150 + rng.below(50), text_size: 1 })
  rows = tick_rows(canvas, 1)
  expect rows.size == key.ticks.size
  for i, tick in key.ticks { expect canvas.pixel(0, rows[i]) == key.color_of(tick.value) }
  expect says(canvas, rows[0] - 3, key.ticks[0].label)
  expect says(canvas, rows[rows.size - 1] - 3, key.ticks[rows.size - 1].label)
}

test "however short the bar, each label that's drawn is beside its value's color" (seed: u32) {
  var rng = random.new(seed)
  for _ in 0..8 {
    key = Legend.new(helpers.any_scale(edit rng), sunset)
    bar_height = line_height + 1 + rng.below(1 + rng.below(40))
    canvas = draw(key, LegendStyle { bar_height, text_size: 1 })
    var labeled = 0
    for row in tick_rows(canvas, 1) {
      tick = key.ticks.first_where(tick => says(canvas, row - 3, tick.label)) else continue
      expect canvas.pixel(0, row) == key.color_of(tick.value)
      labeled += 1
    }

    expect labeled >= 2
  }
}

test "a short bar leaves out the labels that would overlap" {
  key = Legend.new(Scale.covering(:straight, 0.0, 10.0), sunset)
  canvas = draw(key, LegendStyle { bar_height: 41, text_size: 1 })
  rows = tick_rows(canvas, 1)
  labeled = List.filled_by(11, i => i).filter(i => says(canvas, rows[i] - 3, "{i}"))
  expect labeled == [0, 3, 6, 10]
}

test "a legend fits its picture at any size" (seed: u32) {
  var rng = random.new(seed)
  text_size = 1 + rng.below(3)
  bar_height = line_height * text_size + 1 + rng.below(20)
  canvas =
    draw(Legend.new(helpers.any_scale(edit rng), sunset), LegendStyle { bar_height, text_size })
  expect canvas.height == bar_height + 39 * text_size
}

test "the low end keeps its color when the next tick falls on its row" {
  key = Legend.new(Scale.covering(:logarithmic, 5e-324, 1e200), sunset)
  canvas = draw(key, LegendStyle { bar_height: 11, text_size: 1 })
  expect canvas.pixel(0, margin + 10) == key.color_of(5e-324)
}

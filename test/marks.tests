// Named and picked marks, as a caller sees them.

import colors { Color }
import heatmap { BadMark, BadPalette, Counts, Legend, Palette, Picture, Scale, Summary, colorize }
import random
import ./helpers {
  black, clear, infinity, nan, navy_to_yellow, palette_of, parse_colors, red, white,
}

const cyan = colors.rgb(0, 255, 255)
const row = [nan, -1.0, 0.0, 5.0, 10.0, 11.0]

fn all_three() -> Palette {
  Palette.with_marks(navy_to_yellow, missing: clear, below: cyan, above: red)
}

fn zero_to_ten() -> Scale { Scale.covering(:straight, 0.0, 10.0) }

fn pixels_of(picture: Picture) -> List<Color> {
  List.filled_by(picture.rgba.size / 4, i => picture.pixel(i % picture.width, i / picture.width))
}

test "named marks are in a colored grid, and in the caller's own buffer" {
  map = colorize(row, 6, 1, all_three(), zero_to_ten())
  expect pixels_of(map.picture) == parse_colors("#00000000 cyan navy #808040 yellow red")
  expect map.counts == Counts { below: 1, above: 1, missing: 1 }

  var rgba = List.filled(6 * 4, u8(255))
  expect heatmap.paint(row, zero_to_ten(), all_three(), edit rgba) == map.counts
  expect rgba == map.picture.rgba
}

test "with no mark named, all three are picked" {
  palette = if each(true, false) {
    Palette.new(navy_to_yellow)
  } else {
    Palette.with_marks(navy_to_yellow)
  }

  expect pixels_of(colorize(row, 6, 1, palette, zero_to_ten()).picture)
    == parse_colors("#9999cc #3300cc navy #808040 yellow #33ff33")
}

test "with one mark named, the other two are picked" {
  palette = Palette.with_marks(navy_to_yellow, above: colors.rgb(0xff, 0x14, 0x93))
  pixels = pixels_of(colorize(row, 6, 1, palette, zero_to_ten()).picture)
  expect pixels[2..] == parse_colors("navy #808040 yellow #ff1493")
  expect pixels[0] == palette.missing and pixels[1] == palette.below
  expect palette.missing.alpha() == 255 and palette.below.alpha() == 255
}

test "ends that share a color are still counted apart" {
  map = colorize(row, 6, 1, Palette.with_marks(navy_to_yellow, clear, red, red), zero_to_ten())
  expect pixels_of(map.picture) == parse_colors("#00000000 red navy #808040 yellow red")
  expect map.counts == Counts { below: 1, above: 1, missing: 1 }
}

test "named marks are in a view" {
  (summary, expected) = each(
    (Summary.highest, "#00000000 #808040 yellow red"),
    (Summary.lowest, "#00000000 #808040 cyan navy"),
    (Summary.mean, "#00000000 #808040 #404060 red"),
  )
  cells = [nan, nan, nan, 5.0, -5.0, 10.0, 0.0, 99.0]
  panel = heatmap.view(cells, 8, 1, all_three(), 4, 1, summary, zero_to_ten())
  expect pixels_of(panel.picture) == parse_colors(expected)
  expect panel.counts == Counts { below: 1, above: 1, missing: 3 }
}

test "named marks are in a drawn legend's swatches, and change nothing else in it" {
  missing = each(colors.rgb(255, 0, 255).with_alpha(0x80), red.with_alpha(0), clear)
  key = Legend.new(zero_to_ten(), Palette.with_marks(navy_to_yellow, missing, cyan, red))
  expect key.color_of(nan) == missing

  // The swatches are 20 by 14, with one above the bar and two below it.
  var expected = heatmap.draw_legend(Legend.new(zero_to_ten(), Palette.new(navy_to_yellow)))
  for (top, color) in [(0, red), (302, cyan), (320, missing)] {
    for y in top..top + 14 {
      for x in 0..20 {
        expected.rgba.store_be32((y * expected.width + x) * 4, color.rgba)
      }
    }
  }

  expect heatmap.draw_legend(key) == expected
}

test "named marks are on a logarithmic scale" {
  cells = [0.0, 1.0, 10.0, 100.0, infinity]
  map = colorize(cells, 5, 1, all_three(), Scale.covering(:logarithmic, 1.0, 100.0))
  expect pixels_of(map.picture) == parse_colors("cyan navy #808040 yellow red")
}

test "naming marks changes only the marked cells of any grid, dense or sparse" (seed: u32) {
  var rng = random.new(seed)
  size = rng.below(400)
  cells = if rng.chance(0.5) {
    helpers.any_cells(size, edit rng)
  } else {
    helpers.sparse_cells(size, edit rng)
  }

  plain = colorize(cells, size, 1, Palette.new(navy_to_yellow))
  named = colorize(cells, size, 1, all_three())
  expect named.legend.ticks == plain.legend.ticks and named.counts == plain.counts

  scale = plain.legend.scale
  for i, cell in cells {
    var expected = plain.picture.pixel(i, 0)
    if cell.is_nan() { expected = clear }
    if cell < scale.low { expected = cyan }
    if cell > scale.high { expected = red }
    expect named.picture.pixel(i, 0) == expected
  }
}

test "with named marks, a palette of no colors, or of more than 16, is still refused" {
  size = each(0, 17)
  expect Palette.with_marks(List.filled(size, red), clear, cyan, red) fails BadPalette { size }
}

test "clashing marks are refused in the order missing, below, above" {
  [navy, mixed, yellow] = parse_colors("navy #808040 yellow") else panic("three colors")
  expect Palette.with_marks(navy_to_yellow, navy, mixed, yellow) fails BadMark {
    mark: :missing,
    color: navy,
    shared_with: none,
  }

  expect Palette.with_marks(navy_to_yellow, none, mixed, yellow) fails BadMark {
    mark: :below,
    color: mixed,
    shared_with: none,
  }

  expect Palette.with_marks(navy_to_yellow, red, red, yellow) fails BadMark {
    mark: :below,
    color: red,
    shared_with: some(:missing),
  }
}

test "a palette of one color has it all along the scale, and three marks" {
  expect pixels_of(colorize(row, 6, 1, palette_of("#008080"), zero_to_ten()).picture)
    == parse_colors("#999999 #669933 #008080 #008080 #008080 #006600")
}

fn oklab_distance(a: Color, b: Color) -> F64 {
  (from, to) = (a.to_oklab(), b.to_oklab())
  (from.0 - to.0).hypot(from.1 - to.1).hypot(from.2 - to.2)
}

test "picked marks stand out from a white page and a black one, in the picture and its legend" {
  palette = palette_of(each("#add8e6 #000080", "#008066 #ffff66", "#000033 #ffff00"))
  marks = [palette.below, palette.above, palette.missing]
  for mark in marks {
    expect mark.alpha() == 255
    expect oklab_distance(mark, white) >= 0.15 and oklab_distance(mark, black) >= 0.15
  }

  map = colorize([-1.0, 11.0, nan], 3, 1, palette, zero_to_ten())
  expect pixels_of(map.picture) == marks[..]
  drawn = heatmap.draw_legend(map.legend)
  expect [302, 0, 320].map(top => drawn.pixel(10, top + 7)) == marks[..]
}

test "the page doesn't move marks that are far from white and black" {
  palette = palette_of("#440154 #3b528b #21918c #5ec962 #fde725")
  expect parse_colors("#330000 #ff9900 #9999cc") == [palette.below, palette.above, palette.missing]
}

test "white and black can be named" {
  palette = Palette.with_marks(parse_colors("#add8e6 #000080"), below: white, above: black)
  expect palette.below == white and palette.above == black
}

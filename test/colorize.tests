// Coloring and painting grids, as a caller sees it.

import colors
import heatmap { BadShape, Counts, Scale, choose_scale, colorize, paint }
import random
import ./helpers { grays, in_words, infinity, nan, palette_of, sunset, white }

test "a grid becomes a picture of RGBA bytes, row after row" {
  map = colorize([0, 25, 50, 75, 100, 0], 3, 2, palette_of("#000 #ff800040"))
  expect (map.picture.width, map.picture.height) == (3, 2)
  expect map.picture.rgba[..12] == [0, 0, 0, 255, 64, 32, 0, 207, 128, 64, 0, 160]
  expect map.picture.pixel(1, 1) == colors.rgb(255, 128, 0).with_alpha(64)
  expect map.legend.scale.high == 100.0 and map.counts == Counts {}
}

test "missing and out-of-range cells are marked and counted" {
  cells = [nan, -0.1, 0.0, 10.0, 10.1, infinity, nan, nan]
  map = colorize(cells, 4, 2, grays, Scale.covering(:straight, 0.0, 10.0))
  expect map.counts == Counts { below: 1, above: 2, missing: 3 }
  expect map.picture.pixel(0, 0) == grays.missing and map.picture.pixel(1, 0) == grays.below
  expect map.picture.pixel(0, 1) == grays.above and map.picture.pixel(1, 1) == grays.above
}

test "an F32 cell is read as the nearest F64, so a scale has to cover that" {
  cells: List<F32> = [0.1, 0.3]
  expect colorize(cells, 2, 1, grays, Scale.covering(:straight, 0.0, 0.3)).counts
    == Counts { above: 1 }

  map = colorize(cells, 2, 1, grays, Scale.covering(:straight, 0.0, F64(F32(0.3))))
  expect map.legend.scale.high == 0.35 and map.counts == Counts {}
}

test "a grid whose shape doesn't match its cells is refused" {
  (width, height) = each((2, 2), (7, 1), (0, 6), (-2, -3), (Int.max_value(), 6))
  expect colorize([1, 2, 3, 4, 5, 6], width, height, grays) fails BadShape { cells: 6, .. }
  expect "{BadShape { width: 2, height: 2, cells: 6 }}" == "6 cells don't make a grid of 2 by 2"
}

test "an empty grid makes an empty picture" {
  (width, height) = each((0, 0), (5, 0), (0, 5), (0, Int.max_value()))
  map = colorize(List<F64>(), width, height, grays)
  expect map.picture.rgba.is_empty() and map.counts == Counts {}
}

test "every cell agrees with the legend, and the counts with the picture" (seed: u32) {
  var rng = random.new(seed)
  (width, height) = (rng.below(40), rng.below(10))
  cells = helpers.any_cells(width * height, edit rng)
  map = colorize(cells, width, height, sunset)
  pixels = List.filled_by(cells.size, i => map.picture.pixel(i % width, i / width))
  expect pixels == cells.map(cell => map.legend.color_of(cell))
  expect map.counts.below == pixels.count(pixel => pixel == sunset.below)
  expect map.counts.above == pixels.count(pixel => pixel == sunset.above)
  expect map.counts.missing == pixels.count(pixel => pixel == sunset.missing)
}

test "a grid of many blocks is painted and counted as one" {
  set_time_limit(120s)
  size = (1 << 19) + 77
  cells = List.filled_by(size, i => if i % 1000 == 999 { nan } else { F64(i % 1000) })
  scale = Scale.covering(:straight, 100.0, 900.0)
  map = colorize(cells, size, 1, sunset, scale)
  expect map.counts == Counts { below: 524 * 100 + 100, above: 524 * 98, missing: 524 }

  var rgba = List.filled(size * 4, u8(0))
  expect paint(cells, scale, sunset, edit rgba) == map.counts
  expect rgba == map.picture.rgba
}

test "one spike doesn't hide a few events in a large grid of zeros" {
  set_time_limit(120s)
  var cells = List.filled(1024 * 1024, 0.0)
  for i in 0..90 { cells[i] = F64(1 + i % 10) }
  cells[cells.size - 1] = 1e6

  map = colorize(cells, 1024, 1024, sunset)
  scale = map.legend.scale
  expect (scale.kind, scale.low, scale.high) == (:straight, 0.0, 10.0)
  expect map.counts == Counts { above: 1 } and map.picture.pixel(1023, 1023) == sunset.above
  for x in 0..90 { expect map.picture.pixel(x, 0) != map.legend.color_of(0.0) }
}

test "some rows of a picture can be painted again" {
  var map = colorize([0.0, 10.0, 5.0, 5.0], 2, 2, grays)
  counts = paint([nan, 11.0], map.legend.scale, grays, edit map.picture.rgba[8..])
  expect counts == Counts { above: 1, missing: 1 }
  expect map.picture.pixel(1, 0) == white
  expect map.picture.pixel(0, 1) == grays.missing and map.picture.pixel(1, 1) == grays.above
}

test "a bump that fades to nothing is shown from zero to its peak" {
  // The first never reaches zero, the second does in its corners, and the third is mostly zeros.
  cells = helpers.bump(each(18.0, 2.0, 0.5))
  map = if each(true, false) {
    colorize(cells, 64, 64, grays)
  } else {
    colorize(cells.map(cell => F32(cell)), 64, 64, grays)
  }

  expect map.legend.scale.kind == :straight
  expect map.legend.ticks.map(tick => tick.label).join(" ") == "0 10 20 30 40 50 60 70 80 90 100"
  expect map.counts == Counts {}
  expect map.picture.pixel(32, 32) == white
  expect choose_scale(cells).numbers == map.legend.scale.numbers
}

test "any plume that fades to nothing shows its peak, and its slopes in other colors" (seed: u32) {
  var rng = random.new(seed)
  (width, height) = (rng.between(40, 64), rng.between(40, 64))
  (at_x, at_y) = (rng.below(width), rng.below(height))
  peak = F64(10).pow(200.0 * rng.float() - 100.0)

  // It's pointed or flat on top, and falls by 20 to 2,000 powers of ten within 20 cells of its
  // peak.
  (bluntness, fall) = (1.0 + 2.0 * rng.float(), 20.0 * F64(100).pow(rng.float()))
  cells = List.filled_by(width * height, i => {
    distance = F64(i % width - at_x).hypot(F64(i / width - at_y)) / 20.0
    is_missing = distance > 0.0 and rng.chance(0.02)
    if is_missing { nan } else { peak * F64(10).pow(-fall * distance.pow(bluntness)) }
  })

  map = colorize(cells, width, height, grays)
  expect map.counts.below == 0 and map.counts.above == 0

  // The palette runs from black to white, so a color's first byte says how far up the bar it is.
  shade = Int(map.picture.rgba[(at_y * width + at_x) * 4])
  expect shade > 200
  expect shade - Int(map.legend.color_of(peak / 2.0).red()) > 100
}

test "a grid that fades is painted on the caller's scale, however wide" {
  wide = Scale.covering(:logarithmic, 1e-50, 100.0)
  scale = colorize(helpers.bump(18.0), 64, 64, grays, wide).legend.scale
  expect (scale.kind, scale.low, scale.high) == (:logarithmic, 1e-50, 1e10)
}

// Colors a square grid, and returns its scale and its counts.
fn outcome_of(cells: [F64], scale: Scale? = none) -> (Text, Counts) {
  side = cells.size.isqrt()
  map = colorize(cells, side, side, grays, scale)
  (in_words(map.legend.scale), map.counts)
}

fn readings_with(stand_in: F64) -> List<F64> {
  List.filled_by(100, i => if i % 10 == 0 { stand_in } else { F64(15 + i % 11) })
}

test "a stand-in for missing sets the scale, unless it's replaced or a scale is given" {
  expect outcome_of(readings_with(-9999.0)) == ("straight -10000 2000", Counts {})
  expect outcome_of(readings_with(nan)) == ("straight 15 25", Counts { missing: 10 })
  expect outcome_of(readings_with(-9999.0), Scale.covering(:straight, 15.0, 25.0))
    == ("straight 15 25", Counts { below: 10 })
}

fn correlations(side: Size) -> List<F64> {
  List.filled_by(side * side, i => {
    (x, y) = (i % side, i / side)
    if x == y { 1.0 } else { F64((x + y) % 21 - 10) / 100.0 }
  })
}

test "a correlation matrix's diagonal falls off only once it's rare" {
  expect outcome_of(correlations(50)) == ("straight -0.2 1", Counts {})
  expect outcome_of(correlations(500)) == ("two_sided -0.1 0.1", Counts { above: 500 })
}

test "a negative cell that the sample doesn't see falls off a grid that fades" {
  var cells = helpers.bump(72.0, side: 128)
  expect outcome_of(cells) == ("straight 0 100", Counts {})
  cells[0] = -1.0
  expect outcome_of(cells) == ("straight 0 100", Counts { below: 1 })
}

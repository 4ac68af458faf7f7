// Checks large grids against their legends. Other tests run vector code a lane at a time, so this
// is the one that tries the processor's own instructions, and several threads.
//
// test/large_grids.sh builds and runs it.

import colors
import heatmap { Counts, Kind, Palette }
import random

const width = 4099
const height = 2003

fn check<N: Number>(cells: [N], kind: Kind, palette: Palette) {
  map = heatmap.colorize(cells, width, height, palette)
  scale = map.legend.scale
  if scale.kind != kind {
    panic("the scale is {scale.kind.name}, and should be {kind.name}")
  }

  if heatmap.choose_scale(cells).numbers != scale.numbers { panic("choose_scale chose another") }

  var counts = Counts {}
  for i, cell in cells {
    value = F64(cell)
    if map.picture.pixel(i % width, i / width) != map.legend.color_of(value) {
      panic("cell {i}, which holds {value}, doesn't match the legend")
    }

    counts.below += Int(value < scale.low)
    counts.above += Int(value > scale.high)
    counts.missing += Int(value.is_nan())
  }

  if counts != map.counts { panic("the counts are {map.counts}, and should be {counts}") }

  panel = heatmap.view(cells, width, height, palette, width, height, :mean)
  if panel.picture != map.picture or panel.counts != counts {
    panic("a view at the grid's own size differs")
  }

  Console.print("{kind.name} from {scale.low} to {scale.high}: {counts}")
}

fn plume(spread: F64) -> List<F64> {
  List.filled_by(width * height, i => {
    (x, y) = (i % width - width / 2, i / width - height / 2)
    100.0 * (-F64(x * x + y * y) / spread).exp()
  })
}

// Colors a grid of 4096 by 4096 that's all missing, and so clear, but for its first and last cells.
fn check_clear_grid() {
  (navy, yellow) = (colors.rgb(0, 0, 128), colors.rgb(255, 255, 0))
  clear = colors.rgb(0, 0, 0).with_alpha(0)
  palette =
    Palette.with_marks([navy, yellow], clear, colors.rgb(0, 255, 255), colors.rgb(255, 0, 0))
  var cells = List.filled(4096 * 4096, F64.nan())
  cells[0] = 0.0
  cells[cells.size - 1] = 10.0

  map = heatmap.colorize(cells, 4096, 4096, palette)
  scale = map.legend.scale
  if (scale.kind, scale.low, scale.high) != (:straight, 0.0, 10.0) { panic("the scale is wrong") }
  if map.counts != (Counts { missing: 16_777_214 }) { panic("the counts are {map.counts}") }
  if map.picture.pixel(0, 0) != navy or map.picture.pixel(4095, 4095) != yellow {
    panic("the two real cells have the wrong colors")
  }

  if map.picture.rgba[4..cells.size * 4 - 4].any(byte => byte != 0) {
    panic("a missing cell isn't clear")
  }
}

fn main() {
  check_clear_grid()

  var rng = random.new(1)
  palette = Palette.new(List.filled_by(16, _ => {
    bytes = rng.bytes(4)
    colors.rgb(bytes[0], bytes[1], bytes[2]).with_alpha(bytes[3])
  }))

  see_through = Palette.with_marks(
    [colors.rgb(0, 0, 128), colors.rgb(255, 255, 0)],
    missing: colors.rgb(1, 2, 3).with_alpha(0),
    above: colors.rgb(255, 0, 0).with_alpha(128),
  )

  odd = [F64.nan(), F64.infinity(), -F64.infinity(), 0.0, -0.0, 5e-324, 1e308, -1e308]
  noise = List.filled_by(width * height, _ => {
    if rng.chance(0.01) { odd[rng.below(odd.size)] } else { rng.normal() }
  })

  check(noise, :two_sided, palette)
  check(noise, :two_sided, see_through)
  check(noise.map(x => F32(x + 9.0)), :straight, palette)
  check(noise.map(x => (x * 1000.0).to_int_clamped(0, 1 << 40)), :straight, palette)
  check(noise.map(x => u16((x * 99.0 - 400.0).to_int_clamped(0, 999))), :straight, palette)

  var skewed = noise.map(x => max((x * 3.0).exp(), 5e-324))
  check(skewed, :logarithmic, palette)
  check(skewed.map(x => max(x * 1e-308, 5e-324)), :logarithmic, palette)
  skewed[rng.below(skewed.size)] = 0.0
  check(skewed, :straight, palette)

  // These fade. Most of the second is zeros, so it's searched.
  check(plume(1e4), :straight, palette)
  check(plume(18.0).map(x => F32(x)), :straight, palette)

  // These are searched, and painted from what's found. The third has missing and infinite cells
  // too.
  nan = F64.nan()
  check(noise.map(x => if 2.0 < x < 9.0 { x } else { nan }), :straight, palette)
  check(
    noise.map(x => if 2.0 < x < 9.0 { F32((x * 9.0).exp()) } else { F32(nan) }),
    :logarithmic,
    palette,
  )
  check(noise.map(x => if x.abs() < 2.5 { 0.0 } else { x }), :two_sided, palette)
  check(noise.map(x => u8((x * 40.0 - 90.0).to_int_clamped(0, 255))), :straight, palette)
}

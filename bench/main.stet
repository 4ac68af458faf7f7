// Times the package on grids of 4096 by 4096 cells, beside a plain loop over `Legend.color_of`.

import colors
import heatmap { Palette }
import random

const side = 4096

// Returns the best of five runs, in nanoseconds for each cell.
fn best_time<E>(run: fn() fails E) -> Text fails E {
  var best = F64.infinity()
  for _ in 0..5 {
    start = Clock.monotonic()
    run()
    best = min(best, (Clock.monotonic() - start).float_seconds())
  }

  (best * 1e9 / F64(side * side)).to_fixed(2).pad_start(10)
}

fn measure<N: Number>(name: Str, cells: [N], palette: Palette) {
  var map = heatmap.colorize(cells, side, side, palette)
  var plain = List.filled(cells.size * 4, u8(0))
  whole = best_time(() => { map = heatmap.colorize(cells, side, side, palette) })
  choosing = best_time(() => {
    if heatmap.choose_scale(cells).high != map.legend.scale.high { panic("the choice changed") }
  })

  painting = best_time(() => {
    _ = heatmap.paint(cells, map.legend.scale, palette, edit plain)
  })

  if plain != map.picture.rgba { panic("the two pictures of {name} differ") }

  looping = best_time(() => {
    for i, cell in cells { plain.store_be32(i * 4, map.legend.color_of(F64(cell)).rgba) }
  })

  if plain != map.picture.rgba { panic("the picture of {name} doesn't match its legend") }
  Console.print(
    "{name.pad_end(14)}{map.legend.scale.kind.name.pad_end(12)}{whole}{choosing}{painting}{looping}"
  )
}

fn main() {
  var rng = random.new(1)
  palette = Palette.new(List.filled_by(16, i => colors.rgb(u8(i * 17), u8(i * i), u8(255 - i * 9))))
  noise = List.filled_by(side * side, _ => if rng.chance(0.05) { F64.nan() } else { rng.normal() })

  Console.print("ns per cell   scale         colorize  choosing     paint     plain")
  measure("F64", noise, palette)
  measure("F32", noise.map(x => F32(x + 9.0)), palette)
  measure("skewed F64", noise.map(x => (x * 3.0).exp()), palette)
  measure("sparse u16", noise.map(x => u16((x * 99.0 - 300.0).to_int_clamped(0, 999))), palette)
  measure("sparse F64", noise.map(x => if x > 3.0 { x } else { F64.nan() }), palette)
}

// Times views of 16 million cells, in several shapes, beside `colorize`.

import colors
import heatmap { Palette, Summary, Window }
import random

const size = 4096 * 4096

// Each is a grid's width, and then a picture's width and height.
const shapes = [
  (4096, 400, 300),
  (4096, 1920, 1080),
  (4096, 400, 1),
  (4096, 400, 4096),
  (4096, 1, 1),
  (65536, 400, 300),
  (size, 400, 300),
  (16, 400, 300),
  (4, 400, 300),
  (1, 400, 300),
  (4096, 4096, 4096),
]

// Returns the best of seven runs, in milliseconds.
fn best_time<E>(run: fn() fails E) -> Text fails E {
  var best = F64.infinity()
  for _ in 0..7 {
    start = Clock.monotonic()
    run()
    best = min(best, (Clock.monotonic() - start).float_seconds())
  }

  (best * 1e3).to_fixed(2).pad_start(10)
}

fn measure<N: Number>(name: Str, cells: [N], palette: Palette) {
  var map = heatmap.colorize(cells, size, 1, palette)
  coloring = best_time(() => { map = heatmap.colorize(cells, size, 1, palette) })
  Console.print("{name}, {map.legend.scale.kind.name}\n{"  colorize".pad_end(34)}{coloring}")

  for (width, across, down) in shapes {
    times = Summary.all.map(summary => best_time(() => {
      panel = heatmap.view(cells, width, size / width, palette, across, down, summary)
      if panel.counts != map.counts { panic("the counts of {name} differ") }
    }))

    shape = "  {width} by {size / width} at {across} by {down}"
    Console.print("{shape.pad_end(34)}{times.join("")}")
  }

  window = Window { left: 2000, top: 2000, width: 100, height: 75 }
  zoomed = Summary.all.map(summary => best_time(() => {
    panel = heatmap.view(cells, 4096, 4096, palette, 400, 300, summary, map.legend.scale, window)
    if panel.counts.missing > map.counts.missing { panic("the window has too many cells") }
  }))

  Console.print("{"  a window of 100 by 75".pad_end(34)}{zoomed.join("")}")
}

fn main() {
  var rng = random.new(1)
  palette = Palette.new(List.filled_by(16, i => colors.rgb(u8(i * 17), u8(i * i), u8(255 - i * 9))))
  noise = List.filled_by(size, _ => if rng.chance(0.05) { F64.nan() } else { rng.normal() })

  Console.print("{"ms".pad_end(34)}   highest    lowest      mean")
  measure("F64", noise, palette)
  measure("F32", noise.map(x => F32(x + 9.0)), palette)
  measure("skewed F64", noise.map(x => (x * 3.0).exp()), palette)
  measure("sparse u16", noise.map(x => u16((x * 99.0 - 300.0).to_int_clamped(0, 999))), palette)
}

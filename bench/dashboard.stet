// Times a dashboard that refreshes 50 times. Each refresh colors five large grids and forty panels,
// of five sorts, and draws their legends. The checksum covers all that the last refresh made.

import colors
import heatmap { Heatmap, Palette, Picture }
import random { Rng }

const refreshes = 50
const sorts = ["changes", "temperatures", "latencies", "events", "readings"]

type Cells = doubles(List<F64>) | singles(List<F32>) | counts(List<u16>)
type Grid { sort: Size, width: Size, height: Size, cells: Cells }

fn make_grid(sort: Size, width: Size, height: Size, edit rng: Rng) -> Grid {
  size = width * height
  cells: Cells = match sorts[sort] {
    "changes" => :doubles(List.filled_by(size, _ => rng.normal() * 3.0))
    "temperatures" => :singles(List.filled_by(size, i => {
      (x, y) = (F64(i % width) / F64(width), F64(i / width) / F64(height))
      is_in_patch = (x * 23.0).sin() * (y * 17.0).sin() > 0.7
      F32(if is_in_patch { F64.nan() } else { 30.0 - 25.0 * y + 3.0 * x + rng.normal() })
    }))
    "latencies" => :doubles(List.filled_by(size, _ => F64(10).pow(5.0 * rng.float() - 1.0)))
    "events" => :counts(List.filled_by(size, _ => {
      if rng.chance(0.02) { u16(1 + rng.below(1 + rng.below(200))) } else { 0 }
    }))
    else => :doubles(List.filled_by(size, _ => {
      if rng.chance(0.01) { 50.0 + 10.0 * rng.normal() } else { F64.nan() }
    }))
  }

  Grid { sort, width, height, cells }
}

fn Grid.colorize(self, palette: Palette) -> Heatmap {
  match @cells {
    :doubles(cells) => heatmap.colorize(cells, @width, @height, palette)
    :singles(cells) => heatmap.colorize(cells, @width, @height, palette)
    :counts(cells) => heatmap.colorize(cells, @width, @height, palette)
  }
}

fn add_to_checksum(edit checksum: u64, picture: Picture) {
  for at in 0..picture.rgba.size by 4 {
    checksum = checksum *% 1_000_003 +% picture.rgba.load_le32(at)
  }
}

fn main() {
  var rng = random.new(1)
  palettes = [5, 9, 16].map(size => {
    Palette.new(List.filled_by(size, i => colors.rgb(u8(i * 17), u8(i * i), u8(255 - i * 9))))
  })

  var grids = List.filled_by(5, sort => make_grid(sort, 4096, 4096, edit rng))
  grids.append(List.filled_by(40, i => make_grid(i % 5, 400, 300, edit rng)))

  var seconds = [[0.0; 5]; 2], checksum: u64 = 0, marked = 0
  for refresh in 0..refreshes {
    for i, grid in grids {
      start = Clock.monotonic()
      {
        map = grid.colorize(palettes[(i + refresh) % palettes.size])
        legend = heatmap.draw_legend(map.legend)
        marked += map.counts.below + map.counts.above + map.counts.missing
        if refresh == refreshes - 1 {
          paused = Clock.monotonic()
          add_to_checksum(edit checksum, map.picture)
          add_to_checksum(edit checksum, legend)
          seconds[Int(i >= 5)][grid.sort] -= (Clock.monotonic() - paused).float_seconds()
        }
      }

      seconds[Int(i >= 5)][grid.sort] += (Clock.monotonic() - start).float_seconds()
    }
  }

  Console.print("ms a refresh      grid  8 panels")
  for sort, name in sorts {
    times = seconds.map(row => (row[sort] * 1e3 / F64(refreshes)).to_fixed(2).pad_start(10))
    Console.print("{name.pad_end(12)}{times.join("")}")
  }

  total = seconds[0].sum() + seconds[1].sum()
  Console.print("{total.to_fixed(3)} s in all, {marked} cells marked, checksum {checksum}")
}

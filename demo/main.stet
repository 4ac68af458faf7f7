// Colors three made-up grids, and saves each one beside its legend as a PNG file in tmp/.

import colors
import heatmap { Palette, Picture }
import io
import ./png

const width = 560
const height = 400

fn main() {
  io.make_folders("tmp")
  show("heights", grid(height_at), ["#1b5e3b", "#7fb069", "#e6d690", "#b0703c", "#5c3a2e"])
  show("people", grid(people_at), ["#1a0b40", "#6a1b7c", "#c43c75", "#fc8961", "#fce9a0"])
  show("warming", grid(warming_at), ["#2166ac", "#92c5de", "#f7f7f7", "#f4a582", "#b2182b"])
}

fn show(name: Str, cells: [F64], color_names: [Str]) {
  palette = Palette.new(color_names.map(color => colors.parse(color) else panic("a CSS color")))
  map = heatmap.colorize(cells, width, height, palette)
  legend = heatmap.draw_legend(map.legend, heatmap.LegendStyle { bar_height: 322 })
  io.save("tmp/{name}.png", png.encode(side_by_side(map.picture, legend)))

  (scale, counts) = (map.legend.scale, map.counts)
  Console.print("tmp/{name}.png: {scale.kind.name} from {scale.low} to {scale.high}")
  Console.print("  {counts.below} below, {counts.above} above, {counts.missing} missing")
}

// Puts two pictures on a white page.
fn side_by_side(left: Picture, right: Picture) -> Picture {
  border = 16
  page_width = left.width + right.width + 3 * border
  page_height = max(left.height, right.height) + 2 * border
  var rgba = List.filled(page_width * page_height * 4, u8(255))
  for (part, start) in [(left, border), (right, left.width + 2 * border)] {
    for y in 0..part.height {
      for x in 0..part.width {
        color = part.pixel(x, y)
        at = (y + border) * page_width + start + x
        if color.alpha() > 0 { rgba.store_be32(at * 4, color.rgba) }
      }
    }
  }

  Picture { width: page_width, height: page_height, rgba }
}

fn grid(value_at: fn(F64, F64) -> F64) -> List<F64> {
  List.filled_by(width * height, i => value_at(F64(i % width) / 100.0, F64(i / width) / 100.0))
}

// Nobody measured the lakes.
fn height_at(x: F64, y: F64) -> F64 {
  meters = 900.0 + 620.0 * hills(x, y)
  if meters < 420.0 { F64.nan() } else { meters }
}

// Three towns, with thinly settled land between them.
fn people_at(x: F64, y: F64) -> F64 {
  towns = [(1.5, 1.4, 9000.0), (4.2, 2.9, 2500.0), (4.0, 0.8, 600.0)]
  crowd = towns.sum(((at_x, at_y, peak)) => peak * (-4.0 * (x - at_x).hypot(y - at_y)).exp())
  (crowd + 2.0) * hills(x * 2.0, y * 2.0).exp()
}

// Two sensors are broken, and give wild readings.
fn warming_at(x: F64, y: F64) -> F64 {
  if (x - 1.2).hypot(y - 3.1) < 0.12 { return 850.0 }
  if (x - 4.4).hypot(y - 0.9) < 0.12 { return -999.0 }
  0.3 + 1.9 * hills(y + 7.0, x)
}

// Rolling ground from about -1.5 to 1.5, made of ever finer waves that run in different directions.
fn hills(x: F64, y: F64) -> F64 {
  var total = 0.0
  for i in 0..9 {
    (turn, fineness) = (F64(i) * 2.4, F64(1.5).powi(i))
    (along, across) = (x * turn.cos() + y * turn.sin(), y * turn.cos() - x * turn.sin())
    total += 0.6 * (along * fineness * 1.4 + (across * fineness + turn).sin()).sin() / fineness
  }

  total
}

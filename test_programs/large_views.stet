// Checks views of large grids against plain loops, with the processor's own vector instructions and
// several threads. The checksum covers every value, so two builds can be compared.
//
// test/large_views.sh builds and runs it.

import colors
import heatmap { Counts, Palette, Summary, View, Window }
import random

const palette = Palette.new([colors.rgb(26, 11, 64), colors.rgb(252, 233, 160)]) catch _ {
  panic("two colors make a palette")
}

fn is_right<N: Number>(
  value: F64,
  summary: Summary,
  cells: [N],
  width: Int,
  under: Window,
) -> Bool {
  var lowest = F64.nan(), highest = F64.nan(), sum = 0.0, count = 0.0
  for row in under.top..under.top + under.height {
    for cell in cells.chunk(row, width)[under.left..under.left + under.width] {
      if F64(cell).is_nan() { continue }
      (lowest, highest) = (lowest.min_ignoring_nan(F64(cell)), highest.max_ignoring_nan(F64(cell)))
      (sum, count) = (sum + F64(cell) / 1e10, count + 1.0)
    }
  }

  if count == 0.0 { return value.is_nan() }
  if summary is :highest or (summary is :mean and highest == F64.infinity()) {
    return value == highest
  }

  if summary is :lowest or lowest == -F64.infinity() { return value == lowest }
  lowest <= value <= highest and (value - sum / count * 1e10).abs() <= 1e-9 * max(-lowest, highest)
}

fn check<N: Number>(cells: [N], width: Int, window: Window, size: (Int, Int), edit checksum: u64) {
  var counts: Counts? = none
  for summary in Summary.all {
    panel =
      heatmap.view(cells, width, cells.size / width, palette, size.0, size.1, summary, none, window)
    if counts is none { counts = count(cells, width, window, panel) }
    if counts != panel.counts { panic("the counts of {window} at {size} are {panel.counts}") }

    for i in 0..size.0 * size.1 {
      (x, y) = (i % size.0, i / size.0)
      tip = panel.tooltip(x, y) else panic("it's inside")
      if not is_right(tip.value, summary, cells, width, tip.cells) {
        panic("the {summary} of {tip.cells} isn't {tip.value}")
      }

      if panel.picture.pixel(x, y) != panel.legend.color_of(tip.value) {
        panic("pixel ({x}, {y}) of {size} doesn't match the legend")
      }

      checksum = checksum *% 1_000_003 +% tip.value.bits()
    }
  }
}

fn count<N: Number>(cells: [N], width: Int, window: Window, panel: View) -> Counts {
  var counts = Counts {}
  for row in window.top..window.top + window.height {
    for cell in cells.chunk(row, width)[window.left..window.left + window.width] {
      counts.below += Int(F64(cell) < panel.legend.scale.low)
      counts.above += Int(F64(cell) > panel.legend.scale.high)
      counts.missing += Int(F64(cell).is_nan())
    }
  }

  counts
}

// Reads the cells as a square grid, a wide one and a narrow one.
fn check_shapes<N: Number>(cells: [N], edit checksum: u64) {
  for width in [1001, cells.size / 3, 3] {
    whole = Window { left: 0, top: 0, width, height: cells.size / width }
    inner = Window { left: 1, top: 1, width: width - 2, height: whole.height - 2 }
    check(cells, width, whole, (400, 3), edit checksum)
    check(cells, width, whole, (1, 1), edit checksum)
    check(cells, width, inner, (if width == 1001 { 700 } else { 2 }, 2), edit checksum)
  }

  check(cells, 1001, Window { left: 5, top: 7, width: 990, height: 900 }, (130, 300), edit checksum)
  check(cells, 1001, Window { left: 9, top: 9, width: 90, height: 900 }, (130, 300), edit checksum)
}

fn marked_pixels(panel: View) -> List<(Int, Int)> {
  var marked = List<(Int, Int)>()
  for y in 0..panel.picture.height {
    for x in 0..panel.picture.width {
      color = panel.picture.pixel(x, y)
      if [palette.below, palette.above, palette.missing].has(color) { marked.push((x, y)) }
    }
  }

  marked
}

fn check_two_spikes() {
  var cells = List.filled_by(4096 * 4096, i => F64((i % 4096 + i / 4096) % 50))
  cells[4095 * 4096 + 4095] = 1e6
  cells[2000 * 4096 + 1000] = -1e6
  highest = heatmap.view(cells, 4096, 4096, palette, 400, 300, :highest)
  lowest = heatmap.view(cells, 4096, 4096, palette, 400, 300, :lowest)
  for panel in [highest, lowest] {
    scale = panel.legend.scale
    if (scale.kind, scale.low, scale.high) != (:straight, 0.0, 50.0) { panic("the scale is wrong") }
    if panel.counts != (Counts { below: 1, above: 1 }) { panic("the counts are {panel.counts}") }
  }

  if marked_pixels(highest) != [(399, 299)] { panic("highest marks {marked_pixels(highest)}") }
  if marked_pixels(lowest) != [(97, 146)] { panic("lowest marks {marked_pixels(lowest)}") }
  if lowest.tooltip(97, 146)?.cells != (Window { left: 993, top: 1993, width: 10, height: 14 }) {
    panic("the pit's pixel covers the wrong cells")
  }
}

// Blows up four cells to the largest picture.
fn check_largest_picture() {
  panel = heatmap.view([1, 2, 3, 4], 2, 2, palette, 8192, 8192, :mean)
  quarters = [1.0, 2.0, 3.0, 4.0].map(value => panel.legend.color_of(value))
  for i in 0..8192 * 8192 {
    (x, y) = (i % 8192, i / 8192)
    if panel.picture.pixel(x, y) != quarters[y / 4096 * 2 + x / 4096] {
      panic("pixel ({x}, {y}) of the largest picture is wrong")
    }
  }
}

fn main() {
  check_two_spikes()
  check_largest_picture()

  var rng = random.new(1), checksum: u64 = 0
  noise = List.filled_by(1001 * 1002, _ => if rng.chance(0.05) { F64.nan() } else { rng.normal() })
  odd = [F64.infinity(), -F64.infinity(), -0.0, 1e308, 1.7e308, -1e308]
  check_shapes(noise, edit checksum)
  check_shapes(noise.map(x => if x > 3.0 { odd[rng.below(odd.size)] } else { x }), edit checksum)
  check_shapes(noise.map(x => x.clamp(-4.0, 4.0) * 4e307), edit checksum)
  check_shapes(noise.map(x => F32(if x > 2.5 { x } else { F64.nan() })), edit checksum)
  check_shapes(noise.map(x => (x * 1e15).to_int_clamped(-1 << 60, 1 << 60)), edit checksum)
  check_shapes(noise.map(x => u16((x * 9e3 + 5e4).to_int_clamped(0, 65535))), edit checksum)
  Console.print("checksum {checksum}")
}

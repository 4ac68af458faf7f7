// Draws a legend: an upright bar with its labels, and a swatch for each of the three marks.

import colors { Color }
import ./font
import ./legend { Legend }
import ./picture { Picture }

// In the font's dots.
const bar_width = 10
const tick_width = 2
const text_left = bar_width + tick_width + 2
const line_height = font.height + 2

// From the top of a swatch to the top of the bar, which leaves room for the bar's first label.
const margin = line_height + 6

pub data LegendStyle {
  // In pixels. The swatches add 39 times `text_size` to the picture's height.
  bar_height: Size = 256,
  // Text is 7 times this many pixels high.
  text_size: Size = 2,
  ink: Color = colors.rgb(0, 0, 0),
} where text_size >= 1 and bar_height > line_height * text_size

pub fn draw(key: Legend, style: LegendStyle) -> Picture {
  dot = style.text_size
  bar_top = margin * dot
  below_top = bar_top + style.bar_height + (margin - font.height) * dot
  missing_top = below_top + line_height * dot
  swatches = [
    (0, key.palette.above, "> {key.ticks[key.ticks.size - 1].label}"),
    (below_top, key.palette.below, "< {key.ticks[0].label}"),
    (missing_top, key.palette.missing, "n/a"),
  ]

  var longest = 0
  for tick in key.ticks { longest = max(longest, tick.label.size) }
  for (_, _, text) in swatches { longest = max(longest, text.size) }

  width = (text_left + longest * font.advance) * dot
  var canvas = Picture.blank(width, missing_top + font.height * dot)
  for (top, color, text) in swatches {
    canvas.fill(0, top, bar_width * dot, font.height * dot, color)
    font.write(edit canvas, text, text_left * dot, top, dot, style.ink)
  }

  draw_bar(edit canvas, key, bar_top, style)
  canvas
}

fn draw_bar(edit canvas: Picture, key: Legend, top: Int, style: LegendStyle) {
  dot = style.text_size
  length = style.bar_height - 1
  bottom = top + length
  for up in 0..=length {
    canvas.fill(0, bottom - up, bar_width * dot, 1, key.color_at(F64(up) / F64(length)))
  }

  var free_from = 0
  for i, tick in key.ticks {
    up = (tick.position * F64(length)).round().to_int() else panic("a position is finite")

    // The bottom row has the low end's label, so a tick that's crowded onto it is left out.
    if i > 0 and up == 0 { continue }

    // A row can span several shades. Beside a tick, it shows the one that the tick's value has.
    canvas.fill(0, bottom - up, bar_width * dot, 1, tick.color)
    canvas.fill(bar_width * dot, bottom - up, tick_width * dot, 1, style.ink)

    // Both ends have a label. Between them, one is left out if it would run into another.
    if i == key.ticks.size - 1 or free_from <= up <= length - line_height * dot {
      text_top = bottom - up - font.height * dot / 2
      font.write(edit canvas, tick.label, text_left * dot, text_top, dot, style.ink)
      free_from = up + line_height * dot
    }
  }
}

import random
import ./samples

fn expect_free_marks(palette: Palette) {
  marks = [palette.missing, palette.below, palette.above]
  expect Set.of(marks).size == 3
  for level in 0..=palette.ramp.top() { expect not marks.has(palette.ramp.shade(level)) }
}

test "a palette of no colors, or of more than 16, is refused" {
  size = each(0, 17)
  expect Palette.new(List.filled(size, colors.rgb(1, 2, 3))) fails BadPalette { size }
  expect "{BadPalette { size: 17 }}" == "a palette needs from 1 to 16 colors, and got 17"
}

test "missing cells are gray when the palette has no gray" {
  expect samples.palette_of("navy red yellow").missing == colors.rgb(153, 153, 153)
}

// What a browser shows for a color on a page of this gray, where 0 is black and 255 is white.
fn shown_on(page: u8, color: Color) -> Color {
  opacity = F64(color.alpha()) / 255.0
  channels = [color.red(), color.green(), color.blue()].map(channel => {
    u8((F64(channel) * opacity + F64(page) * (1.0 - opacity)).round().to_int_clamped(0, 255))
  })

  colors.rgb(channels[0], channels[1], channels[2])
}

// Expects each mark to be this far from the others, and from every shade on a white or black page.
fn expect_clear_marks(palette: Palette, least: F64) {
  marks = [palette.missing, palette.below, palette.above].map(look_of)
  for i, mark in marks {
    for other in marks[..i] { expect mark.distance(other) > least }
  }

  for level in 0..=palette.ramp.top() {
    for page in [u8(0), 255] {
      shown = look_of(shown_on(page, palette.ramp.shade(level)))
      for mark in marks { expect mark.distance(shown) > least }
    }
  }
}

test "the marks stand out from every shade of an ordinary palette, and from each other" {
  solid = [samples.sunset, samples.cool_to_warm, "black white", "#999"]
  translucent = ["transparent black", "#f000 #f00", "#00f #fff0 #f00", "#44015480 #fde72580"]
  expect_clear_marks(samples.palette_of(each(solid[..] + translucent)), 0.14)
}

// Sixteen colors at random leave less room. The eye can just tell apart colors that are 0.02 apart.
test "the marks can be told from every shade of any palette, however translucent" (seed: u32) {
  var rng = random.new(seed)
  stops = List.filled_by(1 + rng.below(16), _ => {
    bytes = rng.bytes(4)
    colors.rgb(bytes[0], bytes[1], bytes[2]).with_alpha([0, bytes[3], 255][rng.below(3)])
  })

  expect_clear_marks(Palette.new(stops), 0.06)
}

test "on a white page, no cell of a palette that fades in looks missing" {
  palette = samples.palette_of("transparent black")
  for level in 0..=palette.ramp.top() {
    expect shown_on(255, palette.ramp.shade(level)) != palette.missing
  }
}

test "each end's mark is more like its own end than the other" {
  palette = samples.palette_of(each(samples.sunset, samples.cool_to_warm, "black white"))
  first = look_of(palette.ramp.shade(0))
  last = look_of(palette.ramp.shade(palette.ramp.top()))
  expect look_of(palette.below).distance(first) < look_of(palette.below).distance(last)
  expect look_of(palette.above).distance(last) < look_of(palette.above).distance(first)
}

test "a palette that crosses the whole color cube still leaves three colors free" {
  expect_free_marks(
    samples.palette_of(
      "#000 #fff #f00 #0ff #0f0 #f0f #00f #ff0 #000 #f0f #fff #0f0 #f00 #00f #0ff #ff0"
    )
  )
}

type Corner = u8 where it < 216

test "marks are free even when the palette is made of candidates" (picks: [Corner; 16], size: u8) {
  expect_free_marks(Palette.new(picks[..size % 16 + 1].map(pick => candidates[pick])))
}

import random
import ./looks { Look, look_of }
import ./named_marks { Mark }
import ./picked_marks { candidates }
import /test/helpers { any_color, clear, navy_to_yellow, palette_of, parse_colors, red }

fn expect_free_marks(palette: Palette) {
  marks = [palette.missing, palette.below, palette.above]
  expect Set.of(marks).size == 3
  for level in 0..=palette.ramp.top() { expect not marks.has(palette.ramp.shade(level)) }
}

test "a palette of no colors, or of more than 16, is refused" {
  size = each(0, 17)
  expect Palette.new(List.filled(size, colors.rgb(1, 2, 3))) fails BadPalette { size }
  expect "{BadPalette { size: 17 }}" == "a palette needs from 1 to 16 colors, and got 17"
}

test "missing cells are gray when the palette has no gray" {
  expect palette_of("navy red yellow").missing == colors.rgb(153, 153, 153)
}

// What a browser shows for a color on a page of this gray, where 0 is black and 255 is white.
fn shown_on(page: u8, color: Color) -> Color {
  opacity = F64(color.alpha()) / 255.0
  channels = [color.red(), color.green(), color.blue()].map(channel => {
    u8((F64(channel) * opacity + F64(page) * (1.0 - opacity)).round().to_int_clamped(0, 255))
  })

  colors.rgb(channels[0], channels[1], channels[2])
}

// Expects each mark to be this far from the others, and from every shade on a white or black page.
fn expect_clear_marks(palette: Palette, least: F64) {
  marks = [palette.missing, palette.below, palette.above].map(look_of)
  for i, mark in marks {
    for other in marks[..i] { expect mark.distance(other) > least }
  }

  for level in 0..=palette.ramp.top() {
    for page in [u8(0), 255] {
      shown = look_of(shown_on(page, palette.ramp.shade(level)))
      for mark in marks { expect mark.distance(shown) > least }
    }
  }
}

test "the marks stand out from every shade of an ordinary palette, and from each other" {
  solid = [helpers.sunset_colors, helpers.cool_to_warm_colors, "black white", "#999"]
  translucent = ["transparent black", "#f000 #f00", "#00f #fff0 #f00", "#44015480 #fde72580"]
  expect_clear_marks(palette_of(each(solid[..] + translucent)), 0.14)
}

// Sixteen colors at random leave less room. The eye can just tell apart colors that are 0.02 apart.
test "the marks can be told from every shade of any palette, however translucent" (seed: u32) {
  var rng = random.new(seed)
  stops = List.filled_by(1 + rng.below(16), _ => any_color(edit rng))
  expect_clear_marks(Palette.new(stops), 0.06)
}

test "on a white page, no cell of a palette that fades in looks missing" {
  palette = palette_of("transparent black")
  for level in 0..=palette.ramp.top() {
    expect shown_on(255, palette.ramp.shade(level)) != palette.missing
  }
}

test "each end's mark is more like its own end than the other" {
  palette = palette_of(each(helpers.sunset_colors, helpers.cool_to_warm_colors, "black white"))
  first = look_of(palette.ramp.shade(0))
  last = look_of(palette.ramp.shade(palette.ramp.top()))
  expect look_of(palette.below).distance(first) < look_of(palette.below).distance(last)
  expect look_of(palette.above).distance(last) < look_of(palette.above).distance(first)
}

test "a palette that crosses the whole color cube still leaves three colors free" {
  expect_free_marks(
    palette_of("#000 #fff #f00 #0ff #0f0 #f0f #00f #ff0 #000 #f0f #fff #0f0 #f00 #00f #0ff #ff0")
  )
}

type Corner = u8 where it < 216

test "marks are free even when the palette is made of candidates" (picks: [Corner; 16], size: u8) {
  expect_free_marks(Palette.new(picks[..size % 16 + 1].map(pick => candidates[pick])))
}

fn marks_of(palette: Palette) -> List<Color> { [palette.missing, palette.below, palette.above] }

fn naming(stops: [Color], mark: Mark, color: Color) -> Palette {
  match mark {
    :missing => Palette.with_marks(stops, missing: color)
    :below => Palette.with_marks(stops, below: color)
    :above => Palette.with_marks(stops, above: color)
  }
}

test "named marks are used exactly, and the others are opaque and free" (seed: u32) {
  var rng = random.new(seed)
  stops = List.filled_by(1 + rng.below(16), _ => any_color(edit rng))
  plain = Palette.new(stops)
  shades = List.filled_by(plain.ramp.top() + 1, level => plain.ramp.shade(level))

  // The choices often clash with a shade, with each other, or with what would have been picked.
  choices = marks_of(plain) + [any_color(edit rng), clear, shades[rng.below(shades.size)]]
  named = List.filled_by(3, _ => choices.get(rng.below(choices.size + 3)))
  is_refused = named.any(mark => mark is some(color) and shades.has(color))
    or (named[0] is not none and named[1..].has(named[0]))

  if is_refused {
    expect Palette.with_marks(stops, named[0], named[1], named[2]) fails BadMark { .. }
    return
  }

  palette = Palette.with_marks(stops, named[0], named[1], named[2])
  marks = marks_of(palette)
  expect palette.ramp.colors == stops
  for i, mark in marks {
    if named[i] is some(color) {
      expect mark == color
    } else {
      expect mark.alpha() == 255
        and marks.count(other => other == mark) == 1
        and not shades.has(mark)
    }
  }
}

// Returns how a color looks by itself, on a white page and on a black one.
fn all_looks(color: Color) -> List<Look> {
  [color, shown_on(255, color), shown_on(0, color)].map(look_of)
}

// Expects a picked mark to be 0.15 from white and from black, unless no candidate has more room.
fn expect_clear_of_pages(palette: Palette, mark: Mark) {
  (pages, marks) = (parse_colors("white black"), marks_of(palette))
  picked = look_of(marks[Int(mark)])
  gap = min(picked.distance(look_of(pages[0])), picked.distance(look_of(pages[1])))
  expect gap > 0.0
  if gap >= 0.15 { return }

  shades = List.filled_by(palette.ramp.top() + 1, level => palette.ramp.shade(level))
  others = (pages + marks[..Int(mark)] + marks[Int(mark) + 1..] + shades).flat_map(all_looks)
  for look in candidates.map(look_of) { expect others.any(other => look.distance(other) <= gap) }
}

test "a picked mark is 0.15 from white and black, unless no color has more room" (seed: u32) {
  var rng = random.new(seed)
  var stops = List.filled_by(1 + rng.below(16), _ => any_color(edit rng))
  if rng.chance(0.8) { stops = stops.map(stop => stop.with_alpha(255)) }
  named = List.filled_by(3, _ => if rng.chance(0.2) { any_color(edit rng) } else { none })
  palette = Palette.with_marks(stops, named[0], named[1], named[2]) catch BadMark(_) { return }
  for mark in Mark.all {
    if named[Int(mark)] is none { expect_clear_of_pages(palette, mark) }
  }
}

test "a palette that leaves no color clear of its shades and the pages gets the one that's closest" {
  palette = palette_of("#f06 #000 #00c #f6f #cf0 #03c #33c #9fc #3c0 #f60 #ffc #330")

  // This is 0.13 from white.
  expect palette.above == colors.rgb(0xff, 0xcc, 0xff)
  for mark in Mark.all { expect_clear_of_pages(palette, mark) }
}

test "with no mark named, a palette is the one that new makes" {
  stops = parse_colors(each(helpers.sunset_colors, "transparent black", "#999"))
  expect Palette.with_marks(stops) == Palette.new(stops)
}

test "a picked mark stands out from a named one that has, or nearly has, its usual color" {
  usual = marks_of(Palette.new(navy_to_yellow))[each(0..3)]
  color = colors.rgb(usual.red(), usual.green(), usual.blue() - each(0, 1))
  expect_clear_marks(naming(navy_to_yellow, each(Mark.all), color), 0.14)
}

test "a picked mark stands out from what a see-through one shows on a white page or a black one" {
  stops = parse_colors("#222 #ddd")
  color = each(clear, red.with_alpha(0), colors.rgb(0, 0, 102).with_alpha(128))
  palette = Palette.with_marks(stops, missing: color)
  shown = look_of(shown_on(each(0, 255), color))
  for mark in [palette.below, palette.above] { expect look_of(mark).distance(shown) > 0.14 }
}

test "a mark can't be a palette's color, or a mix of two" {
  (mark, color) = (each(Mark.all), parse_colors("navy #808040 yellow")[each(0..3)])
  expect naming(navy_to_yellow, mark, color) fails BadMark { mark, color, shared_with: none }

  // One byte's difference is enough.
  near = color.with_alpha(254)
  expect marks_of(naming(navy_to_yellow, mark, near))[Int(mark)] == near
}

test "missing can't be clear if a shade is" {
  expect Palette.with_marks(parse_colors("transparent black"), missing: clear) fails BadMark {
    mark: :missing,
    color: clear,
    shared_with: none,
  }
}

test "the ends can share a color, but not with missing" {
  palette = Palette.with_marks(navy_to_yellow, below: red, above: red)
  expect palette.below == red and palette.above == red and palette.missing != red
  expect Palette.with_marks(navy_to_yellow, missing: red, below: red, above: red) fails BadMark {
    mark: :below,
    color: red,
    shared_with: some(:missing),
  }

  expect Palette.with_marks(navy_to_yellow, missing: red, above: red) fails BadMark {
    mark: :above,
    color: red,
    shared_with: some(:missing),
  }
}

test "a mark that's refused says why" {
  expect "{BadMark { mark: :above, color: red, shared_with: none }}"
    == "the mark for above can't be #ff0000, since that's also one of the palette's shades"
  expect "{BadMark { mark: :below, color: clear, shared_with: Mark.missing }}"
    == "the mark for below can't be #00000000, since that's also the mark for missing"
}

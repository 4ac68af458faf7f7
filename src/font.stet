// A dot font with just the characters that a legend needs.

import colors { Color }
import ./picture { Picture }

// In dots. Each character is followed by one blank column.
pub const height = 7
pub const advance = 6

const characters = "0123456789.-e<>n/a "

const dots: [Str; height] = [
  ".###. ..#.. .###. ####. ...#. ##### ..##. ##### .###. .###. ..... ..... ..... ...#. .#... ..... ....# ..... ..... ",
  "#...# .##.. #...# ....# ..##. #.... .#... ....# #...# #...# ..... ..... ..... ..#.. ..#.. ..... ....# ..... ..... ",
  "#...# ..#.. ....# ....# .#.#. ####. #.... ...#. #...# #...# ..... ..... .###. .#... ...#. ####. ...#. .###. ..... ",
  "#...# ..#.. ...#. .###. #..#. ....# ####. ..#.. .###. .#### ..... .###. #...# #.... ....# #...# ..#.. ....# ..... ",
  "#...# ..#.. ..#.. ....# ##### ....# #...# ..#.. #...# ....# ..... ..... ##### .#... ...#. #...# .#... .#### ..... ",
  "#...# ..#.. .#... ....# ...#. #...# #...# ..#.. #...# ...#. .##.. ..... #.... ..#.. ..#.. #...# #.... #...# ..... ",
  ".###. .###. ##### ####. ...#. .###. .###. ..#.. .###. .##.. .##.. ..... .###. ...#. .#... #...# #.... .#### ..... ",
]

// A run of dots in one row of a character.
type Stroke { x: u8, y: u8, width: u8 }

const strokes = List.filled_by(characters.size, glyph => strokes_of(glyph))

fn strokes_of(glyph: Size) -> List<Stroke> {
  var found = List<Stroke>()
  for y, row in dots {
    var x = 0
    for run in row[glyph * advance..(glyph + 1) * advance - 1].split('.') {
      if not run.is_empty() {
        found.push(Stroke { x: u8(x), y: u8(y), width: u8(run.size) })
      }

      x += run.size + 1
    }
  }

  found
}

// `dot` is the side of one dot, in pixels.
pub fn write(edit canvas: Picture, text: Str, left: Int, top: Int, dot: Int, ink: Color) {
  require text.bytes.all(character => characters.has(character))
  require i128(text.size * advance) * dot <= i128(canvas.width) - left

  for i, character in text.bytes {
    glyph = characters.find(character) else panic("the font has it")
    for stroke in strokes[glyph] {
      x = left + (i * advance + stroke.x) * dot
      canvas.fill(x, top + stroke.y * dot, stroke.width * dot, dot, ink)
    }
  }
}

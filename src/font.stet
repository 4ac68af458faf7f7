// A dot font with just the characters that a legend needs.

import colors { Color }
import ./picture { Picture }

// In dots. Each character is followed by one blank column.
pub const height = 7
pub const advance = 6

const characters = "0123456789.-e<>n/a "

const dots: [Str; height] = [
  ".###. ..#.. .###. ####. ...#. ##### ..##. ##### .###. .###. ..... ..... ..... ...#. .#... ..... ....# ..... ..... ",
  "#...# .##.. #...# ....# ..##. #.... .#... ....# #...# #...# ..... ..... ..... ..#.. ..#.. ..... ....# ..... ..... ",
  "#...# ..#.. ....# ....# .#.#. ####. #.... ...#. #...# #...# ..... ..... .###. .#... ...#. ####. ...#. .###. ..... ",
  "#...# ..#.. ...#. .###. #..#. ....# ####. ..#.. .###. .#### ..... .###. #...# #.... ....# #...# ..#.. ....# ..... ",
  "#...# ..#.. ..#.. ....# ##### ....# #...# ..#.. #...# ....# ..... ..... ##### .#... ...#. #...# .#... .#### ..... ",
  "#...# ..#.. .#... ....# ...#. #...# #...# ..#.. #...# ...#. .##.. ..... #.... ..#.. ..#.. #...# #.... #...# ..... ",
  ".###. .###. ##### ####. ...#. .###. .###. ..#.. .###. .##.. .##.. ..... .###. ...#. .#... #...# #.... .#### ..... ",
]

// `dot` is the side of one dot, in pixels.
pub fn write(edit canvas: Picture, text: Str, left: Int, top: Int, dot: Int, ink: Color) {
  require text.bytes.all(character => characters.has(character))
  require i128(text.size * advance) * dot <= i128(canvas.width) - left

  for i, character in text.bytes {
    glyph = characters.find(character) else panic("the font has it")
    for y, row in dots {
      for x in 0..advance {
        if row[glyph * advance + x] == '#' {
          canvas.fill(left + (i * advance + x) * dot, top + y * dot, dot, dot, ink)
        }
      }
    }
  }
}

// Why the vector code paints what the legend shows.

part of paint

proof fn code_picks_the_legends_color(code: Code, value: F64, measure: Ruler, palette: Palette) {
  require measure.top == palette.ramp.top(), is_code_for(code, value, measure)

  claim palette.pixel(code) == pixel_for(value, measure, palette)
}

proof fn pixel_matches_the_legend(rgba: [u8], i: Int, value: F64, key: Legend) {
  require 0 <= i < rgba.size / 4
  require pixel_at(rgba, i)
    == pixel_for(value, Ruler.new(key.scale, key.palette.ramp.top()), key.palette)

  claim rgba.load_be32(i * 4) == key.color_of(value).rgba

  prove pixel_at(rgba, i) == pixel_of(key.color_of(value))

  swapped_bytes_load_back(rgba, i * 4, key.color_of(value).rgba)
}

proof fn swapped_bytes_load_back(bytes: [u8], at: Int, word: u32) {
  require 0 <= at, at + 4 <= bytes.size, bytes.load_le32(at) == word.swap_bytes()

  claim bytes.load_be32(at) == word

  loads_32(bytes, at)
  prove word.swap_bytes().swap_bytes() == word by bits
}

import colors

test "each character is drawn as its dots" {
  (dot, ink) = (each(1, 3), colors.rgb(1, 2, 3))
  var canvas = Picture.blank(characters.size * advance * dot, height * dot)
  write(edit canvas, characters, 0, 0, dot, ink)
  for y in 0..canvas.height {
    for x in 0..canvas.width {
      expect (canvas.pixel(x, y) == ink) == (dots[y / dot][x / dot] == '#')
    }
  }
}

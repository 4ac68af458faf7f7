import random
import ./samples

const sunset = samples.palette_of(samples.sunset)

test "bands and blocks make the picture that one thread would" {
  var rng = random.new(1)
  scale = Scale.covering(:straight, 0.5, 700.0)
  size = each(0, block_size, 2 * block_size, 5 * block_size) + each(0, 77)
  cells =
    List.filled_by(size, _ => if rng.chance(0.1) { F64.nan() } else { rng.float() * 900.0 - 50.0 })

  var banded = List.filled(size * 4, u8(0)), whole = List.filled(size * 4, u8(0xff))
  expect paint(cells, scale, sunset, edit banded, 2)
    == painting.paint(cells, scale, sunset, edit whole)
  expect banded == whole
}

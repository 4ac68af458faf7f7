import random
import ./scale { Kind }
import /test/helpers { any_color, nan }

// One palette of each size, in random colors that aren't all opaque.
const palettes = List.filled_by(16, i => {
  var rng = random.new(i)
  stops = List.filled_by(i + 1, _ => any_color(edit rng))
  Palette.new(stops) catch _ { panic("1 to 16 colors") }
})

fn expect_plain_answer<N: Number>(cells: [N], scale: Scale, palette: Palette) {
  // The buffers start out different, so a byte that isn't written shows up.
  var fast = List.filled(cells.size * 4, u8(0)), plain = List.filled(cells.size * 4, u8(0xff))
  expect paint(cells, scale, palette, edit fast) == plain_paint(cells, scale, palette, edit plain)
  expect fast == plain
}

test "vector code gives the plain answer on any scale" (seed: u32) {
  var rng = random.new(seed)
  scale = helpers.any_scale(edit rng)
  cells = helpers.cells_for(scale, rng.below(200), edit rng)
  expect_plain_answer(cells, scale, palettes[rng.below(16)])
}

test "vector code gives the plain answer around the ends of a row and a block" {
  var rng = random.new(1)
  scale = Scale.covering(each(Kind.all), 0.5, 700.0)
  size = each(0, lanes, block_size, 2 * block_size + lanes) + each(0, 1, lanes - 1)
  expect_plain_answer(helpers.cells_for(scale, size, edit rng), scale, palettes[15])
}

test "vector code gives the plain answer for every level of every size of palette" {
  cells = List.filled_by(4003, i => i - 1)
  expect_plain_answer(cells, Scale.covering(:straight, 0.0, 4000.0), palettes[each(0..16)])
}

test "vector code gives the plain answer on logarithmic scales near the smallest normal float" {
  scale = Scale.covering(:logarithmic, each(5e-324, 1e-308, 2e-308, 5e-308), 1e-306)
  cells = List.filled_by(20 * lanes + 5, i => F64.smallest_normal() * F64(i) / 64.0)
  expect_plain_answer(cells, scale, palettes[15])
}

test "vector code gives the plain answer for other kinds of number" {
  scale = Scale.covering(each(Kind.all), 2.0, 200.0)
  expect_plain_answer(List.filled_by(256, i => u8(i)), scale, palettes[4])
  expect_plain_answer(List.filled_by(99, i => i32(i * 7 - 300)), scale, palettes[4])
  expect_plain_answer(List.filled_by(99, i => F32(i * 7 - 300).sqrt()), scale, palettes[4])
}

test "a whole block of one mark is counted" {
  size = block_size + 5000
  var rgba = List.filled(size * 4, u8(0))
  scale = Scale.covering(each(Kind.all), 1.0, 2.0)
  expect paint(List.filled(size, nan), scale, palettes[1], edit rgba) == Counts { missing: size }
}

test "equal values get identical colors in every lane" {
  scale = Scale.covering(each(Kind.all), 0.001, 7.0)
  (a, b) = each((0.0, -0.0), (0.1, 0.1), (nan, F64.from_bits(0xfff0_0000_0000_0001)))
  cells = List.filled_by(block_size + lanes + 7, i => if i % 3 == 0 { a } else { b })
  var rgba = List.filled(cells.size * 4, u8(0))
  _ = paint(cells, scale, palettes[15], edit rgba)
  expect rgba.chunks(4).all(pixel => pixel == rgba[..4])
}

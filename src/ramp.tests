fn ramp_of(stops: [Color]) -> Ramp { Ramp.of(stops) else panic("1 to 16 colors") }

test "a ramp has from 1 to 16 colors" {
  size = each(0, 1, 2, 16, 17)
  expect (Ramp.of(List.filled(size, colors.rgb(1, 2, 3))) is none) == (size == 0 or size == 17)
}

test "each palette color appears unchanged, evenly spaced" {
  stops = List.filled_by(each(1..=16), i => colors.rgb(u8(i * 17), u8(255 - i), u8(i % 2 * 255)))
  ramp = ramp_of(stops)
  for i, stop in stops { expect ramp.shade(i * 256) == stop }
  expect ramp.top() == max(stops.size - 1, 1) * 256 and ramp.shade(ramp.top()) == stops.last()
}

test "a shade is a mix of its two nearest colors, in all four channels" {
  ramp = ramp_of([
    colors.rgb(9, 9, 9),
    colors.rgb(0, 200, 40).with_alpha(100),
    colors.rgb(255, 100, 40).with_alpha(200),
  ])

  expect ramp.shade(256 + 64) == colors.rgb(64, 175, 40).with_alpha(125)
  expect ramp.shade(256 + 128) == colors.rgb(128, 150, 40).with_alpha(150)
}

test "a mix is the nearest byte to the exact one" (from: u8, to: u8, weight: u8) {
  exact = F64(from) + (F64(to) - F64(from)) * F64(weight) / 256.0
  expect (F64(mix(from, to, weight)) - exact).abs() <= 0.5
}

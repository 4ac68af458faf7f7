// The values, palettes and random inputs that several files' tests share.

import colors { Color }
import random { Rng }
import /src/palette { Palette }
import /src/scale { Kind, Scale }

pub const nan = F64.nan()
pub const infinity = F64.infinity()

pub const black = colors.rgb(0, 0, 0)
pub const white = colors.rgb(255, 255, 255)
pub const red = colors.rgb(255, 0, 0)
pub const clear = colors.rgb(0, 0, 0).with_alpha(0)

pub const navy_to_yellow = parse_colors("navy yellow")
pub const sunset_colors = "#000004 #51127c #b73779 #fc8961 #fcfdbf"
pub const cool_to_warm_colors = "#2166ac #92c5de #f7f7f7 #f4a582 #b2182b"

pub const grays = palette_of("black white")
pub const sunset = palette_of(sunset_colors)

pub fn parse_colors(names: Str) -> List<Color> {
  names.words().map(name => colors.parse(name) else panic("a color"))
}

pub fn palette_of(names: Str) -> Palette {
  Palette.new(parse_colors(names)) catch _ { panic("1 to 16 colors") }
}

pub fn in_words(scale: Scale) -> Text { "{scale.kind.name} {scale.low} {scale.high}" }

// Returns a color that's as likely to be clear, translucent or opaque.
pub fn any_color(edit rng: Rng) -> Color {
  bytes = rng.bytes(4)
  colors.rgb(bytes[0], bytes[1], bytes[2]).with_alpha([0, bytes[3], 255][rng.below(3)])
}

// Returns a positive number that's ordinary, of any size, or near one of F64's limits.
pub fn any_positive(edit rng: Rng) -> F64 {
  match rng.below(5) {
    0 => F64.from_bits(u64(1 + rng.below(1 << rng.below(54))))
    1 => F64.from_bits(F64.max_value().bits() - u64(rng.below(1 << rng.below(54))))
    2 => F64.from_bits(u64(rng.between(1, Int(F64.max_value().bits()))))
    else => F64.from_decimal(rng.between(1, 1000), rng.between(-6, 4))
  }
}

// Returns two different positive numbers in order, which may be only a few floats apart.
pub fn any_positive_range(edit rng: Rng) -> (F64, F64) {
  loop {
    a = any_positive(edit rng)
    near = F64.from_bits(a.bits() ^ u64(rng.below(1 << rng.below(57))))
    b = if rng.chance(0.5) { near } else { any_positive(edit rng) }
    if a != b and b > 0.0 and b.is_finite() { return (min(a, b), max(a, b)) }
  }
}

pub fn any_range(edit rng: Rng) -> (F64, F64) {
  (a, b) = any_positive_range(edit rng)
  rng.choice([(a, b), (-b, -a), (-a, b), (-b, a), (0.0, a), (-a, 0.0)]) else panic("not empty")
}

pub fn any_scale(edit rng: Rng) -> Scale {
  kind = Kind.all[rng.below(3)]
  (low, high) = if kind is :logarithmic {
    any_positive_range(edit rng)
  } else {
    any_range(edit rng)
  }

  Scale.covering(kind, low, high) catch _ { panic("a valid range") }
}

pub fn any_inside(scale: Scale, edit rng: Rng) -> F64 {
  t = rng.float()
  value = if scale.kind is :logarithmic {
    (scale.low.ln() * (1.0 - t) + scale.high.ln() * t).exp()
  } else {
    scale.low * (1.0 - t) + scale.high * t
  }

  value.clamp(scale.low, scale.high)
}

// How far along a scale a value is, from 0 to 1. It's the textbook formula, and shares no code with
// the package.
pub fn fraction(scale: Scale, value: F64) -> F64 {
  (low, high) = (scale.low, scale.high)
  if scale.kind is :logarithmic { return (value.ln() - low.ln()) / (high.ln() - low.ln()) }
  if (high - low).is_finite() { return (value - low) / (high - low) }
  (value / 2.0 - low / 2.0) / (high / 2.0 - low / 2.0)
}

// Returns cells from one scale, with anything from none to nearly all of them replaced by odd ones.
pub fn any_cells(size: Size, edit rng: Rng) -> List<F64> {
  cells_for(any_scale(edit rng), size, edit rng)
}

pub fn cells_for(scale: Scale, size: Size, edit rng: Rng) -> List<F64> {
  odd = [
    nan,
    0.0,
    -0.0,
    infinity,
    -infinity,
    any_positive(edit rng),
    -any_positive(edit rng),
    scale.low,
    scale.high,
    scale.low.nextafter(-infinity),
    scale.high.nextafter(infinity),
  ]

  picked = rng.sample(odd, 1 + rng.below(odd.size))
  odd_share = [0.0, 0.01, 0.3, 0.98][rng.below(4)]
  List.filled_by(size, _ => {
    if rng.chance(odd_share) { picked[rng.below(picked.size)] } else { any_inside(scale, edit rng) }
  })
}

// Returns cells that are mostly missing or mostly one value. The others are scattered or in
// patches, and some grids have a patch of a second common value.
pub fn sparse_cells(size: Size, edit rng: Rng) -> List<F64> {
  rare = any_cells(200, edit rng)
  commons = [nan, nan, 0.0, -0.0, infinity, rare[0]]
  (common, other) = (commons[rng.below(commons.size)], commons[rng.below(commons.size)])
  share = [0.0, 0.001, 0.02, 0.06, 0.3][rng.below(5)]
  var cells =
    List.filled_by(size, _ => if rng.chance(share) { rare[rng.below(200)] } else { common })
  for _ in 0..rng.below(3) {
    start = rng.below(size + 1)
    is_rare = rng.chance(0.5)
    for i in start..min(size, start + rng.below(if is_rare { 200 } else { size + 1 })) {
      cells[i] = if is_rare { rare[i % 200] } else { other }
    }
  }

  cells
}

// Returns a square grid with a peak of 100 in its middle. The less its spread, the faster it fades.
pub fn bump(spread: F64, side: Size = 64) -> List<F64> {
  List.filled_by(side * side, i => {
    (x, y) = (i % side - side / 2, i / side - side / 2)
    100.0 * (-F64(x * x + y * y) / spread).exp()
  })
}

// Returns cells that are on either side of each condition for fading. They span any number of
// powers of ten, often about fifteen, and may have a background, zeros, or a few strays.
pub fn faint_cells(size: Size, edit rng: Rng) -> List<F64> {
  top = any_positive(edit rng)
  powers = [rng.float() * 30.0, 14.5 + rng.float(), rng.float() * 700.0][rng.below(3)]
  faint_share = [0.01, 0.45, 1.0][rng.below(3)]
  var cells = List.filled_by(size, _ => {
    top * if rng.chance(faint_share) { F64(10).pow(-powers * rng.float()) } else { rng.float() }
  })

  odd = [0.0, -0.0, top, top * 1e-20, top * 1e6, -5e-324, -top, nan, -infinity]
  for value in rng.sample(odd, rng.below(4)) {
    share = [0.003, 0.02, 0.7][rng.below(3)]
    for edit cell in cells {
      if rng.chance(share) { cell = value }
    }
  }

  cells
}

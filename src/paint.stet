// Colors cells with vector code, and counts those that aren't on the scale.
//
// The cells go through in batches that stay in the first-level cache. One loop turns each cell into
// a 16-bit code, and another turns each code into a pixel, so that each loop has the narrowest
// lanes that its numbers fit.

import colors { Color }
import ./legend { Legend }
import ./palette { Palette }
import ./ramp
import ./ruler { Even, Logarithmic, Ruler }
import ./scale { Scale }

// How many cells fell off the low end, fell off the high end, and held NaN.
pub data Counts { below: Int = 0, above: Int = 0, missing: Int = 0 }

const batch_size = 512

// A cell's code is its level in the ramp, or else one of these. A clamp turns NaN into its lowest
// value, so `missing_code` has to be the lowest.
const below_code = -1
const above_code = -2
const missing_code = -3

// Writes each cell's color to four bytes of `rgba`.
pub fn paint<N: Number>(cells: [N], scale: Scale, palette: Palette, edit rgba: [u8]) -> Counts {
  require rgba.size == cells.size * 4

  tested claim same as plain_paint

  measure = Ruler.new(scale, palette.ramp.top())
  channels = channels_of(palette)
  var counts = Counts {}, heads = [HeadOrCode(0); batch_size], all_codes = [i16(0); batch_size]
  for start in 0..cells.size by batch_size {
    batch = cells[start..min(start + batch_size, cells.size)]
    edit codes = all_codes[..batch.size]
    match measure.spacing {
      :even(even) => code_evenly(batch, measure, even, edit codes)
      :logarithmic(log) => {
        find_heads(batch, measure, edit heads[..batch.size])
        code_heads(heads[..batch.size], measure, log, edit codes)
      }
    }

    end = start + batch.size
    color_codes(codes, channels, edit rgba[start * 4..end * 4], cells[end..])
    counts = counts.plus(count_marks(codes))
  }

  counts
}

// What `paint` has to do. Only tests call it.
fn plain_paint<N: Number>(cells: [N], scale: Scale, palette: Palette, edit rgba: [u8]) -> Counts {
  require rgba.size == cells.size * 4

  key = Legend.new(scale, palette)
  for i, cell in cells { rgba.store_be32(i * 4, key.color_of(F64(cell)).rgba) }
  Counts {
    below: cells.count(cell => F64(cell) < scale.low),
    above: cells.count(cell => F64(cell) > scale.high),
    missing: cells.count(cell => F64(cell).is_nan()),
  }
}

pub fn Counts.plus(self, other: Counts) -> Counts {
  Counts {
    below: @below + other.below,
    above: @above + other.above,
    missing: @missing + other.missing,
  }
}

simd fn code_evenly<N: Number>(cells: [N], measure: Ruler, even: Even, edit codes: [i16]) {
  require codes.size == cells.size

  for i, cell in cells {
    value = F64(cell)
    var code = even.measure(value)
    code = if value < measure.low { F64(below_code) } else { code }
    code = if value > measure.high { F64(above_code) } else { code }
    codes[i] = i16(code.to_int_clamped(missing_code, measure.top))
  }
}

type HeadOrCode = i32 where missing_code <= it <= ruler.max_head

// Writes each cell's head, or its code if it isn't on the scale. The logarithm can then be finished
// in 32-bit lanes.
simd fn find_heads<N: Number>(cells: [N], measure: Ruler, edit heads: [HeadOrCode]) {
  require heads.size == cells.size

  for i, cell in cells {
    value = F64(cell)

    // Reading a NaN's bits takes a branch, which scattered missing cells would make unpredictable.
    var head: i32 = ruler.head_of(if value > measure.low { value } else { measure.low })
    head = if value < measure.low { below_code } else { head }
    head = if value > measure.high { above_code } else { head }
    heads[i] = if value.is_nan() { missing_code } else { head }
  }
}

simd fn code_heads(heads: [HeadOrCode], measure: Ruler, log: Logarithmic, edit codes: [i16]) {
  require codes.size == heads.size

  for i, head in heads {
    level = i32(log.measure(max(head, 0)).to_int_clamped(0, measure.top))
    codes[i] = i16(if head < 0 { head } else { level })
  }
}

// One channel of a palette, as tables that each take one shuffle to read. A level's high byte picks
// its two colors from `from` and `to`, and a negative code's low four bits pick its mark.
type Channel { from: [u8; ramp.max_colors], to: [u8; ramp.max_colors], marks: [u8; 16] }

fn channels_of(palette: Palette) -> [Channel; 4] {
  [
    channel_of(palette, color => color.red()),
    channel_of(palette, color => color.green()),
    channel_of(palette, color => color.blue()),
    channel_of(palette, color => color.alpha()),
  ]
}

fn channel_of(palette: Palette, byte_of: fn(Color) -> u8) -> Channel {
  var channel = Channel { from: [0; ramp.max_colors], to: [0; ramp.max_colors], marks: [0; 16] }
  for i in 0..ramp.max_colors {
    channel.from[i] = byte_of(palette.ramp.color(i))
    channel.to[i] = byte_of(palette.ramp.color(i + 1))
  }

  channel.marks[below_code & 15] = byte_of(palette.below)
  channel.marks[above_code & 15] = byte_of(palette.above)
  channel.marks[missing_code & 15] = byte_of(palette.missing)
  channel
}

// The number of cells that are colored at once, which is how many bytes an AVX2 vector holds.
const lanes = 32

// This stage reads nothing from main memory, so it fetches the next batch's cells in the meantime.
simd fn color_codes<N: Number>(
  codes: [i16],
  channels: [Channel; 4],
  edit rgba: [u8],
  next_cells: [N],
) {
  require rgba.size == codes.size * 4

  var at: Size = 0
  while at + lanes <= codes.size {
    for k in 0..lanes by 8 { next_cells.prefetch(at + k) }
    color_row(codes[at..at + lanes], channels, edit rgba[at * 4..(at + lanes) * 4])
    at += lanes
  }

  // The last few cells go through the same code, in a padded row.
  if at < codes.size {
    var last_codes = [i16(0); lanes], last_rgba = [u8(0); lanes * 4]
    last_codes[..codes.size - at].copy_from(codes[at..])
    color_row(last_codes, channels, edit last_rgba)
    rgba[at * 4..].copy_from(last_rgba[..(codes.size - at) * 4])
  }
}

inline fn color_row(codes: [i16], channels: [Channel; 4], edit rgba: [u8]) {
  require codes.size == lanes, rgba.size == lanes * 4

  var high = [u8(0); lanes], low = [u8(0); lanes], bytes = [[u8(0); lanes]; 4]
  for k in 0..lanes { high[k] = u8.wrap(codes[k] >> 8) }
  for k in 0..lanes { low[k] = u8.wrap(codes[k]) }
  for c in 0..4 {
    var from = [u8(0); lanes], to = [u8(0); lanes], mark = [u8(0); lanes]
    for k in 0..lanes { from[k] = channels[c].from[high[k] & 15] }
    for k in 0..lanes { to[k] = channels[c].to[high[k] & 15] }
    for k in 0..lanes { mark[k] = channels[c].marks[low[k] & 15] }
    for k in 0..lanes { bytes[c][k] = mix(from[k], to[k], low[k]) }
    for k in 0..lanes {
      bytes[c][k] = if high[k] == 0xff { mark[k] } else { bytes[c][k] }
    }
  }

  for k in 0..lanes {
    rgba[k * 4] = bytes[0][k]
    rgba[k * 4 + 1] = bytes[1][k]
    rgba[k * 4 + 2] = bytes[2][k]
    rgba[k * 4 + 3] = bytes[3][k]
  }
}

// The ramp's mix, in 16 bits and with one multiplication. A falling channel's step wraps around,
// and so does the sum, which ends up back between `from` and `to`.
inline fn mix(from: u8, to: u8, weight: u8) -> u8 {
  claim result == (from * (256 - weight) + to * weight + 128) / 256

  step = u16(to) -% u16(from)
  u8(((u16(from) << 8) +% step *% u16(weight) +% 128) >> 8)
}

simd fn count_marks(codes: [i16]) -> Counts {
  require codes.size <= batch_size

  // A batch is too small for these to wrap, and a guard would keep them out of vectors.
  var below: u16 = 0, above: u16 = 0, missing: u16 = 0
  for code in codes {
    below +%= if code == below_code { 1 } else { 0 }
    above +%= if code == above_code { 1 } else { 0 }
    missing +%= if code == missing_code { 1 } else { 0 }
  }

  Counts { below, above, missing }
}

// Colors cells with vector code, and counts those that aren't on the scale.
//
// Each cell is read once and turned into a code, which picks its pixel from the palette's table.

part proofs/vector_paint

import cpu/simd
import cpu/simd512
import ./blocks { block_size, interleaved, prefetch_distance, step_of }
import ./counts { Counts, is_counted }
import ./legend { Legend }
import ./palette { Palette }
import ./pixel_table { Code, above_code, below_code, missing_code }
import ./pixels { is_painted, pixel_at, pixel_for, set_pixel }
import ./ramp
import ./ruler { Even, Head, Logarithmic, Ruler }
import ./scale { Scale }

// The number of cells that are colored at once.
pub const lanes = 32

// Writes each cell's color to four bytes of `rgba`.
pub fn paint<N: Number>(cells: [N], scale: Scale, palette: Palette, edit rgba: [u8]) -> Counts {
  require rgba.size == cells.size * 4

  claim is_painted(rgba, cells, Ruler.new(scale, palette.ramp.top()), palette)
  claim is_counted(result, cells, scale.low, scale.high)
  tested claim same as plain_paint

  measure = Ruler.new(scale, palette.ramp.top())
  var counts = Counts {}
  for start in 0..cells.size by block_size {
    invariant is_painted(rgba[..start * 4], cells[..start], measure, palette)
    invariant is_counted(counts, cells[..start], scale.low, scale.high)

    end = min(start + block_size, cells.size)
    counts =
      counts.plus(paint_block(cells[start..end], measure, palette, edit rgba[start * 4..end * 4]))
  }

  counts
}

// What `paint` has to do. Only tests call it.
fn plain_paint<N: Number>(cells: [N], scale: Scale, palette: Palette, edit rgba: [u8]) -> Counts {
  require rgba.size == cells.size * 4

  key = Legend.new(scale, palette)
  for i, cell in cells { rgba.store_be32(i * 4, key.color_of(F64(cell)).rgba) }
  Counts {
    below: cells.count(cell => F64(cell) < scale.low),
    above: cells.count(cell => F64(cell) > scale.high),
    missing: cells.count(cell => F64(cell).is_nan()),
  }
}

// Like `paint`, for at most one block.
pub simd fn paint_block<N: Number>(
  cells: [N],
  measure: Ruler,
  palette: Palette,
  edit rgba: [u8],
) -> Counts {
  require rgba.size == cells.size * 4, cells.size <= block_size
  proved require measure.top == palette.ramp.top()

  claim is_painted(rgba, cells, measure, palette)
  claim is_counted(result, cells, measure.low, measure.high)

  simd512.enable()
  simd.enable_gathers()
  match measure.spacing {
    :even(even) =>
      paint_by(cells, measure, palette, edit rgba, value => even_code(value, measure, even))

    // A tiny value falls off this scale, so its head doesn't matter.
    :logarithmic(log) if measure.low >= F64.smallest_normal() => {
      paint_by(cells, measure, palette, edit rgba, value => {
        log_code(value, ruler.head_of_normal(value), measure, log)
      })
    }
    :logarithmic(log) => {
      paint_by(cells, measure, palette, edit rgba, value => {
        log_code(value, ruler.head_of(value), measure, log)
      })
    }
  }
}

// Only proofs read `_measure`. It's the ruler that `code_of` has to agree with.
inline fn paint_by<N: Number>(
  cells: [N],
  _measure: Ruler,
  palette: Palette,
  edit rgba: [u8],
  code_of: pure fn(F64) -> Code,
) -> Counts {
  require rgba.size == cells.size * 4, cells.size <= block_size
  proved require _measure.top == palette.ramp.top()
  proved require every cell in cells { is_code_for(code_of(F64(cell)), F64(cell), _measure) }

  claim is_painted(rgba, cells, _measure, palette)
  claim is_counted(result, cells, _measure.low, _measure.high)

  spec mark_codes = cells.map(cell => mark_code_of(F64(cell), _measure))

  prove every i in 0..cells.size {
    palette.table.pixel(code_of(F64(cells[i]))) == pixel_for(F64(cells[i]), _measure, palette)
      and min(code_of(F64(cells[i])), 0) == mark_codes[i]
  } by {
    code_picks_the_legends_color(code_of(F64(cells[i])), F64(cells[i]), _measure, palette)
  }

  pixels = palette.table.pixels[..]
  var below = [u32(0); lanes], above = [u32(0); lanes], missing = [u32(0); lanes]
  rows = cells.size / lanes
  for step in 0..rows {
    invariant every i in 0..rows * lanes {
      if step_of(i / lanes, rows) < step {
        pixel_at(rgba, i) == pixel_for(F64(cells[i]), _measure, palette)
      }
    }

    invariant has_counted(below, mark_codes, below_code, step)
    invariant has_counted(above, mark_codes, above_code, step)
    invariant has_counted(missing, mark_codes, missing_code, step)

    at = interleaved(step, rows) * lanes
    for k in 0..lanes by 8 { cells.prefetch(at + prefetch_distance + k) }
    for k in 0..lanes by 16 { rgba.prefetch((at + prefetch_distance + k) * 4) }

    var values = [0.0; lanes], codes = [Code(0); lanes], row = [u32(0); lanes]
    for k in 0..lanes { values[k] = F64(cells[at + k]) }
    for k in 0..lanes { codes[k] = code_of(values[k]) }
    for k in 0..lanes { row[k] = pixels[codes[k] - missing_code] }
    prove every k in 0..lanes { codes[k] == code_of(F64(cells[at + k])) }
    prove every k in 0..lanes { row[k] == pixel_for(F64(cells[at + k]), _measure, palette) }
    spec before = rgba
    for k in 0..lanes {
      invariant every i in 0..cells.size {
        pixel_at(rgba, i) == if at <= i < at + k { row[i - at] } else { pixel_at(before, i) }
      }

      set_pixel(edit rgba, at + k, row[k])
    }

    count_in_lanes(edit below, codes, below_code)
    count_in_lanes(edit above, codes, above_code)
    count_in_lanes(edit missing, codes, missing_code)
    proof a_step_adds_its_row(mark_codes, codes, step)
  }

  proof {
    lanes_add_up_to_the_count(below, mark_codes, below_code)
    lanes_add_up_to_the_count(above, mark_codes, above_code)
    lanes_add_up_to_the_count(missing, mark_codes, missing_code)
  }

  var counts = Counts { below: total(below), above: total(above), missing: total(missing) }
  for i in rows * lanes..cells.size {
    invariant every j in 0..i {
      pixel_at(rgba, j) == pixel_for(F64(cells[j]), _measure, palette)
    }

    invariant counts.below == mark_codes[..i].count_of(below_code)
    invariant counts.above == mark_codes[..i].count_of(above_code)
    invariant counts.missing == mark_codes[..i].count_of(missing_code)

    code = code_of(F64(cells[i]))
    set_pixel(edit rgba, i, pixels[code - missing_code])
    counts.below += Int(code == below_code)
    counts.above += Int(code == above_code)
    counts.missing += Int(code == missing_code)
  }

  proof mark_codes_count_the_cells(mark_codes, cells, _measure)
  counts
}

// Adds one to the count of each lane that has this code.
inline fn count_in_lanes(edit counts: [u32; lanes], codes: [Code; lanes], code: Code) {
  proved require counts.sum() <= block_size

  claim counts.sum() == (old counts).sum() + codes.count_of(code)

  // A block is too small for these to wrap, and a guard would keep them out of vectors.
  for k in 0..lanes {
    invariant counts.sum() == (old counts).sum() + codes[..k].count_of(code)

    counts[k] +%= if codes[k] == code { 1 } else { 0 }
  }
}

inline fn total(counts: [u32; lanes]) -> Int {
  claim result == counts.sum()

  var sum = 0
  for k in 0..lanes { sum += counts[k] }
  sum
}

inline fn even_code(value: F64, measure: Ruler, even: Even) -> Code {
  claim if identical(measure.spacing, :even(even)) { is_code_for(result, value, measure) }

  proof if measure.low <= value <= measure.high {
    ruler.even_measure_is_not_negative(measure, value)
  }

  var code = even.measure(value)
  code = if value < measure.low { F64(below_code) } else { code }
  code = if value > measure.high { F64(above_code) } else { code }
  i32(code.to_int_clamped(missing_code, ramp.max_level))
}

inline fn log_code(value: F64, head: Head, measure: Ruler, log: Logarithmic) -> Code {
  claim if identical(measure.spacing, :logarithmic(log))
      and (head == ruler.head_of(value) or not value >= measure.low) {
    is_code_for(result, value, measure)
  }

  level = i32(log.measure(head).to_int_clamped(0, ramp.max_level))
  var code = if value >= measure.low { level } else { missing_code }
  code = if value < measure.low { below_code } else { code }
  if value > measure.high { above_code } else { code }
}

// Whether a code stands for the place that the ruler gives a value. It may be past the ruler's top,
// since the palette's table repeats its last color from there on.
spec fn is_code_for(code: Int, value: F64, measure: Ruler) -> Bool {
  opaque

  match measure.place(value) {
    :missing => code == missing_code
    :below => code == below_code
    :above => code == above_code
    :inside(level) => code >= 0 and min(code, measure.top) == level
  }
}

// Colors cells with vector code, and counts those that aren't on the scale.
//
// Each cell is read once and turned into a code, which picks its pixel from the palette's table.

part proofs/vector_paint

import cpu/simd
import cpu/simd512
import ./blocks { block_size, interleaved, prefetch_distance, step_of }
import ./counts { Counts, is_counted }
import ./legend { Legend }
import ./palette { Palette }
import ./pixel_table { Code, PixelTable, above_code, below_code, missing_code }
import ./pixels { is_painted, pixel_at, pixel_for, set_pixel }
import ./ramp
import ./ruler { Even, Head, Logarithmic, Ruler }
import ./scale { Scale }

// The number of cells that are colored at once.
pub const lanes = 32

// Writes each cell's color to four bytes of `rgba`.
pub fn paint<N: Number>(cells: [N], scale: Scale, palette: Palette, edit rgba: [u8]) -> Counts {
  require rgba.size == cells.size * 4

  claim is_painted(rgba, cells, Ruler.new(scale, palette.ramp.top()), palette)
  claim is_counted(result, cells, scale.low, scale.high)
  tested claim same as plain_paint

  measure = Ruler.new(scale, palette.ramp.top())
  var counts = Counts {}
  for start in 0..cells.size by block_size {
    invariant is_painted(rgba[..start * 4], cells[..start], measure, palette)
    invariant is_counted(counts, cells[..start], scale.low, scale.high)

    end = min(start + block_size, cells.size)
    counts =
      counts.plus(paint_block(cells[start..end], measure, palette, edit rgba[start * 4..end * 4]))
  }

  counts
}

// What `paint` has to do. Only tests call it.
fn plain_paint<N: Number>(cells: [N], scale: Scale, palette: Palette, edit rgba: [u8]) -> Counts {
  require rgba.size == cells.size * 4

  key = Legend.new(scale, palette)
  for i, cell in cells { rgba.store_be32(i * 4, key.color_of(F64(cell)).rgba) }
  Counts {
    below: cells.count(cell => F64(cell) < scale.low),
    above: cells.count(cell => F64(cell) > scale.high),
    missing: cells.count(cell => F64(cell).is_nan()),
  }
}

// Like `paint`, for at most one block.
pub simd fn paint_block<N: Number>(
  cells: [N],
  measure: Ruler,
  palette: Palette,
  edit rgba: [u8],
) -> Counts {
  require rgba.size == cells.size * 4, cells.size <= block_size
  proved require measure.top == palette.ramp.top()

  claim is_painted(rgba, cells, measure, palette)
  claim is_counted(result, cells, measure.low, measure.high)

  simd512.enable()
  simd.enable_gathers()
  match measure.spacing {
    :even(even) =>
      paint_by(cells, measure, palette, edit rgba, value => even_code(value, measure, even))

    // A tiny value falls off this scale, so its head doesn't matter.
    :logarithmic(log) if measure.low >= F64.smallest_normal() => {
      paint_by(cells, measure, palette, edit rgba, value => {
        log_code(value, ruler.head_of_normal(value), measure, log)
      })
    }
    :logarithmic(log) => {
      paint_by(cells, measure, palette, edit rgba, value => {
        log_code(value, ruler.head_of(value), measure, log)
      })
    }
  }
}

// Paints as many cells as it can in rows, and the rest singly. From here on, only proofs read the
// ruler, which `code_of` has to agree with.
inline fn paint_by<N: Number>(
  cells: [N],
  measure: Ruler,
  palette: Palette,
  edit rgba: [u8],
  code_of: pure fn(F64) -> Code,
) -> Counts {
  require rgba.size == cells.size * 4, cells.size <= block_size
  proved require measure.top == palette.ramp.top()
  proved require every cell in cells { is_code_for(code_of(F64(cell)), F64(cell), measure) }

  claim is_painted(rgba, cells, measure, palette)
  claim is_counted(result, cells, measure.low, measure.high)

  proof codes_pick_the_legends_colors(cells, measure, palette, code_of)
  end = cells.size / lanes * lanes
  in_rows = paint_rows(cells[..end], measure, palette, edit rgba[..end * 4], code_of)
  left_over = paint_singly(cells[end..], measure, palette, edit rgba[end * 4..], code_of)
  in_rows.plus(left_over)
}

// Like `paint_by`, for cells that make whole rows of `lanes`.
inline fn paint_rows<N: Number>(
  cells: [N],
  _measure: Ruler,
  palette: Palette,
  edit rgba: [u8],
  code_of: pure fn(F64) -> Code,
) -> Counts {
  require rgba.size == cells.size * 4, cells.size <= block_size, cells.size % lanes == 0
  proved require are_codes_for(cells, _measure, palette, code_of)

  claim is_painted(rgba, cells, _measure, palette)
  claim is_counted(result, cells, _measure.low, _measure.high)

  spec mark_codes = cells.map(cell => mark_code_of(F64(cell), _measure))

  var by_lane = LaneCounts {}
  rows = cells.size / lanes
  for step in 0..rows {
    invariant every i in 0..cells.size {
      if step_of(i / lanes, rows) < step {
        pixel_at(rgba, i) == pixel_for(F64(cells[i]), _measure, palette)
      }
    }

    invariant by_lane.has_counted(mark_codes, step)

    at = interleaved(step, rows) * lanes
    for k in 0..lanes by 8 { cells.prefetch(at + prefetch_distance + k) }
    for k in 0..lanes by 16 { rgba.prefetch((at + prefetch_distance + k) * 4) }

    codes = codes_of_row(cells, at, code_of)
    write_row(edit rgba, at, codes, palette.table)
    by_lane.add(codes)
    proof a_step_adds_its_row(mark_codes, codes, step)
  }

  proof lanes_count_the_cells(by_lane, mark_codes, cells, _measure)
  by_lane.total()
}

// Like `paint_by`, a cell at a time.
inline fn paint_singly<N: Number>(
  cells: [N],
  _measure: Ruler,
  palette: Palette,
  edit rgba: [u8],
  code_of: pure fn(F64) -> Code,
) -> Counts {
  require rgba.size == cells.size * 4
  proved require are_codes_for(cells, _measure, palette, code_of)

  claim is_painted(rgba, cells, _measure, palette)
  claim is_counted(result, cells, _measure.low, _measure.high)

  var counts = Counts {}
  for i, cell in cells {
    invariant every j in 0..i {
      pixel_at(rgba, j) == pixel_for(F64(cells[j]), _measure, palette)
    }

    invariant is_counted(counts, cells[..i], _measure.low, _measure.high)

    code = code_of(F64(cell))
    proof unfold mark_code_of(F64(cell), _measure)
    set_pixel(edit rgba, i, palette.table.pixels[code - missing_code])
    counts.below += Int(code == below_code)
    counts.above += Int(code == above_code)
    counts.missing += Int(code == missing_code)
  }

  counts
}

// Returns the codes of the row that starts at this cell.
inline fn codes_of_row<N: Number>(
  cells: [N],
  at: Size,
  code_of: pure fn(F64) -> Code,
) -> [Code; lanes] {
  require at + lanes <= cells.size

  claim every k in 0..lanes { result[k] == code_of(F64(cells[at + k])) }

  var values = [0.0; lanes], codes = [Code(0); lanes]
  for k in 0..lanes { values[k] = F64(cells[at + k]) }
  for k in 0..lanes { codes[k] = code_of(values[k]) }
  codes
}

// Looks up each code's pixel, and writes them to the row that starts at this pixel.
inline fn write_row(edit rgba: [u8], at: Size, codes: [Code; lanes], table: PixelTable) {
  require (at + lanes) * 4 <= rgba.size

  claim every i in 0..rgba.size / 4 {
    pixel_at(rgba, i)
      == if at <= i < at + lanes { table.pixel(codes[i - at]) } else { pixel_at(old rgba, i) }
  }

  var row = [u32(0); lanes]
  for k in 0..lanes { row[k] = table.pixels[codes[k] - missing_code] }
  for k in 0..lanes {
    invariant every i in 0..rgba.size / 4 {
      pixel_at(rgba, i) == if at <= i < at + k { row[i - at] } else { pixel_at(old rgba, i) }
    }

    set_pixel(edit rgba, at + k, row[k])
  }
}

// Each lane keeps its own counts, so that they stay in vectors until the end of a block.
type LaneCounts {
  below: [u32; lanes] = [0; lanes],
  above: [u32; lanes] = [0; lanes],
  missing: [u32; lanes] = [0; lanes],
}

inline fn LaneCounts.add(edit self, codes: [Code; lanes]) {
  proved require max(max(@below.sum(), @above.sum()), @missing.sum()) <= block_size

  count_in_lanes(edit @below, codes, below_code)
  count_in_lanes(edit @above, codes, above_code)
  count_in_lanes(edit @missing, codes, missing_code)
}

inline fn LaneCounts.total(self) -> Counts {
  Counts {
    below: sum_of_lanes(@below),
    above: sum_of_lanes(@above),
    missing: sum_of_lanes(@missing),
  }
}

// Adds one to the count of each lane that has this code.
inline fn count_in_lanes(edit counts: [u32; lanes], codes: [Code; lanes], code: Code) {
  proved require counts.sum() <= block_size

  claim counts.sum() == (old counts).sum() + codes.count_of(code)

  // A block is too small for these to wrap, and a guard would keep them out of vectors.
  for k in 0..lanes {
    invariant counts.sum() == (old counts).sum() + codes[..k].count_of(code)

    counts[k] +%= if codes[k] == code { 1 } else { 0 }
  }
}

inline fn sum_of_lanes(counts: [u32; lanes]) -> Int {
  claim result == counts.sum()

  var sum = 0
  for k in 0..lanes { sum += counts[k] }
  sum
}

inline fn even_code(value: F64, measure: Ruler, even: Even) -> Code {
  claim if identical(measure.spacing, :even(even)) { is_code_for(result, value, measure) }

  proof if measure.low <= value <= measure.high {
    ruler.even_measure_is_not_negative(measure, value)
  }

  var code = even.measure(value)
  code = if value < measure.low { F64(below_code) } else { code }
  code = if value > measure.high { F64(above_code) } else { code }
  i32(code.to_int_clamped(missing_code, ramp.max_level))
}

inline fn log_code(value: F64, head: Head, measure: Ruler, log: Logarithmic) -> Code {
  claim if identical(measure.spacing, :logarithmic(log))
      and (head == ruler.head_of(value) or not value >= measure.low) {
    is_code_for(result, value, measure)
  }

  level = i32(log.measure(head).to_int_clamped(0, ramp.max_level))
  var code = if value >= measure.low { level } else { missing_code }
  code = if value < measure.low { below_code } else { code }
  if value > measure.high { above_code } else { code }
}

// Whether a code stands for the place that the ruler gives a value. It may be past the ruler's top,
// since the palette's table repeats its last color from there on.
spec fn is_code_for(code: Int, value: F64, measure: Ruler) -> Bool {
  opaque

  match measure.place(value) {
    :missing => code == missing_code
    :below => code == below_code
    :above => code == above_code
    :inside(level) => code >= 0 and min(code, measure.top) == level
  }
}

// The package's promises that span several calls, or that are about one kind of number.

import ./heatmap { Heatmap, Legend, Palette, Scale }

pub proof fn no_real_value_looks_missing(key: Legend, real: F64, missing: F64) {
  require not real.is_nan(), missing.is_nan()

  claim key.color_of(real) != key.color_of(missing)
}

pub proof fn ticks_have_their_values_colors(key: Legend) {
  claim every tick in key.ticks { tick.color == key.color_of(tick.value) }
}

// A generic function is proved for the types that the package gives it, so these give it both
// floats.
pub fn choose_f64(cells: [F64]) -> Scale {
  claim if any cell in cells { cell <= 0.0 } { result.kind != :logarithmic }

  heatmap.choose_scale(cells)
}

pub fn choose_f32(cells: [F32]) -> Scale {
  claim if any cell in cells { cell <= 0.0 } { result.kind != :logarithmic }

  heatmap.choose_scale(cells)
}

pub fn choose_int(cells: [Int]) -> Scale {
  claim if any cell in cells { cell <= 0 } { result.kind != :logarithmic }

  heatmap.choose_scale(cells)
}

pub fn colorize_f64(cells: [F64], width: Int, height: Int, palette: Palette) -> Heatmap {
  claim if succeeds and any cell in cells { cell <= 0.0 } {
    result.legend.scale.kind != :logarithmic
  }

  heatmap.colorize(cells, width, height, palette)
}

pub fn colorize_f32(cells: [F32], width: Int, height: Int, palette: Palette) -> Heatmap {
  claim if succeeds and any cell in cells { cell <= 0.0 } {
    result.legend.scale.kind != :logarithmic
  }

  heatmap.colorize(cells, width, height, palette)
}

pub fn colorize_int(cells: [Int], width: Int, height: Int, palette: Palette) -> Heatmap {
  claim if succeeds and any cell in cells { cell <= 0 } { result.legend.scale.kind != :logarithmic }

  prove every cell in cells { cell > 0 or F64(cell) <= 0.0 }
  heatmap.colorize(cells, width, height, palette)
}

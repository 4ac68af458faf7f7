// Why what `view` claims of each pixel keeps the promises about whole views.

part of proved

proof fn every_cell_is_kept<N: Number>(
  panel: View,
  grid: Grid<N>,
  window: Window,
  width: Int,
  height: Int,
  summary: Summary,
) {
  spec area = area_in(window)

  require 1 <= width <= 8192, 1 <= height <= 8192, is_inside(window, grid.width, grid.height)
  require every y in 0..height {
    every x in 0..width {
      panel.tooltip(x, y) is some(tip)
        and is_share(tip.cells.left - window.left, tip.cells.width, x, window.width, width)
        and is_share(tip.cells.top - window.top, tip.cells.height, y, window.height, height)
        and is_summary_of(tip.value, summary, grid, area_in(tip.cells))
    }
  }

  claim every row in area.top..area.bottom {
    every column in area.left..area.right {
      cell = F64(grid.cells[row * grid.width + column])
      summary is :mean or cell.is_nan() or any y in 0..height {
        any x in 0..width {
          panel.tooltip(x, y) is some(tip) and keeps(tip, column, row, cell, summary)
        }
      }
    }
  } by {
    x = pixel_over(column - window.left, window.width, width)
    y = pixel_over(row - window.top, window.height, height)
    cell = F64(grid.cells[row * grid.width + column])
    prove identical(cell, grid.cell(column, row))
    if panel.tooltip(x, y) is some(tip) {
      prove 0 <= column - tip.cells.left < tip.cells.width
      prove 0 <= row - tip.cells.top < tip.cells.height
      unfold is_summary_of(tip.value, summary, grid, area_in(tip.cells))
      prove summary is :mean or cell.is_nan() or keeps(tip, column, row, cell, summary)
    }
  }
}

// Returns a pixel that covers one of a window's columns or rows.
spec fn pixel_over(at: Int, cells: Int, pixels: Int) -> Int {
  opaque

  claim if 0 <= at < cells and pixels >= 1 {
    0 <= result < pixels and result * cells / pixels <= at < (result + 1) * cells / pixels
  }

  if cells > 0 { ((at + 1) * pixels - 1) / cells } else { 0 }
}

proof fn own_size_shows_each_cell<N: Number>(
  panel: View,
  map: Heatmap,
  grid: Grid<N>,
  summary: Summary,
) {
  spec width = grid.width
  spec height = grid.height

  require panel.picture.width == width, panel.picture.height == height
  require map.picture.width == width, map.picture.height == height
  require identical(panel.legend.scale, map.legend.scale),
    identical(panel.legend.palette, map.legend.palette)
  require every i, cell in grid.cells {
    map.picture.pixel(i % width, i / width) == map.legend.color_of(F64(cell))
  }

  require every y in 0..height {
    every x in 0..width {
      panel.tooltip(x, y) is some(tip)
        and is_share(tip.cells.left, tip.cells.width, x, width, width)
        and is_share(tip.cells.top, tip.cells.height, y, height, height)
        and is_summary_of(tip.value, summary, grid, area_in(tip.cells))
        and panel.picture.pixel(x, y) == panel.legend.color_of(tip.value)
    }
  }

  claim every y in 0..height {
    every x in 0..width { panel.picture.pixel(x, y) == map.picture.pixel(x, y) }
  } by {
    i = y * width + x
    cell = F64(grid.cells[i])
    prove i % width == x and i / width == y
    prove map.picture.pixel(x, y) == map.legend.color_of(cell)
    prove identical(cell, grid.cell(x, y))
    if panel.tooltip(x, y) is some(tip) {
      prove tip.cells == Window { left: x, top: y, width: 1, height: 1 }
      unfold is_summary_of(tip.value, summary, grid, area_in(tip.cells))
      if tip.value == cell {
        legend.equal_values_get_identical_colors(map.legend, tip.value, cell)
      }
    }
  }
}

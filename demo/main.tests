test "the demo's grids get one of each kind of scale" {
  set_time_limit(120s)
  expect heatmap.choose_scale(grid(height_at)).kind == :straight
  expect heatmap.choose_scale(grid(people_at)).kind == :logarithmic
  expect heatmap.choose_scale(grid(warming_at)).kind == :two_sided
}

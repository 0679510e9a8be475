test "each figure is rounded up, but not for what it counts as dust" {
  expect [3.0, 3.0 + 1e-11, 3.0 + 1e-9].map(it => tenths_up(it)) == [30, 30, 31]
  expect [350.0, 350.0 + 1e-7, 350.0 + 1e-5].map(it => millimetres_to_cut(it)) == [350, 350, 351]
  expect [350.0, 350.0004, 350.001].map(it => millimetres_to_show(it)) == [350.0, 350.0, 351.0]
}

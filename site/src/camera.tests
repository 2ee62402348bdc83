test "a box that fits is panned wholly into view, and no farther" {
  expect shift_inside(200.0, 50.0, 400.0) == 0.0
  expect shift_inside(20.0, 50.0, 400.0) == 30.0
  expect shift_inside(900.0, 50.0, 400.0) == -550.0
}

test "one that's too large is left alone if its middle shows" {
  expect shift_inside(100.0, 300.0, 400.0) == 0.0
  expect shift_inside(-100.0, 300.0, 400.0) == 140.0
}

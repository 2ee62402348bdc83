const square = Bounds(10.0, 20.0, 30.0, 40.0).corners()

expect area(square) == 1200.0
expect Bounds.around(square).middle() == Point(25.0, 40.0)
expect encloses(square, Point(11.0, 59.0))
expect not encloses(square, Point(9.0, 30.0)) and not encloses(square, Point(41.0, 30.0))

test "an outline is clear of a box on any side of it" {
  (x, y) = each((0.0, 30.0), (41.0, 30.0), (20.0, 10.0), (20.0, 61.0))
  expect is_clear_of(square, Bounds(x, y, 9.0, 9.0))
  expect not overlaps(square, Bounds(x, y, 9.0, 9.0))
}

test "an outline isn't clear of a box that's in it, round it or over its corner" {
  box = each(
    Bounds(20.0, 30.0, 5.0, 5.0),
    Bounds(0.0, 0.0, 99.0, 99.0),
    Bounds(5.0, 15.0, 9.0, 9.0),
  )
  expect not is_clear_of(square, box)
  expect overlaps(square, box)
}

expect not is_clear_of(square, Bounds(0.0, 30.0, 99.0, 2.0))

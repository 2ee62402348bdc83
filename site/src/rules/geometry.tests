const square = Bounds(10.0, 20.0, 30.0, 40.0).corners()

expect area(square) == 1200.0
expect Bounds.around(square).middle() == Point(25.0, 40.0)
expect encloses(square, Point(11.0, 59.0))
expect not encloses(square, Point(9.0, 30.0)) and not encloses(square, Point(41.0, 30.0))

test "an outline is clear of a box on any side of it" {
  (x, y) = each((0.0, 30.0), (41.0, 30.0), (20.0, 10.0), (20.0, 61.0))
  expect is_clear_of(square, Bounds(x, y, 9.0, 9.0))
  expect not overlaps(square, Bounds(x, y, 9.0, 9.0))
}

test "an outline isn't clear of a box that's in it, round it or over its corner" {
  box = each(
    Bounds(20.0, 30.0, 5.0, 5.0),
    Bounds(0.0, 0.0, 99.0, 99.0),
    Bounds(5.0, 15.0, 9.0, 9.0),
  )
  expect not is_clear_of(square, box)
  expect overlaps(square, box)
}

expect not is_clear_of(square, Bounds(0.0, 30.0, 99.0, 2.0))

test "a slanting edge parts the inside from the outside" {
  diamond = [Point(10.0, 0.0), Point(20.0, 10.0), Point(10.0, 20.0), Point(0.0, 10.0)]
  (x, y) = (each(-1.0, 1.0), each(-1.0, 1.0))
  expect encloses(diamond, Point(10.0 + 6.9 * x, 10.0 + 3.0 * y))
  expect not encloses(diamond, Point(10.0 + 7.1 * x, 10.0 + 3.0 * y))
}

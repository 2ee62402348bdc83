fn tear(points: Int) -> List<Point> { List.filled_by(points, i => Point(0.0, 5.0 * F64(i))) }

fn left_of(edge: List<Point>) -> Scrap { Scrap { paper: 0, outline: edge + [Point(-20.0, 10.0)] } }

fn right_of(edge: List<Point>) -> Scrap {
  Scrap { paper: 0, outline: edge.reversed() + [Point(20.0, 10.0)] }
}

test "five shared points make a seam, and four are only a corner" {
  expect Basket([left_of(tear(5)), right_of(tear(5))]).seams
    == [Seam { first: 0, second: 1, points: tear(5) }]
  expect Basket([left_of(tear(4)), right_of(tear(4))]).seams.is_empty()
}

// A fit is measured at the seam's middle, and the tape is laid along its points.
test "a seam runs from end to end, wherever its scrap's outline starts" {
  (outline, start) = (left_of(tear(7)).outline, each(0..8))
  scrap = Scrap { paper: 0, outline: outline[start..].list() + outline[..start].list() }
  seam = Basket([scrap, right_of(tear(7))]).seams[0]
  expect seam.points == tear(7) and seam.middle() == Point(0.0, 15.0)
}

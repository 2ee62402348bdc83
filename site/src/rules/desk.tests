import ./mystery { Mystery }

const sample = Mystery(1, :constable).basket

// Every scrap is face up, straight, and far from the others.
fn spread() -> Desk {
  var desk = Desk(sample)
  for scrap in desk.groups() {
    desk.lay(scrap, desk.pose_of(scrap).moved(Point(3000.0 * F64(scrap), 0.0)))
  }

  desk
}

test "scraps that shared a tear are taped when they nearly line up, on either side" {
  var desk = spread()
  seam = sample.seams[0]
  if each(false, true) { desk.flip(seam.first) }
  target = desk.pose_of(seam.first).about(seam.middle())
  desk.lay(seam.second, target.moved(Point(20.0, -20.0)).turned(each(-1, 0, 1)))
  expect desk.settle(seam.second)
  expect desk.members(seam.first).sorted() == [seam.first, seam.second]
  expect desk.pose_of(seam.second).place(seam.middle()).distance_to(target.at) < 0.001
}

test "they aren't taped if one is too far off, too crooked or the wrong side up" {
  var desk = spread()
  seam = sample.seams[0]
  target = desk.pose_of(seam.first).about(seam.middle())
  for pose in [
    target.moved(Point(31.0, 0.0)), target.turned(2), target.turned(-2), target.flipped(),
  ] {
    desk.lay(seam.second, pose)
    expect not desk.settle(seam.second)
  }
}

test "two scraps in their old places are taped just if their edges ran together" {
  for second in 0..sample.scraps.size {
    for first in 0..second {
      var desk = spread()
      desk.lay(second, desk.pose_of(first))
      (one, other) = (sample.scraps[first], sample.scraps[second])
      touching = one.outline.count(point => other.outline.any(it => it.distance_to(point) < 0.01))
      expect desk.settle(second) == (one.paper == other.paper and touching >= 5)
    }
  }
}

test "a scrap that's dropped in a gap is taped on every side" {
  var desk = spread()
  for scrap in 0..6 { desk.lay(scrap, desk.pose_of(0)) }
  expect desk.settle(3)
  expect desk.members(0).size == 6
}

test "the scrap that was raised last is the one that's picked up" {
  var desk = Desk(sample)
  desk.raise(2)
  expect desk.scrap_at(Point {}) == 2
  desk.raise(7)
  expect desk.scrap_at(Point {}) == 7
  expect desk.scrap_at(Point(900.0, 0.0)) is none
}

test "a quarter turn is clockwise on both sides, and locating undoes placing" {
  pose = Pose {
    pivot: Point(5.0, 5.0),
    at: Point(100.0, 100.0),
    turn: 2,
    side: each(:front, :back),
  }

  above = pose.locate(Point(100.0, 90.0))
  expect pose.place(above).distance_to(Point(100.0, 90.0)) < 0.001
  expect pose.turned(6).place(above).distance_to(Point(110.0, 100.0)) < 0.001
}

test "a crooked scrap shifts to meet a larger group, and a finished paper is set straight" {
  var desk = spread()
  desk.tape(0, 0)
  desk.lay(0, desk.pose_of(0).turned(5))
  desk.close(1, each(0, 2))
  expect desk.members(2).size == 3 and desk.pose_of(2).turn == 5

  for scrap in 3..6 { desk.lay(scrap, desk.pose_of(0)) }
  expect desk.settle(0)
  expect desk.pose_of(2).turn == 0
}

test "a small scrap isn't buried under a large one" {
  var desk = Desk(sample)
  desk.raise(0)
  desk.unbury_after_move(0)
  expect desk.groups() == [1, 2, 3, 4, 5, 0, 6, 7, 8, 9, 10, 11, 12, 13]
}

// The timetable's edge is over a mended ticket's middle, and a scrap lies on the end that shows.
test "a move brings up just what's under it, and Undo goes on to what that would bury" {
  var desk = Desk(Mystery(1, :inspector).basket)
  (timetable, ticket, scrap) = (0, 20, 23)
  for index, seam in copy desk.basket.seams {
    if seam.second < scrap {
      desk.tape(index, if seam.second < ticket { timetable } else { ticket })
    }
  }

  for group in desk.groups() {
    desk.lay(group, Pose { ..desk.pose_of(group), at: Point(0.0, 3000.0) })
  }

  for (piece, x) in [(scrap, 400.0), (ticket, 300.0), (timetable, 0.0)] {
    desk.lay(piece, Pose { ..desk.pose_of(piece), at: Point(x, 0.0) })
  }

  for piece in [ticket, scrap, timetable] { desk.raise(piece) }
  var moved = copy desk, undone = copy desk
  moved.unbury_after_move(timetable)
  undone.unbury_after_undo([desk.group_of[timetable]])
  expect top_three_papers(moved) == [2, 0, 1] and top_three_papers(undone) == [0, 1, 2]
}

// From the bottom up.
fn top_three_papers(desk: Desk) -> List<Int> {
  desk.groups()[desk.groups().size - 3..].map(group => desk.basket.scraps[group].paper)
}

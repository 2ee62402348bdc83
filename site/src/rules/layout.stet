// Spreads scraps over the desk. A `shape` is the width of the spread divided by its height.
import math { pi }
import random
import ./desk { Desk }
import ./geometry { Bounds, Point }
import ./mystery { Mystery }
import ./pose { notches }

// How far apart the spots are that are tried for each group.
const stride = 20.0
const gap = 10.0

// Empties the wastebasket, so that the scraps land at any angle and either side up.
pub fn tip_out(mystery: Mystery, shape: F64) -> Desk {
  var rng = random.new(-mystery.number), desk = Desk(mystery.basket)
  for scrap in desk.groups() {
    desk.lay(scrap, desk.pose_of(scrap).turned(rng.below(notches)))
    if rng.chance(0.4) { desk.flip(scrap) }
  }

  tidy(edit desk, shape)
  desk
}

// Moves the groups apart so that none hides another. The largest go first, and the rest fill gaps.
pub fn tidy(edit desk: Desk, shape: F64) {
  var taken = List<Hull>()
  for group in desk.groups().sorted_by(group => -desk.points(group).size) {
    hull = Hull.around(placed_points(desk, group))
    shift = shift_to_space(hull, desk.pose_of(group).at, taken, shape)
    desk.lay(group, desk.pose_of(group).moved(shift))
    taken.push(Hull.around(placed_points(desk, group)))
  }
}

// The box round these groups on the desk.
pub fn extent(desk: Desk, groups: [Int]) -> Bounds {
  Bounds.around(groups.flat_map(group => placed_points(desk, group)))
}

fn placed_points(desk: Desk, group: Int) -> List<Point> {
  pose = desk.pose_of(group)
  desk.points(group).map(point => pose.place(point))
}

// Looks for room on ever larger rectangles round the middle of the desk.
fn shift_to_space(hull: Hull, middle: Point, taken: [Hull], shape: F64) -> Point {
  var ring = 0
  loop {
    for spot in ring_of_spots(ring) {
      shift = Point(spot.x * shape, spot.y) * stride - middle
      if taken.all(other => hull.would_clear(other, shift)) { return shift }
    }

    ring += 1
  }
}

fn ring_of_spots(ring: Int) -> List<Point> {
  var spots = List<Point>()
  for step in -ring..=ring {
    (along, out) = (F64(step), F64(ring))
    spots.extend([Point(along, -out), Point(out, along), Point(-along, out), Point(-out, -along)])
  }

  spots
}

// How far a group reaches along each of several directions. That fits a slanting scrap far more
// closely than a box does.
type Hull { spans: List<Span> }
type Span { direction: Point, from: F64, to: F64 }

fn Hull.around(points: [Point]) -> Hull {
  spans = List.filled_by(6, i => {
    direction = Point(1.0, 0.0).rotated(F64(i) * pi / 6.0)
    reaches = points.map(point => point.dot(direction))
    Span { direction, from: reaches.min() else 0.0, to: reaches.max() else 0.0 }
  })

  Hull { spans }
}

fn Hull.would_clear(self, other: Hull, shift: Point) -> Bool {
  for i, span in @spans {
    along = shift.dot(span.direction)
    if span.to + along + gap < other.spans[i].from { return true }
    if span.from + along - gap > other.spans[i].to { return true }
  }

  false
}

// Spreads scraps over the desk. A `shape` is the width of the spread divided by its height.
import random
import ./desk { Desk }
import ./geometry { Bounds, Point }
import ./mystery { Mystery }
import ./pose { notches }

// How far apart the spots are that are tried for each group.
const stride = 20.0

// Empties the wastebasket, so that the scraps land at any angle and either side up.
pub fn tip_out(mystery: Mystery, shape: F64) -> Desk {
  var rng = random.new(-mystery.number), desk = Desk(mystery.basket)
  var scraps = desk.groups()
  rng.shuffle(edit scraps)
  for scrap in scraps {
    desk.lay(scrap, desk.pose_of(scrap).turned(rng.below(notches)))
    if rng.chance(0.4) { desk.flip(scrap) }
    desk.raise(scrap)
  }

  pack(edit desk, scraps, shape, -24.0)
  desk
}

// Moves the groups apart so that none hides another, with the largest in the middle.
pub fn tidy(edit desk: Desk, shape: F64) {
  groups = desk.groups().sorted_by(group => {
    box = extent(desk, [group])
    -box.width() * box.height()
  })

  pack(edit desk, groups, shape, 16.0)
}

// The box round these groups on the desk.
pub fn extent(desk: Desk, groups: [Int]) -> Bounds {
  Bounds.around(groups.flat_map(group => {
    pose = desk.pose_of(group)
    desk.points(group).map(point => pose.place(point))
  }))
}

fn pack(edit desk: Desk, groups: [Int], shape: F64, gap: F64) {
  var taken = List<Bounds>()
  for group in groups {
    box = extent(desk, [group]).grown(gap / 2.0)
    shift = shift_to_space(box, taken, shape)
    desk.lay(group, desk.pose_of(group).moved(shift))
    taken.push(box.moved(shift))
  }
}

// Looks for room on ever larger rectangles round the middle of the desk.
fn shift_to_space(box: Bounds, taken: [Bounds], shape: F64) -> Point {
  var ring = 0
  loop {
    for spot in ring_of_spots(ring) {
      shift = Point(spot.x * shape, spot.y) * stride - box.middle()
      moved = box.moved(shift)
      if not taken.any(other => other.meets(moved)) { return shift }
    }

    ring += 1
  }
}

fn ring_of_spots(ring: Int) -> List<Point> {
  var spots = List<Point>()
  for step in -ring..=ring {
    (along, out) = (F64(step), F64(ring))
    spots.extend([Point(along, -out), Point(out, along), Point(-along, out), Point(-out, -along)])
  }

  spots
}

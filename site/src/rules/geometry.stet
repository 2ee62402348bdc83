// Points, boxes and outlines in the plane, with y pointing down.

pub data Point { x: F64 = 0.0, y: F64 = 0.0 }
pub Point is vector

pub fn Point.new(x: F64, y: F64) -> Point { Point { x, y } }
pub fn Point.length(self) -> F64 { (@x * @x + @y * @y).sqrt() }
pub fn Point.distance_to(self, other: Point) -> F64 { (other - self).length() }
pub fn Point.dot(self, other: Point) -> F64 { @x * other.x + @y * other.y }
pub fn Point.cross(self, other: Point) -> F64 { @x * other.y - @y * other.x }

// A step of length 1, a quarter turn clockwise from this direction.
pub fn Point.normal(self) -> Point { Point(-@y, @x) / @length() }

// Turns clockwise about the origin.
pub fn Point.rotated(self, radians: F64) -> Point {
  (sine, cosine) = (radians.sin(), radians.cos())
  Point(@x * cosine - @y * sine, @x * sine + @y * cosine)
}

pub data Bounds { left: F64, top: F64, right: F64, bottom: F64 }

pub fn Bounds.new(left: F64, top: F64, width: F64, height: F64) -> Bounds {
  Bounds { left, top, right: left + width, bottom: top + height }
}

pub fn Bounds.around(points: [Point]) -> Bounds {
  first = points.first() else Point {}
  var bounds = Bounds(first.x, first.y, 0.0, 0.0)
  for point in points {
    bounds.left = min(bounds.left, point.x)
    bounds.top = min(bounds.top, point.y)
    bounds.right = max(bounds.right, point.x)
    bounds.bottom = max(bounds.bottom, point.y)
  }

  bounds
}

pub fn Bounds.width(self) -> F64 { @right - @left }
pub fn Bounds.height(self) -> F64 { @bottom - @top }
pub fn Bounds.middle(self) -> Point { Point(@left + @right, @top + @bottom) / 2.0 }

// The corners, clockwise from the top left.
pub fn Bounds.corners(self) -> List<Point> {
  [Point(@left, @top), Point(@right, @top), Point(@right, @bottom), Point(@left, @bottom)]
}

pub fn Bounds.grown(self, margin: F64) -> Bounds {
  Bounds(@left - margin, @top - margin, @width() + 2.0 * margin, @height() + 2.0 * margin)
}

pub fn Bounds.has(self, point: Point) -> Bool {
  @left <= point.x <= @right and @top <= point.y <= @bottom
}

// The corners of a polygon, clockwise.
pub type Outline = List<Point>

pub fn area(outline: [Point]) -> F64 {
  var twice = 0.0
  for i, point in outline { twice += point.cross(outline[(i + 1) % outline.size]) }
  twice / 2.0
}

// A ray from a point inside crosses the outline an odd number of times.
pub fn encloses(outline: [Point], point: Point) -> Bool {
  // A point that's beyond every corner, in any of the four directions, is outside.
  spec is_to_the_left = every corner in outline { point.x < corner.x }
  claim if is_to_the_left { not result }
  claim if every corner in outline { point.x > corner.x } { not result }
  claim if every corner in outline { point.y < corner.y } { not result }
  claim if every corner in outline { point.y > corner.y } { not result }

  var is_inside = false
  for i, from in outline {
    // From the left, the ray meets every edge that passes its level, so it's out when they close.
    invariant if is_to_the_left and outline.size > 0 {
      is_inside == ((outline[0].y > point.y) != (outline[i % outline.size].y > point.y))
    }

    to = outline[(i + 1) % outline.size]
    if (from.y > point.y) == (to.y > point.y) { continue }
    if is_left_of_edge(point, from, to) { is_inside = not is_inside }
  }

  is_inside
}

// The two ends are tried first, so that rounding can't put the crossing beyond them.
fn is_left_of_edge(point: Point, from: Point, to: Point) -> Bool {
  if (point.x < from.x) == (point.x < to.x) { return point.x < from.x }
  point.x < from.x + (to.x - from.x) * (point.y - from.y) / (to.y - from.y)
}

// No point of the box is inside the outline, or is one of its corners.
pub spec fn are_disjoint(outline: [Point], box: Bounds) -> Bool {
  (every corner in outline { not box.has(corner) })
    and every point: Point { not (box.has(point) and encloses(outline, point)) }
}

// Whether the whole outline is beyond one edge of the box, so that they can't overlap.
pub fn is_clear_of(outline: [Point], box: Bounds) -> Bool {
  claim if result { are_disjoint(outline, box) }

  outline.all(point => point.x < box.left)
    or outline.all(point => point.x > box.right)
    or outline.all(point => point.y < box.top)
    or outline.all(point => point.y > box.bottom)
}

// Whether some of the box is inside an outline whose corners are closer together than the box's.
pub fn overlaps(outline: [Point], box: Bounds) -> Bool {
  claim if result { not is_clear_of(outline, box) }

  if is_clear_of(outline, box) { return false }
  outline.any(point => box.has(point)) or encloses(outline, box.middle())
}

// Rips outlines in two. Both halves get the very same points along the tear, which is how
// basket.stet later tells which scraps really shared one.
import random { Rng }
import ./geometry { Bounds, Outline, Point, area, encloses, is_clear_of }

// The distance from one point of an outline to the next.
const spacing = 5.0

// A tear is drawn at random, and drawn again if it won't do. A paper can do without a lost edge,
// but a case promises its number of scraps.
const edge_attempts = 40
const rip_attempts = 200

// The outline of a paper that's still whole.
pub fn whole(paper: Bounds) -> Outline {
  corners = paper.corners()
  var outline = List<Point>()
  for i, from in corners {
    to = corners[(i + 1) % corners.size]
    steps = steps_between(from, to)
    for step in 0..steps { outline.push(from + (to - from) * (F64(step) / F64(steps))) }
  }

  outline
}

// Tears a piece off the edge and returns it, unless every try took something that's needed. It
// takes up to `reach` of the edge's length.
pub fn lose_edge(edit rng: Rng, edit outline: Outline, needed: [Bounds], reach: F64) -> Outline? {
  claim if result is some(lost) {
    every box in needed { is_clear_of(lost, box) }
  }

  for _ in 0..edge_attempts {
    around = starting_at(outline, rng.below(outline.size))
    end = (reach * (0.5 + 0.5 * rng.float()) / spacing).to_int_clamped(2, outline.size / 2)
    (piece, rest) = rip(edit rng, around, end, 0.14 + 0.22 * rng.float()) else continue
    if needed.all(box => is_clear_of(piece, box)) {
      outline = rest
      return piece
    }
  }

  none
}

// Rips an outline into `count` pieces of roughly equal area, as hands would: in two, and then each
// half again.
pub fn shred(edit rng: Rng, outline: [Point], count: Int) -> List<Outline> {
  claim result.size == max(count, 1)

  if count <= 1 { return [outline.list()] }
  first_count = count / 2
  fair_share = F64(first_count) / F64(count)
  for attempt in 0..rip_attempts {
    // A very awkward piece has no fair way across, and has to be split unevenly.
    share = if attempt < rip_attempts / 2 { fair_share } else { 0.2 + 0.3 * rng.float() }
    (around, end) = short_crossing(edit rng, outline, share)
    (first, second) = rip(edit rng, around, end, 0.07 * wobble(edit rng)) else continue
    return shred(edit rng, first, first_count) + shred(edit rng, second, count - first_count)
  }

  panic("no case has a piece so awkward that it can't be ripped")
}

// The shortest of a few ways across that cut off `share` of the area, since long ways leave
// slivers. It's given as the outline starting from one end, and the position of the other.
fn short_crossing(edit rng: Rng, outline: [Point], share: F64) -> (Outline, Int) {
  wanted = share * area(outline)
  crossings = List.filled_by(5, _ => {
    around = starting_at(outline, rng.below(outline.size))
    end = far_end(around, wanted)
    (around, end)
  })

  crossings.min_by(((around, end)) => around[0].distance_to(around[end]))
    else panic("there are five crossings")
}

// Sweeps a line round from the first point, until it has passed over this much area.
fn far_end(outline: [Point], wanted: F64) -> Int {
  var swept = 0.0
  for end in 2..outline.size {
    swept += (outline[end - 1] - outline[0]).cross(outline[end] - outline[0]) / 2.0
    if swept >= wanted { return end }
  }

  outline.size - 1
}

// Tears from the first point to the one at `end`. It gives none if the tear strays off the paper.
fn rip(edit rng: Rng, outline: [Point], end: Int, bow: F64) -> (Outline, Outline)? {
  tear = ragged_path(edit rng, outline[0], outline[end], bow)
  if tear.size < 6 or not runs_inside(tear, outline) { return none }
  (outline[..=end].list() + tear.reversed(), outline[end..].list() + [outline[0]] + tear)
}

// A tear has to draw away from the edge as it leaves each end, so that it never grazes one.
fn runs_inside(tear: [Point], outline: [Point]) -> Bool {
  for i, point in tear {
    clearance = min(0.6 * spacing * F64(min(i + 1, tear.size - i)), 12.0)
    if not encloses(outline, point) { return false }
    if outline.any(edge => edge.distance_to(point) < clearance) { return false }
  }

  true
}

// The points of a tear between its two ends. It bows to the right by `bow` times its length.
fn ragged_path(edit rng: Rng, from: Point, to: Point, bow: F64) -> List<Point> {
  steps = steps_between(from, to)
  drift = wander(edit rng, steps)
  chord = to - from
  List.filled_by(steps - 1, i => {
    along = F64(i + 1) / F64(steps)
    bulge = 4.0 * along * (1.0 - along) * bow * chord.length()
    fray = 1.2 * wobble(edit rng)
    from + chord * along + chord.normal() * (drift[i] - drift[steps - 1] * along + bulge + fray)
  })
}

// How far a tear has drifted sideways after each step. It holds a course, and now and then jinks.
fn wander(edit rng: Rng, steps: Int) -> List<F64> {
  var drift = List<F64>(), sideways = 0.0, slope = 0.4 * wobble(edit rng)
  for _ in 0..steps {
    slope = if rng.chance(0.16) { 0.9 * wobble(edit rng) } else { 0.9 * slope }
    sideways += slope * spacing
    drift.push(sideways)
  }

  drift
}

fn wobble(edit rng: Rng) -> F64 { 2.0 * rng.float() - 1.0 }

fn steps_between(from: Point, to: Point) -> Int {
  (from.distance_to(to) / spacing).to_int_clamped(1, 10_000)
}

fn starting_at(outline: [Point], start: Int) -> Outline {
  outline[start..].list() + outline[..start].list()
}

// The scraps that were found, and the tears between them.
import ./geometry { Outline, Point }

// Scraps that share fewer points than this only met at a corner, where no tape would hold.
const shortest_seam = 5

// The outline is measured on the front of the paper that the scrap came from.
pub data Scrap { paper: Int, outline: Outline }

// A stretch of tear, and the positions of the scraps on its two sides.
pub data Seam { first: Int, second: Int, points: List<Point> }

pub type Basket { pub readonly scraps: List<Scrap>, pub readonly seams: List<Seam> }
  claim every seam in @seams { was_shared(seam, @scraps) }

// The seam is on the edges of two different scraps of one paper.
pub spec fn was_shared(seam: Seam, scraps: [Scrap]) -> Bool {
  0 <= seam.first < seam.second < scraps.size
    and scraps[seam.first].paper == scraps[seam.second].paper
    and seam.points.size >= 5
    and every point in seam.points {
      scraps[seam.first].outline.has(point) and scraps[seam.second].outline.has(point)
    }
}

pub fn Basket.new(take scraps: List<Scrap>) -> Basket {
  claim identical(result.scraps, scraps)

  var seams = List<Seam>()
  for second in 0..scraps.size {
    for first in 0..second {
      if seam_between(scraps, first, second) is some(seam) { seams.push(seam) }
    }
  }

  Basket { scraps, seams }
}

pub fn Basket.first_scrap_of(self, paper: Int) -> Int {
  @scraps.find_where(scrap => scrap.paper == paper) else panic("every paper has scraps")
}

fn seam_between(scraps: [Scrap], first: Int, second: Int) -> Seam? {
  require 0 <= first < second < scraps.size
  claim if result is some(seam) { was_shared(seam, scraps) }

  if scraps[first].paper != scraps[second].paper { return none }
  points = shared_points(scraps[first].outline, scraps[second].outline)
  if points.size < shortest_seam { return none }
  Seam { first, second, points }
}

// This starts from a point that isn't shared, so that the shared ones come out in one run.
fn shared_points(one: [Point], other: [Point]) -> List<Point> {
  claim every point in result { one.has(point) and other.has(point) }

  start = one.find_where(point => not other.has(point)) else 0
  var points = List<Point>()
  for step in 0..one.size {
    point = one[(start + step) % one.size]
    if other.has(point) { points.push(point) }
  }

  points
}

pub fn Seam.middle(self) -> Point { @points[@points.size / 2] }

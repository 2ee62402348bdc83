// The pictures and paths that a case is drawn from, which are made when it's opened, and again if
// the browser wipes them.
import browser
import random
import ../rules/basket { Scrap }
import ../rules/geometry { Bounds, Point }
import ../rules/mystery { Mystery }
import ../rules/paper { Side }
import ./faces { Faces }

pub data Cutout { faces: Faces, paper_box: Bounds, outline: Path2D }

pub fn prepare(mystery: Mystery) -> List<Cutout> {
  // Each scrap is cut from the pictures of its own paper.
  claim result.size == mystery.basket.scraps.size
  claim every i, scrap in mystery.basket.scraps {
    any Faces.new(paper) returned faces {
      identical(paper, mystery.papers[scrap.paper].paper) and identical(faces, result[i].faces)
    }
  }

  printed = mystery.papers.map(torn => Faces(torn.paper))
  prove every i, torn in mystery.papers {
    any Faces.new(paper) returned faces {
      identical(paper, torn.paper) and identical(faces, printed[i])
    }
  }

  mystery.basket.scraps.map(scrap => {
    paper_box = mystery.papers[scrap.paper].paper.bounds()
    outline = path_through(scrap.outline)
    outline.close_path()
    fringe = path_through(inner_edge(scrap, paper_box))
    fringe.add_path(outline)
    printed[scrap.paper].fray(fringe)
    Cutout { faces: printed[scrap.paper], paper_box, outline }
  })
}

// Where the printed surface ends. That's a little inside a tear, but right at a cut edge.
fn inner_edge(scrap: Scrap, paper_box: Bounds) -> List<Point> {
  points = scrap.outline
  var rng = random.new(points.size), depth = 1.5, edge = List<Point>()
  for i, point in points {
    depth = (depth + 1.8 * (rng.float() - 0.52)).clamp(0.6, 3.4)
    inward = (points[(i + 1) % points.size] - points[(i - 1).floor_mod(points.size)]).normal()
    edge.push(if paper_box.grown(-0.1).has(point) { point + inward * depth } else { point })
  }

  edge
}

pub fn path_through(points: [Point]) -> Path2D {
  path = Path2D()
  for point in points { path.line_to(point.x, point.y) }
  path
}

// The pictures that these are cut from.
pub fn pictures(pieces: [Cutout]) -> List<HTMLCanvasElement> {
  pieces.chunks_by(piece => piece.faces).flat_map(run => [run[0].faces.front, run[0].faces.back])
}

// The outline of several scraps together.
pub fn silhouette(pieces: [Cutout]) -> Path2D {
  path = Path2D()
  for piece in pieces { path.add_path(piece.outline) }
  path
}

pub fn Cutout.face(self, side: Side) -> HTMLCanvasElement {
  if side == :front { @faces.front } else { @faces.back }
}

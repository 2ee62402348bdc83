// Draws a group of scraps. The pen has to be set to the coordinates of their paper.
import browser
import ../rules/basket { Seam }
import ../rules/paper { Side }
import ./cutouts { Cutout, path_through, silhouette }

// A shadow is measured in the canvas's own pixels, of which `height` is how far it falls.
pub fn shadow(pen: CanvasRenderingContext2D, pieces: [Cutout], height: F64) {
  pen.save()
  pen.shadow_color = "rgb(0 0 0 / 0.55)"
  pen.shadow_blur = 2.0 * height
  pen.shadow_offset_x = 0.4 * height
  pen.shadow_offset_y = height
  pen.fill_style = "#d9ccad"
  pen.fill(silhouette(pieces))
  pen.restore()
}

pub fn surface(pen: CanvasRenderingContext2D, pieces: [Cutout], side: Side) {
  pen.save()
  pen.clip(silhouette(pieces))
  pen.image_smoothing_quality = :medium
  pen.draw_image(
    pieces[0].face(side),
    0,
    0,
    pieces[0].paper_box.width(),
    pieces[0].paper_box.height(),
  )
  pen.restore()
}

// This goes under the surface, which hides all of it but the part round the outside.
pub fn halo(pen: CanvasRenderingContext2D, pieces: [Cutout], weight: F64) {
  pen.stroke_style = "#f2b84b"
  pen.line_join = :round
  pen.line_width = weight
  pen.stroke(silhouette(pieces))
}

pub fn glow(pen: CanvasRenderingContext2D, seam: Seam, weight: F64) {
  pen.save()
  pen.stroke_style = "#35e0ff"
  pen.shadow_color = "#35e0ff"
  pen.shadow_blur = 12
  pen.line_join = :round
  pen.line_cap = :round
  pen.line_width = weight
  pen.stroke(path_through(seam.points))
  pen.restore()
}

const strip_outline = "M-13-30l3 3 3-3 4 3 3-3 3 3 4-3 3 3 3-3v60l-3-3-3 3-4-3-3 3-3-3-4 3-3-3-3 3z"

// Lays strips across a seam, about one to every 200 units. They're clear enough to read through.
pub fn tape(pen: CanvasRenderingContext2D, seam: Seam) {
  strip = Path2D(strip_outline)
  count = seam.points.size.ceil_div(40)
  pen.fill_style = "rgb(240 200 100 / 0.2)"
  pen.stroke_style = "rgb(140 100 30 / 0.3)"
  pen.line_width = 0.8
  for i in 0..count {
    at = seam.points.size * (2 * i + 1) / (2 * count)
    along = seam.points[at + 2] - seam.points[at - 2]
    pen.save()
    pen.translate(seam.points[at].x, seam.points[at].y)
    pen.rotate(along.y.atan2(along.x))
    pen.fill(strip)
    pen.stroke(strip)
    pen.restore()
  }
}

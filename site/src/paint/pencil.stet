// The detective's marks on the times of the timetable and the handbill. The pen has to be set to
// the paper's coordinates.
import browser
import math { tau }
import ../rules/geometry { Bounds, Point }
import ./cutouts { path_through }

pub type Marking = offered | aimed | noted

pub fn draw(pen: CanvasRenderingContext2D, marking: Marking, box: Bounds) {
  wide = box.grown(3.0)
  pen.save()
  if marking == :offered { pen.global_composite_operation = :multiply }
  pen.fill_style = "rgb(255 240 120 / 0.55)"
  pen.stroke_style = "#d2201a"
  pen.line_width = 3
  pen.line_cap = :round
  match marking {
    :offered => pen.fill_rect(wide.left, wide.top, wide.width(), wide.height())
    :aimed => pen.stroke_rect(wide.left, wide.top, wide.width(), wide.height())
    :noted => pen.stroke(ring_round(box))
  }

  pen.restore()
}

// A ring that's drawn by hand widens as it goes, and overshoots its start.
fn ring_round(box: Bounds) -> Path2D {
  path_through(List.filled_by(46, i => {
    share = F64(i) / 40.0
    heading = Point(0.94 + 0.14 * share, 0.0).rotated(tau * (share + 0.6))
    box.middle() + Point(heading.x * 0.62 * box.width(), heading.y * 0.74 * box.height())
  }))
}

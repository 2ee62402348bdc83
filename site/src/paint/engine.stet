// The engraving of a locomotive in the timetable's advertisement, drawn on a grid of 200 by 100.
import browser
import math { tau }
import ../rules/geometry { Bounds, Point }

const cab = "M8 26h48v4h-4v46H12V30H8z"
const boiler = "M52 42h118q9 15 0 30H52z"
const dome = "M96 43q0-14 9-14t9 14z"
const chimney = "M149 43l1-15-3-5h17l-3 5 1 15z"
const footplate = "M4 71h184v3h6v-3h3v10h-3v-3H4z"
const rail = "M0 97h200v3H0z"
const highlights = "M21 36h22v16H21zM76 42v29M124 42v29M146 42v29M58 51h108"

// Each circle is its middle and its radius.
const wheels = [(44.0, 79.0, 18.0), (84.0, 79.0, 18.0), (124.0, 79.0, 18.0), (165.0, 87.0, 10.0)]

const smoke = [
  (151.0, 15.0, 6.0), (138.0, 11.0, 8.0), (121.0, 10.0, 10.0), (102.0, 10.0, 8.0),
  (86.0, 11.0, 6.0), (72.0, 12.0, 4.0),
]

// The engine is in the pen's own fill color, and its highlights are in `paper_color`.
pub fn draw(pen: CanvasRenderingContext2D, box: Bounds, paper_color: Str) {
  pen.save()
  pen.translate(box.left, box.top)
  pen.scale(box.width() / 200.0, box.height() / 100.0)
  pen.stroke_style = paper_color
  pen.line_width = 1.2
  for part in [cab, boiler, dome, chimney, footplate, rail] { pen.fill(Path2D(part)) }
  pen.stroke(Path2D(highlights))
  for (x, y, radius) in wheels { wheel(pen, Point(x, y), radius) }

  pen.global_alpha = 0.3 * pen.global_alpha
  for (x, y, radius) in smoke { disc(pen, Point(x, y), radius) }
  pen.restore()
}

fn wheel(pen: CanvasRenderingContext2D, hub: Point, radius: F64) {
  disc(pen, hub, radius)
  pen.begin_path()
  pen.arc(hub.x, hub.y, radius - 3.0, 0, tau)
  for spoke in 0..12 {
    rim = hub + Point(radius - 3.0, 0.0).rotated(F64(spoke) * tau / 12.0)
    pen.move_to(hub.x, hub.y)
    pen.line_to(rim.x, rim.y)
  }

  pen.stroke()
}

fn disc(pen: CanvasRenderingContext2D, middle: Point, radius: F64) {
  pen.begin_path()
  pen.arc(middle.x, middle.y, radius, 0, tau)
  pen.fill()
}

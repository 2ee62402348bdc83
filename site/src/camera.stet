// Which part of the desk is on the screen.
import extra/gestures { Placement }
import ./rules/geometry { Bounds, Point }

// The canvas's size, in the page's pixels.
pub var size = Point(900.0, 700.0)
pub var placement = Placement {}

pub fn resize(to: Point) { @size = to }

pub fn show(box: Bounds) { @placement = framing(box, @size) }

// The placement that puts a box in the middle of a canvas, as large as fits.
pub fn framing(box: Bounds, canvas: Point) -> Placement {
  padded = box.grown(30.0)
  scale = min(min(canvas.x / padded.width(), canvas.y / padded.height()), 1.2)
  origin = canvas / 2.0 - box.middle() * scale
  Placement { x: origin.x, y: origin.y, scale }
}

// Which part of the desk is on the screen.
import extra/gestures { Motion, Placement }
import ./rules/geometry { Bounds, Point }

// The canvas's size, in the page's pixels.
pub var size = Point(900.0, 700.0)
pub var placement = Placement {}

pub live shape = (@size.x / @size.y).clamp(0.6, 2.0)

// The same part of the desk stays in view.
pub fn resize(to: Point) {
  if to.x < 1.0 or to.y < 1.0 { return }
  shift = (to - @size) / 2.0
  scale = min(to.x, to.y) / min(@size.x, @size.y)
  follow(Motion { x: to.x / 2.0, y: to.y / 2.0, dx: shift.x, dy: shift.y, scale })
  @size = to
}

pub fn follow(motion: Motion) { @placement.follow(motion, min_scale: 0.08, max_scale: 2.5) }

pub fn show(box: Bounds) { @placement = framing(box, @size) }

// The placement that puts a box in the middle of a canvas, as large as fits.
pub fn framing(box: Bounds, canvas: Point) -> Placement {
  padded = box.grown(40.0)
  scale = min(min(canvas.x / padded.width(), canvas.y / padded.height()), 1.2)
  origin = canvas / 2.0 - box.middle() * scale
  Placement { x: origin.x, y: origin.y, scale }
}

pub fn spot_under(event: PointerEvent) -> Point {
  (x, y) = @placement.point_under(event.x, event.y)
  Point(x, y)
}

pub fn pixel_of(spot: Point) -> Point {
  spot * @placement.scale + Point(@placement.x, @placement.y)
}

pub fn zoom(scale: F64) { follow(Motion { x: @size.x / 2.0, y: @size.y / 2.0, scale }) }

// The nearest pixel that's at least `margin` inside the canvas.
pub fn kept_inside(pixel: Point, margin: F64) -> Point {
  Point(max(margin, min(pixel.x, @size.x - margin)), max(margin, min(pixel.y, @size.y - margin)))
}

pub fn bring_into_view(spot: Point) {
  shift = kept_inside(pixel_of(spot), 40.0) - pixel_of(spot)
  follow(Motion { x: 0.0, y: 0.0, dx: shift.x, dy: shift.y })
}

// Pans just far enough to show all of a box. If that's too large to fit, its middle is shown.
pub fn bring_box_into_view(box: Bounds) {
  half = Point(box.width() + 20.0, box.height() + 20.0) * @placement.scale / 2.0
  middle = pixel_of(box.middle())
  (dx, dy) = (shift_inside(middle.x, half.x, @size.x), shift_inside(middle.y, half.y, @size.y))
  follow(Motion { x: 0.0, y: 0.0, dx, dy })
}

fn shift_inside(middle: F64, half: F64, length: F64) -> F64 {
  margin = if 2.0 * half <= length { half } else { 40.0 }
  max(margin, min(middle, length - margin)) - middle
}

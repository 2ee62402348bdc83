// The brass knob beside the selected group, which is dragged round it to turn it.
import icons { Icon }
import ./camera
import ./game
import ./inquiry
import ./rules/geometry { Point }
import ./rules/layout
import ./rules/pose { notch_radians }

// A drag of the knob. `from` and `to` are pixels of the canvas, and `turned` is in notches.
data Twist { pointer: Int, pressed_at: Point, from: Point, to: Point, turned: Int = 0 }

pub view Knob(scrap: Int) {
  var twist: Twist? = none
  live hub = camera.pixel_of(game.desk.pose_of(scrap).at)
  live position = @twist?.to else resting_place(scrap)

  fn grip(event: PointerEvent) {
    if game.is_held or event.button != 0 { return }
    pressed_at = Point(event.client_x, event.client_y)
    @twist = Twist { pointer: event.id, pressed_at, from: @position, to: @position }
    game.pick_up()
  }

  fn swing(event: PointerEvent) {
    drag = @twist else return
    if event.id != drag.pointer or not game.is_held { return }
    to = drag.from + Point(event.client_x, event.client_y) - drag.pressed_at
    turned = notches_between(drag.from - @hub, to - @hub)
    game.turn(turned - drag.turned)
    @twist = Twist { ..drag, to, turned }
  }

  fn release(event: PointerEvent) {
    if @twist?.pointer != event.id { return }
    @twist = none
    game.put_down()
  }

  // The knob can appear under a double-tap, once the first tap has selected its piece.
  fn lift(event: PointerEvent) {
    was_tap = @twist is some(drag) and drag.pointer == event.id and drag.turned == 0
    release(event)
    if was_tap and inquiry.tap(event, none) is some(doubled) { game.flip_scrap(doubled) }
  }

  if @twist is not none {
    <svg class="spoke" aria-hidden="true">
      <line x1={@hub.x} y1={@hub.y} x2={@position.x} y2={@position.y}/>
    </svg>
  }
  <div
    class="knob"
    hidden={game.is_held and @twist is none}
    data-tip="Drag round to turn"
    style.left="{@position.x}px"
    style.top="{@position.y}px"
    on.pointerdown={grip(event)}
    on.pointermove={swing(event)}
    on.pointerup={lift(event)}
    on.pointercancel={release(event)}
  >
    <Icon name={icons.refresh_cw}/>
  </div>
}

fn resting_place(scrap: Int) -> Point {
  top = Point(game.desk.pose_of(scrap).at.x, layout.extent(game.desk, [scrap]).top)
  camera.kept_inside(camera.pixel_of(top) - Point(0.0, 22.0), 22.0)
}

fn notches_between(from: Point, to: Point) -> Int {
  (from.cross(to).atan2(from.dot(to)) / notch_radians).round().to_int_clamped()
}

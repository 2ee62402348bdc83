// What the mouse and fingers do on the desk.
import extra/gestures
import ./camera
import ./game
import ./rules/geometry { Point }

var pointers = gestures.Pointers()

// Whether the pointer that's down has a scrap. Otherwise it drags the desk.
var is_carrying = false

pub fn press(event: PointerEvent) {
  if event.button != 0 { return }
  @pointers.press(event)

  // A second finger starts a pinch, whatever the first one landed on.
  if @pointers.count() > 1 { return let_go() }
  game.select(game.desk.scrap_at(camera.spot_under(event)))
  game.pick_up()
  @is_carrying = game.is_held
}

pub fn move(event: PointerEvent) {
  motion = @pointers.move(event) else return
  if not @is_carrying {
    camera.follow(motion)
  } else if game.is_held {
    game.move(Point(motion.dx, motion.dy) / camera.placement.scale)
  }
}

pub fn lift(event: PointerEvent) {
  @pointers.lift(event)
  let_go()
}

pub fn cancel(event: PointerEvent) {
  @pointers.cancel(event)
  let_go()
}

pub fn roll(event: PointerEvent) { camera.follow(gestures.wheel(event, always_zooms: true)) }

fn let_go() {
  if @is_carrying { game.put_down() }
  @is_carrying = false
}

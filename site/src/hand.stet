// What the mouse and fingers do on the desk.
import extra/gestures
import ./camera
import ./game
import ./inquiry
import ./rules/geometry { Point }

const main_button = 0
const right_button = 2

// How far the wheel rolls to turn a scrap by a notch. A trackpad sends this in many small parts.
const wheel_notch = 40.0

var pointers = gestures.Pointers()
var rolled = 0.0

// Whether the pointer that's down has a scrap. Otherwise it drags the desk.
var is_carrying = false

// A finger that was down on the last case's canvas is never reported as lifted.
pub fn forget_pointers() { @pointers = gestures.Pointers() }

pub fn press(event: PointerEvent) {
  if event.button == right_button {
    return game.flip_scrap(game.desk.scrap_at(camera.spot_under(event)))
  }

  if event.button != main_button { return }
  @pointers.press(event)

  // A second finger starts a pinch, whatever the first one landed on.
  if @pointers.count() > 1 { return let_go() }
  game.select(game.desk.scrap_at(camera.spot_under(event)))
  game.pick_up()
  @is_carrying = game.is_held
}

pub fn move(event: PointerEvent) {
  motion = @pointers.move(event) else return
  if not @is_carrying {
    camera.follow(motion)
  } else if game.is_held {
    game.move(Point(motion.dx, motion.dy) / camera.placement.scale)
  }
}

pub fn lift(event: PointerEvent) {
  was_tap = @pointers.lift(event)

  // The tap goes first, since letting go can shift the paper or bring another scrap over it.
  doubled = if was_tap { inquiry.tap(event, camera.spot_under(event)) } else { none }
  let_go()
  if doubled is not none { game.flip_scrap(doubled) }
}

pub fn cancel(event: PointerEvent) {
  @pointers.cancel(event)
  let_go()
}

pub fn roll(event: PointerEvent) {
  if not game.is_held {
    return camera.follow(gestures.wheel(event, always_zooms: true))
  }

  @rolled += event.dy
  if @rolled.abs() < wheel_notch { return }
  game.turn(if @rolled > 0.0 { 1 } else { -1 })
  @rolled = 0.0
}

fn let_go() {
  if @is_carrying { game.put_down() }
  @is_carrying = false
}

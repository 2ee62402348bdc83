// The canvas that shows the desk, and the loop that keeps it up to date.
import browser
import extra/gestures { Placement }
import ./camera
import ./game
import ./hand
import ./inquiry
import ./paint/frame { Frame }
import ./paint/painter { Painter }
import ./paint/pencil { Marking }
import ./paint/sprite { Sprite, glide }
import ./rules/entries { Entry }
import ./rules/geometry { Point }

// Whether the browser is keeping back the desk's canvas, or one that has print on it.
pub var is_lost = false

pub view Stage() {
  <canvas
    id="desk"
    role="img"
    aria-label="A desk with {game.desk.groups().size} pieces of paper on it"
    class.holding={game.is_held}
    class.pencilling={inquiry.blank is not none}
    on.pointerdown={hand.press(event)}
    on.pointermove={hand.move(event)}
    on.pointerup={hand.lift(event)}
    on.pointercancel={hand.cancel(event)}
    on.wheel.prevent={hand.roll(event)}
    on.contextmenu={event.prevent_default()}
    on.mount={
      set_up(element)
      await animate(element)
    }
  ></canvas>
}

// Each case gets a new canvas, and starts with all of its desk in view and no pointer down.
fn set_up(canvas: HTMLCanvasElement) {
  measure(canvas)
  ResizeObserver(_ => measure(canvas)).observe(canvas)
  game.show_all()
  hand.forget_pointers()
}

fn animate(canvas: HTMLCanvasElement) {
  var painter = Painter(canvas, game.mystery)
  var last_frame = frame_of(heap(), camera.placement)
  var last_time = await Window.next_frame()
  loop {
    now = await Window.next_frame()
    next = frame_after(last_frame, seconds_to_play(now - last_time))
    @is_lost = not painter.show(next, game.mystery, next != last_frame)
    last_frame = next
    last_time = now
  }
}

// For someone who has asked for less motion, each frame plays every glide to its end.
fn seconds_to_play(milliseconds: F64) -> F64 {
  if Window.matches_media("(prefers-reduced-motion: reduce)") {
    10.0
  } else {
    milliseconds / 1000.0
  }
}

fn measure(canvas: HTMLCanvasElement) {
  box = canvas.get_bounding_client_rect()
  camera.resize(Point(box.width, box.height))
}

// The scraps start in a heap above the desk, as if they were being tipped out of the basket.
fn heap() -> List<Sprite> {
  List.filled_by(game.desk.group_of.size, scrap => {
    Sprite { pivot: game.desk.pose_of(scrap).pivot, at: Point(0.0, -1500.0), lift: 1.0 }
  })
}

// The scraps and the view glide toward where they really are.
fn frame_after(last: Frame, seconds: F64) -> Frame {
  var sprites = last.sprites
  for scrap, edit sprite in sprites {
    is_held = game.is_held and game.selected is some(held) and game.desk.are_joined(held, scrap)
    sprite.follow(game.desk.pose_of(scrap), is_held, seconds)
  }

  (from, to, effort) = (last.camera, camera.placement, 24.0 * seconds)
  placement = Placement {
    x: glide(from.x, to.x, effort, 0.1),
    y: glide(from.y, to.y, effort, 0.1),
    scale: glide(from.scale, to.scale, effort, 0.0001),
  }

  frame_of(sprites, placement)
}

fn frame_of(take sprites: List<Sprite>, placement: Placement) -> Frame {
  Frame {
    size: camera.size,
    pixel_ratio: window.device_pixel_ratio,
    camera: placement,
    sprites,
    pile: game.desk.groups().map(group => game.desk.members(group)),
    selected: game.selected,
    glowing_seam: game.fitting_seam else game.hinted_seam,
    markings: markings(),
  }
}

fn markings() -> List<(Marking, Entry)> {
  var all = inquiry.offered.map(entry => (Marking.offered, entry))
  if inquiry.aimed is some(entry) { all.push((:aimed, entry)) }
  for entry in inquiry.times {
    if inquiry.notebook.has_noted(entry.cell) { all.push((:noted, entry)) }
  }

  all
}

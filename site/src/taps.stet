// Tells a single tap, which notes a time, from a double-tap, which flips a piece. A tap isn't known
// to be single until it's too late for a second, or the player has gone on to something else.
import extra/gestures
import ./game
import ./inquiry
import ./rules/entries { Entry }
import ./rules/geometry { Point }
import ./rules/notebook { Blank, Notebook }

// This has to outlast a double-tap, to which extra/gestures gives 350 ms.
const patience = 400ms

// What showed under a tap: the scrap to flip if a second tap comes, and the time to note if not.
data Tap { event: PointerEvent, scrap: Int?, time: Entry? }

var first: Tap? = none

// The case file and the pencil, from before patience ran out. A browser that's very busy can hand
// over a second tap after that, though it came in time.
var before_noting: (Notebook, Blank)? = none

// For the second of a double-tap, this returns the scrap to flip. A tap on the knob has no spot.
pub fn add(event: PointerEvent, spot: Point?) -> Int? {
  if @first is some(first) and are_double(first.event, event) {
    if @before_noting.take() is some((notes, blank)) { inquiry.take_back(notes, blank) }
    return @first.take()?.scrap
  }

  finish()
  @first = if spot is some(it) {
    Tap { event, scrap: game.desk.scrap_at(it), time: inquiry.point_at(it) }
  } else {
    Tap { event, scrap: none, time: none }
  }

  none
}

// One may be on the canvas and the other on the knob, so they're measured from the window's corner.
fn are_double(one: PointerEvent, other: PointerEvent) -> Bool {
  var taps = gestures.Taps()
  _ = taps.is_double(PointerEvent { ..one, x: one.client_x, y: one.client_y })
  taps.is_double(PointerEvent { ..other, x: other.client_x, y: other.client_y })
}

// Takes the last tap to be a single one. If its time has been noted already, the pencil is away, so
// anything that takes the pencil up or changes the notebook has to call this or `forget` first.
pub fn finish() {
  if @first?.time is some(time) { inquiry.note(time) }
  forget()
}

pub fn forget() {
  @first = none
  @before_noting = none
}

task wait_for_second {
  run while @first?.time is not none
  restart on @first

  await sleep(patience)
  @before_noting = (inquiry.notebook, inquiry.blank else return)
  inquiry.note(@first?.time else return)
}

task finish_before_leaving {
  loop {
    await Window.wait_for(["pagehide"])
    finish()
  }
}

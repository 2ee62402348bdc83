// Tells a double-tap, which flips a piece, from two single taps.
import extra/gestures

// How long a tap waits for a second. It has to outlast the 350 ms that extra/gestures allows.
pub const patience = 400ms

// `scrap` is the one that showed under the tap, which a second tap would flip.
pub data Tap { event: PointerEvent, scrap: Int? }

// One may be on the canvas and the other on the knob, so they're measured from the window's corner.
pub fn Tap.is_doubled_by(self, next: PointerEvent) -> Bool {
  var taps = gestures.Taps()
  _ = taps.is_double(PointerEvent { ..@event, x: @event.client_x, y: @event.client_y })
  taps.is_double(PointerEvent { ..next, x: next.client_x, y: next.client_y })
}

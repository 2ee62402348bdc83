// How the arrow keys take the pencil from one time to another.
import ./desk { Desk }
import ./entries { Entry }
import ./geometry { Point }

// The next time in a direction, keeping to its row or column if it can.
pub fn neighbor(times: [Entry], current: Entry, arrow: Point, desk: Desk) -> Entry? {
  from = current.spot_on(desk)
  ahead = times.filter(entry => (entry.spot_on(desk) - from).dot(arrow) > 20.0)
  ahead.min_by(entry => {
    step = entry.spot_on(desk) - from
    step.length() + 4.0 * step.cross(arrow).abs()
  })
}

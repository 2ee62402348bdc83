// How the arrow keys take the pencil from one time to another.
import ./desk { Desk }
import ./entries { Entry }
import ./geometry { Point }
import ./paper { Cell }
import ./pose { Pose, notches }

const quarter_turn = notches / 4

// The times are in the order that they were printed. Along a row, the pencil takes them in that
// order, as in reading a page, so it comes to every one. Otherwise it keeps to its column.
pub fn neighbor(times: [Entry], current: Entry, arrow: Point, desk: Desk) -> Entry? {
  at = times.find(current) else panic("the pencil is on one of the times")
  way = on_the_page(arrow, desk.pose_of(current.carriers[0]))
  if way.x > 0.5 { return times.get(at + 1) }
  if way.x < -0.5 { return times[..at].last() }
  if way.y > 0.0 {
    times[at + 1..].first_where(entry => share_a_column(entry.cell, current.cell))
  } else {
    times[..at].last_where(entry => share_a_column(entry.cell, current.cell))
  }
}

// The timetable's columns run on from one table to the next, but the handbill's are a train each.
fn share_a_column(one: Cell, other: Cell) -> Bool {
  one.sheet() == other.sheet()
    and one.column == other.column
    and (one.table == other.table or not one.is_altered)
}

// Which way an arrow points for a reader of the side that's showing, to the nearest quarter turn.
fn on_the_page(arrow: Point, pose: Pose) -> Point {
  turn = (pose.turn + quarter_turn / 2) / quarter_turn * quarter_turn
  way = Pose { pivot: Point {}, turn, side: pose.side }.locate(arrow)
  if pose.side == :back { Point(-way.x, way.y) } else { way }
}

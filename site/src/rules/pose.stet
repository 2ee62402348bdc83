// How a piece of paper lies on the desk.
import math { tau }
import ./geometry { Point }
import ./paper { Side }

// Paper turns in notches of 15°, so that it can be set exactly straight.
pub const notches = 24
pub const notch_radians: F64 = tau / F64(notches)

// The paper's point `pivot` is over the desk's point `at`. The paper is turned about that, and then
// turned over from left to right if its back is showing.
pub data Pose { pivot: Point, at: Point = Point {}, turn: Int = 0, side: Side = :front }

pub fn Pose.radians(self) -> F64 { F64(@turn) * notch_radians }

// Where a point of the paper is on the desk.
pub fn Pose.place(self, point: Point) -> Point { @at + @offset(point) }

// The point of the paper that's over this spot on the desk.
pub fn Pose.locate(self, spot: Point) -> Point {
  @pivot + @as_seen(spot - @at).rotated(-@radians())
}

pub fn Pose.offset(self, point: Point) -> Point { @as_seen((point - @pivot).rotated(@radians())) }

fn Pose.as_seen(self, offset: Point) -> Point {
  if @side == :back { Point(-offset.x, offset.y) } else { offset }
}

// Turned clockwise as the player sees it, whichever side is showing.
pub fn Pose.turned(self, steps: Int) -> Pose {
  turn = if @side == :front { @turn + steps } else { @turn - steps }
  Pose { ..self, turn: turn.floor_mod(notches) }
}

pub fn Pose.flipped(self) -> Pose { Pose { ..self, side: @side.other() } }

pub fn Pose.moved(self, by: Point) -> Pose { Pose { ..self, at: @at + by } }

// The paper stays where it is, but will turn about another point.
pub fn Pose.about(self, pivot: Point) -> Pose { Pose { ..self, pivot, at: @place(pivot) } }

// Whether two pieces of one paper are nearly in line where they meet, which is at `point`.
pub fn Pose.lines_up_with(self, other: Pose, point: Point, reach: F64) -> Bool {
  @side == other.side
    and @is_turned_like(other)
    and @place(point).distance_to(other.place(point)) <= reach
}

// One notch either way is near enough.
pub fn Pose.is_turned_like(self, other: Pose) -> Bool {
  twist = (@turn - other.turn).floor_mod(notches)
  min(twist, notches - twist) <= 1
}

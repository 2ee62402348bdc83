// Where a scrap is drawn, which glides after where it really is. The rules never wait for this.
import math { pi, tau }
import ../rules/geometry { Point }
import ../rules/paper { Side }
import ../rules/pose { Pose }

// `facing` runs from 1 to -1 as the scrap turns onto its back, and `lift` is 1 while it's held.
pub data Sprite { pivot: Point, at: Point, radians: F64 = 0.0, facing: F64 = 1.0, lift: F64 = 0.0 }

pub fn Sprite.side(self) -> Side {
  if @facing < 0.0 { :back } else { :front }
}

pub fn Sprite.place(self, point: Point) -> Point {
  offset = (point - @pivot).rotated(@radians)
  @at + Point(offset.x * @facing, offset.y)
}

pub fn Sprite.follow(edit self, pose: Pose, is_held: Bool, seconds: F64) {
  // Taping gives a group a new pivot, which mustn't make it jump.
  @at = @place(pose.pivot)
  @pivot = pose.pivot

  speed = if is_held { 45.0 } else { 11.0 }
  @at.x = glide(@at.x, pose.at.x, speed * seconds, 0.2)
  @at.y = glide(@at.y, pose.at.y, speed * seconds, 0.2)
  short_way = (pose.radians() - @radians + pi).floor_mod(tau) - pi
  @radians = glide(pose.radians() - short_way, pose.radians(), 16.0 * seconds, 0.001)
  @facing = glide(@facing, if pose.side == :front { 1.0 } else { -1.0 }, 11.0 * seconds, 0.002)
  @lift = glide(@lift, if is_held { 1.0 } else { 0.0 }, 18.0 * seconds, 0.02)
}

// Closes part of the gap. It closes all of one that's `near`, so that drawing can stop.
pub fn glide(from: F64, to: F64, effort: F64, near: F64) -> F64 {
  next = to + (from - to) * (-effort).exp()
  if (next - to).abs() < near { to } else { next }
}

test "a sprite comes to rest exactly on its pose" {
  pose = Pose {
    pivot: Point(9.0, 4.0),
    at: Point(500.0, 80.0),
    turn: 23,
    side: each(:front, :back),
  }

  var sprite = Sprite { pivot: Point {}, at: Point {} }
  for _ in 0..60 { sprite.follow(pose, false, 1.0 / 60.0) }
  expect sprite.place(Point(30.0, 70.0)) == pose.place(Point(30.0, 70.0))
  expect sprite.side() == pose.side
}

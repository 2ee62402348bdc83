import test_tabs { wait }
import ./player { Player, blank, canvas, chosen_blank, filled_blanks, first_case }

with test_tabs

const corner = Point(8.0, 8.0)

test "a scrap follows a drag, and stays where it's dropped" {
  player = Player()
  player.drag(player.middle_of(6), corner)
  player.point_at(Point(400.0, 400.0))
  wait(1s)
  expect player.sees_paper_at(corner)
  expect not player.sees_paper_at(player.middle_of(6))
  expect player.sees_paper_at(player.middle_of(7))
}

// Scraps 0 and 1 happen to land a notch apart, and seam 0 is between them.
test "edges that fit light up, and are taped when the player lets go" {
  var player = Player()
  player.offer(1, 0)
  expect player.sees_glow_on(1, 0) and player.piece_count() == 14
  player.let_go(1)
  expect not player.sees_glow_on(1, 0) and player.piece_count() == 13
}

test "a strip of yellow tape shows across a join" {
  var player = Player()
  tear = copy player.desk.basket.seams[0].points
  beside_tear = player.pixel(0, tear[11] + (tear[13] - tear[9]).normal() * 18.0)
  bare = player.color_at(beside_tear)
  player.offer(1, 0)
  player.let_go(1)
  taped = player.color_at(beside_tear)
  expect bare.a == 255 and taped.r - taped.b > bare.r - bare.b + 10
}

test "a scrap that's carried past its neighbor isn't taped" {
  var player = Player()
  player.offer(1, 0)
  player.point_at(corner)
  player.tab.pointer_up()
  expect player.piece_count() == 14
}

// Scraps 6 and 7 land seven notches apart, and seam 9 is between them.
test "neighbors that are brought together crooked aren't taped" {
  var player = Player()
  player.offer(7, 9)
  expect not player.sees_glow_on(7, 9)
  player.let_go(7)
  expect player.piece_count() == 14
}

test "dragging the bare desk moves everything" {
  var player = Player()
  player.drag(corner, corner + Point(0.0, 200.0))
  wait(1s)
  player.view.y += 200.0
  for scrap in 0..14 {
    if player.middle_of(scrap).y < 650.0 { expect player.sees_paper_at(player.middle_of(scrap)) }
  }

  for x in 1..9 {
    expect not player.sees_paper_at(Point(100.0 * F64(x), 180.0))
  }
}

test "a touch that's interrupted puts its scrap down, and the next one starts afresh" {
  player = Player()
  (first, second) = (player.middle_of(6), player.middle_of(7))
  player.tab.finger_down(canvas, first.x, first.y)
  player.tab.finger_move(canvas, corner.x, corner.y)
  expect player.tab.attribute(canvas, "class") == "holding"
  player.tab.cancel_touch()
  expect player.tab.attribute(canvas, "class") != "holding"

  player.tab.finger_down(canvas, second.x, second.y)
  player.tab.finger_move(canvas, 8.0, 600.0)
  player.tab.finger_up()
  wait(1s)
  expect player.sees_paper_at(corner) and player.sees_paper_at(Point(8.0, 600.0))
}

test "a second finger puts the scrap down, and pinches the desk" {
  player = Player()
  start = player.middle_of(0)
  player.tab.finger_down(canvas, start.x, start.y)
  player.tab.finger_down(canvas, start.x + 120.0, start.y, finger: 2)
  expect player.tab.attribute(canvas, "class") != "holding"
  player.tab.finger_move(canvas, start.x + 30.0, start.y, finger: 2)
  wait(1s)
  expect player.sees_paper_at(start)
  farthest =
    List.filled_by(14, i => player.middle_of(i)).max_by(it => it.distance_to(start)) else start
  expect not player.sees_paper_at(farthest)
}

test "a right-click on a time flips the timetable, and leaves the pencil in hand" {
  set_time_limit(120s)
  player = Player.after_hints(first_case())
  player.tab.click(blank("In from Quenfield"))
  player.point_at(player.time_at("328 Thornbury 7.40"))
  player.tab.right_click(canvas)
  wait(1s)
  expect player.flipped_scraps() == [0, 1, 2, 3, 4, 5] and player.desk.pose_of(0).side == :front
  expect filled_blanks(player.tab) == [] and chosen_blank(player.tab) == ["In from Quenfield"]
}

// Undo, as it's played on the page.
import test_tabs { css, wait }
import ./player { Player, canvas }
import ./rules/pose { Pose }

with test_tabs

fn poses_on(desk: Desk) -> List<Pose> { desk.group_of.map(group => desk.pose_of(group)) }

// The page has saved the player's own desk, and the canvas shows it.
fn expect_in_step(player: Player) {
  wait(1.5s)
  expect player.last_save().scraps.map(placed => placed.pose) == poses_on(player.desk)
  for scrap in 0..player.desk.group_of.size { expect player.sees_scrap(scrap) }
}

fn joins(player: Player) -> Text { player.tab.texts(css(".coach label"))[0] }

test "two nudges, a turn and a flip are undone one at a time" {
  set_time_limit(120s)
  var player = Player()
  expect player.tab.is_disabled("Undo")
  for key in ["n", "right", "right", "e", "f"] { player.tab.press(key) }
  start = player.desk.pose_of(0)
  once = start.moved(Point(25.0, 0.0))
  twice = once.moved(Point(25.0, 0.0))
  for pose in [twice.turned(1), twice, once, start] {
    expect player.tab.is_enabled("Undo") and joins(player) == "0 of 9 joins"
    player.tab.press("u")
    player.desk.lay(0, pose)
    expect_in_step(player)
  }

  expect player.tab.is_disabled("Undo") and joins(player) == "0 of 9 joins"
}

test "a drag is one move, with the turns and flips on the way, and can't be undone midway" {
  player = Player()
  player.click(player.middle_of(5))
  player.tab.press("e")
  before = player.last_save().scraps
  if each("piece", "knob") == "knob" { player.tab.hover(css(".knob")) }
  player.tab.pointer_down()
  player.point_at(player.middle_of(5) + Point(90.0, 0.0))
  for key in ["f", "u", "shift+e", "down"] { player.tab.press(key) }
  player.point_at(player.middle_of(5) + Point(0.0, 90.0))
  expect player.tab.is_disabled("Undo")
  player.tab.pointer_up()
  expect player.last_save().scraps != before

  player.tab.click("Undo")
  expect player.last_save().scraps == before
  player.tab.click("Undo")
  expect_in_step(player)
  expect player.tab.is_disabled("Undo")
}

test "a flip is one move, whichever way it's asked for" {
  player = Player()
  player.click(player.middle_of(5))
  match each("button", "double click", "right click") {
    "button" => player.tab.click("Flip")
    "double click" => player.tab.double_click(canvas)
    else => player.tab.right_click(canvas)
  }

  player.tab.click("Undo")
  expect_in_step(player)
  expect player.tab.is_disabled("Undo")
}

test "selecting, a shaky tap, a touch of the knob, panning, zooming and hints aren't moves" {
  player = Player()
  for spot in [player.middle_of(5), Point(8.0, 8.0)] {
    player.point_at(spot)
    player.tab.pointer_down()
    player.point_at(spot + if spot.x == 8.0 { Point(0.0, 90.0) } else { Point(1.0, 1.0) })
    player.tab.pointer_up()
  }

  player.tab.press("n")
  knob = player.tab.bounding_box(css(".knob"))
  player.tab.point_at(css(".knob"), knob.width / 2.0, knob.height / 2.0)
  player.tab.pointer_down()
  player.tab.point_at(css(".knob"), knob.width / 2.0 + 1.0, knob.height / 2.0)
  player.tab.pointer_up()
  for key in ["+", "-", "0", "h", "h", "escape"] { player.tab.press(key) }
  expect player.tab.is_disabled("Undo")
}

test "holding T or U down is one press" {
  player = Player()
  for key in ["n", "right"] { player.tab.press(key) }
  nudged = player.last_save().scraps
  for key in ["t", "u"] {
    player.tab.key_down(key)
    for _ in 0..3 { player.tab.key_repeat(key) }
    player.tab.key_up(key)
  }

  expect player.last_save().scraps == nudged
}

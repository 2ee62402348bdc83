import test_tabs { css, wait }
import ./player { Player, canvas }

with test_tabs

test "the turning tools wait for a scrap to be picked" {
  player = Player()
  expect player.tab.is_disabled("Flip") and player.tab.is_disabled("Turn left")
  player.click(player.middle_of(6))
  expect player.tab.is_enabled("Flip") and player.tab.is_visible(css(".knob"))
  player.tab.press("escape")
  expect player.tab.is_disabled("Flip") and not player.tab.is_visible(css(".knob"))
}

test "the buttons, the keys and the wheel all turn a scrap the way that they say" {
  var player = Player()
  player.click(player.middle_of(7))
  player.tab.press("shift+e")
  player.tab.click("Turn right")
  player.tab.click("Turn right")
  player.tab.press("q")
  player.tab.click("Turn left")
  player.point_at(player.middle_of(7))
  player.tab.pointer_down()
  player.tab.scroll_by(canvas, 0.0, 100.0)
  player.point_at(player.middle_of(7))
  player.tab.pointer_up()
  wait(1s)

  player.desk.lay(7, player.desk.pose_of(7).turned(7))
  expect player.sees_scrap(7)
  player.offer(7, 9)
  player.let_go(7)
  expect player.piece_count() == 13
}

test "dragging the knob from above a scrap to its right makes a quarter turn" {
  var player = Player()
  player.click(player.middle_of(5))
  player.tab.hover(css(".knob"))
  player.tab.pointer_down()
  player.point_at(player.middle_of(5) + Point(90.0, 0.0))
  player.desk.lay(5, player.desk.pose_of(5).turned(6))
  expect not player.sees_scrap(5)
  player.let_go(5)
  expect player.sees_scrap(5)
}

test "a taped group flips as one, whichever way it's asked to" {
  var player = Player()
  player.offer(1, 0)
  player.let_go(1)
  player.desk.flip(1)
  expect not (player.sees_scrap(0) and player.sees_scrap(1))
  match each("button", "key", "double click", "right click") {
    "button" => player.tab.click("Flip")
    "key" => player.tab.press("f")
    "double click" => player.tab.double_click(canvas)
    else => player.tab.right_click(canvas)
  }

  wait(1s)
  expect player.sees_scrap(0) and player.sees_scrap(1)
}

test "two scraps can be taped with the keys alone" {
  player = Player()
  middle = player.desk.basket.seams[0].middle()
  way = (player.desk.pose_of(1).place(middle) - player.desk.pose_of(0).place(middle)) / 25.0
  player.tab.press("n")
  for (steps, back, forth) in [(way.x, "left", "right"), (way.y, "up", "down")] {
    key = if steps < 0.0 { back } else { forth }
    for _ in 0..steps.abs().round().to_int_clamped() { player.tab.press(key) }
  }

  expect player.piece_count() == 13
}

test "picking the next piece in the middle of a drag doesn't drag that one" {
  player = Player()
  player.point_at(player.middle_of(6))
  player.tab.pointer_down()
  player.tab.press("n")
  player.point_at(Point(8.0, 8.0))
  player.tab.pointer_up()
  wait(1s)
  expect player.sees_scrap(0) and player.sees_scrap(6)
}

test "showing everything undoes a zoom" {
  player = Player()
  player.tab.click(each("Zoom in", "Zoom out"))
  wait(1s)
  expect not player.sees_scrap(6)
  player.tab.click("Show everything")
  wait(1s)
  expect player.sees_scrap(6)
}

test "holding H down asks for one hint" {
  player = Player()
  player.tab.key_down("h")
  for _ in 0..20 { player.tab.key_repeat("h") }
  player.tab.key_up("h")
  expect player.piece_count() == 14 and player.tab.is_visible("Tape it")
}

test "a key that's held goes on moving or turning a piece, but none goes on taking hints" {
  set_time_limit(120s)
  player = Player()
  player.tab.press("n")
  for command in commands {
    key = command.keys.strip_prefix("shift+") else command.keys.replace("plus", "+")
    player.tab.key_down(key)
    (pressed, pieces) = (player.last_save(), player.piece_count())
    player.tab.key_repeat(key)
    player.tab.key_up(key)
    held = player.last_save()
    expect (held.hints_taken, player.piece_count()) == (pressed.hints_taken, pieces)
    if command.id is :nudge(_) | :turn(_) { expect held.scraps != pressed.scraps }
  }
}

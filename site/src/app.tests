import test_tabs { css, wait }
import ./player { Player }
import ./rules/geometry { Point }

test "there's paper wherever a scrap landed, and none in the corner" with test_tabs {
  player = Player()
  expect player.piece_count() == 14
  for scrap in 0..14 { expect player.sees_paper_at(player.middle_of(scrap)) }
  expect not player.sees_paper_at(Point(1.0, 1.0))
}

test "the help lists the keys, which do nothing while it's open" with test_tabs {
  player = Player()
  player.tab.click("How to play")
  player.tab.click("Keys")
  expect player.tab.is_visible("Get help with a tear")
  player.tab.press("h")
  player.tab.click("To work")
  expect player.tab.is_enabled("Hint")
}

test "the tools fit on one row of a small phone" with test_tabs {
  player = Player()
  player.tab.resize(340, 640)
  player.tab.click("Hint")
  expect player.tab.bounding_box("Tape it").y == player.tab.bounding_box("Turn left").y
  expect not player.tab.overflows_horizontally(css("html, .file, .toolbar button"))
}

test "with reduced motion, a scrap is turned by the very next frame" with test_tabs {
  var player = Player()
  player.tab.set_reduced_motion(true)
  player.tab.set_frame_rate(60)
  player.click(player.middle_of(5))
  player.tab.press("shift+e")
  player.desk.lay(5, player.desk.pose_of(5).turned(6))
  wait(20ms)
  expect player.sees_scrap(5)
}

test "nothing panics when the page is used at random" with test_tabs {
  set_time_limit(120s)
  Player().tab.run_random_steps(40)
}

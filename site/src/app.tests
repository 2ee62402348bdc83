import test_tabs
import ./player { Player }
import ./rules/geometry { Point }

test "there's paper wherever a scrap landed, and none in the corner" with test_tabs {
  player = Player()
  expect player.piece_count() == 14
  for scrap in 0..14 { expect player.sees_paper_at(player.middle_of(scrap)) }
  expect not player.sees_paper_at(Point(1.0, 1.0))
}

test "the help lists the keys, which do nothing while it's open" with test_tabs {
  player = Player()
  player.tab.click("How to play")
  player.tab.click("Keys")
  expect player.tab.is_visible("Get help with a tear")
  player.tab.press("h")
  player.tab.click("To work")
  expect player.tab.is_enabled("Hint")
}

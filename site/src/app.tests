import test_tabs
import ./player { Player }
import ./rules/geometry { Point }

test "there's paper wherever a scrap landed, and none in the corner" with test_tabs {
  player = Player()
  expect player.piece_count() == 14
  for scrap in 0..14 { expect player.sees_paper_at(player.middle_of(scrap)) }
  expect not player.sees_paper_at(Point(1.0, 1.0))
}

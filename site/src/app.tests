import test_tabs { css, wait }
import ./player { Player }
import ./rules/geometry { Point }

test "there's paper wherever a scrap landed, and none in the corner" with test_tabs {
  player = Player()
  expect player.piece_count() == 14
  for scrap in 0..14 { expect player.sees_paper_at(player.middle_of(scrap)) }
  expect not player.sees_paper_at(Point(1.0, 1.0))
}

test "the help lists the keys, which do nothing while it's open" with test_tabs {
  player = Player()
  player.tab.click("How to play")
  player.tab.click("Keys")
  expect player.tab.is_visible("Get help with a tear")
  player.tab.press("h")
  player.tab.click("To work")
  expect player.tab.is_enabled("Hint")
}

test "the tools fit on one row of a small phone" with test_tabs {
  player = Player()
  player.tab.resize(340, 640)
  player.tab.click("Hint")
  expect player.tab.bounding_box("Tape it").y == player.tab.bounding_box("Turn left").y
  expect not player.tab.overflows_horizontally(css("html, .file, .toolbar button"))
}

test "on a phone, Undo and the other buttons are wholly in view, and none overlaps" with test_tabs {
  tab = Player().tab
  tab.resize(390, 800)
  labels = ["Turn left", "Flip", "Turn right", "Undo", "Tidy", "Hint", "How to play", "New case"]
  boxes = labels.map(label => tab.bounding_box(label))
  for i, box in boxes {
    expect tab.is_visible(labels[i])
    expect box.x >= 0.0 and box.x + box.width <= 390.0
    expect box.y >= 0.0 and box.y + box.height <= 800.0
    for other in boxes[..i] {
      expect other.x + other.width <= box.x or other.y + other.height <= box.y
    }
  }

  for button in ["How to play", "Keys"] { tab.click(button) }
  expect tab.is_visible("Undo the last move") and tab.texts(css(".help kbd")).has("U")
}

test "Undo doesn't push the tools onto a second row at any width" with test_tabs {
  tab = Player().tab
  tab.click("Hint")
  for width in [320, 390, 411, 560, 561, 641] {
    tab.resize(width, 900)
    expect tab.bounding_box(css(".toolbar")).height < 70.0
    expect not tab.overflows_horizontally(css("html, .toolbar button"))
  }
}

test "with reduced motion, a scrap is turned by the very next frame" with test_tabs {
  var player = Player()
  player.tab.set_reduced_motion(true)
  player.tab.set_frame_rate(60)
  player.click(player.middle_of(5))
  player.tab.press("shift+e")
  player.desk.lay(5, player.desk.pose_of(5).turned(6))
  wait(20ms)
  expect player.sees_scrap(5)
}

test "nothing panics when the page is used at random" with test_tabs {
  set_time_limit(120s)
  Player().tab.run_random_steps(40)
}

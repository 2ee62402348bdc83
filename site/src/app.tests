import test_tabs { css, open_tab }
import ./camera
import ./rules/geometry { Point }
import ./rules/layout
import ./rules/mystery { Mystery }

test "there's paper wherever a scrap landed, and none in the corner" with test_tabs {
  tab = open_tab("/")
  desk = layout.tip_out(Mystery(1, :constable), 1.3)
  box = tab.bounding_box(css("#desk"))
  view = camera.framing(layout.extent(desk, desk.groups()), Point(box.width, box.height))
  for scrap in desk.groups() {
    at = desk.pose_of(scrap).at * view.scale
    expect tab.color_at(css("#desk"), view.x + at.x, view.y + at.y).a == 255
  }

  expect tab.color_at(css("#desk"), 1.0, 1.0).a == 0
}

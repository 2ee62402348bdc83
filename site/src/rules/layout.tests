import ./geometry { encloses }
import ./mystery { CaseNumber }

// No scrap's edge strays over a scrap of another group.
fn are_all_apart(desk: Desk) -> Bool {
  for scrap, lower in desk.basket.scraps {
    pose = desk.pose_of(scrap)
    outline = lower.outline.map(point => pose.place(point))
    box = Bounds.around(outline)
    for group in desk.groups() {
      if desk.are_joined(group, scrap) { continue }
      if placed_points(desk, group).any(it => box.has(it) and encloses(outline, it)) {
        return false
      }
    }
  }

  true
}

test "no scrap lands on another" (number: CaseNumber) {
  desk = tip_out(Mystery(number, :constable), 1.3)
  expect desk.groups().size == 14
  expect are_all_apart(desk)
}

test "tidying parts all the groups, and turns none" {
  var desk = tip_out(Mystery(3, :sergeant), 1.3)
  for index in 0..5 { desk.tape(index, 0) }
  before = copy desk
  expect not are_all_apart(desk)
  tidy(edit desk, each(0.8, 1.3))
  expect are_all_apart(desk)
  for group in desk.groups() {
    expect desk.pose_of(group).turn == before.pose_of(group).turn
    expect desk.pose_of(group).side == before.pose_of(group).side
  }
}

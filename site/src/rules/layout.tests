import ./geometry { is_clear_of }
import ./mystery { CaseNumber }

test "no scrap lands with its middle hidden" (number: CaseNumber) {
  desk = tip_out(Mystery(number, :constable), 1.3)
  expect desk.groups().size == 14
  for scrap in desk.groups() {
    expect (desk.scrap_at(desk.pose_of(scrap).at) else scrap) == scrap
  }
}

test "tidying parts all the groups, and turns none" {
  var desk = tip_out(Mystery(3, :sergeant), 1.3)
  for index in 0..5 { desk.tape(index, 0) }
  before = copy desk
  tidy(edit desk, each(0.8, 1.3))
  groups = desk.groups()
  for i, group in groups {
    corners = extent(desk, [group]).corners()
    expect groups[..i].all(other => is_clear_of(corners, extent(desk, [other])))
    expect desk.pose_of(group).turn == before.pose_of(group).turn
    expect desk.pose_of(group).side == before.pose_of(group).side
  }
}

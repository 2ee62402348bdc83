import ./layout
import ./mystery { CaseNumber, Mystery }

// Does as a hint says, until the two edges are together.
fn follow(edit desk: Desk, index: Int) {
  seam = desk.basket.seams[index]
  scrap = seam.second
  if next_step(desk, index) == :flip { desk.flip(scrap) }
  while next_step(desk, index) == :turn { desk.lay(scrap, desk.pose_of(scrap).turned(1)) }
  pose = desk.pose_of(scrap)
  gap = desk.pose_of(seam.first).place(seam.middle()) - pose.place(seam.middle())
  desk.lay(scrap, pose.moved(gap))
}

test "following the hints mends every paper" (number: CaseNumber) {
  var desk = layout.tip_out(Mystery(number, :constable), 1.3)
  while choose(desk, none) is some(index) {
    follow(edit desk, index)
    expect desk.settle(desk.basket.seams[index].second)
  }

  expect desk.groups().size == 5
}

test "a hint is about the selected scrap, unless its paper is whole" {
  var desk = Desk(Mystery(1, :constable).basket)
  index = choose(desk, 7) else panic("nothing is taped")
  expect desk.basket.seams[index].second == 7
  desk.tape(index, 7)
  expect choose(desk, 7) == choose(desk, none) and choose(desk, 7) is not none
}

// Undo, as it's played on the page.
import test_tabs { css, wait }
import ./player { Player, blank, canvas, first_case, joins }
import ./rules/desk { Desk }
import ./rules/geometry { Bounds, Point }
import ./rules/layout
import ./rules/mystery { Mystery }
import ./rules/pose { Pose }
import ./rules/saved { Placed }

with test_tabs

fn poses_on(desk: Desk) -> List<Pose> { desk.group_of.map(group => desk.pose_of(group)) }

// The page has saved the player's own desk, and the canvas shows it.
fn expect_in_step(player: Player) {
  wait(1.5s)
  expect player.last_save().scraps.map(placed => placed.pose) == poses_on(player.desk)
  for scrap in 0..player.desk.group_of.size { expect player.sees_scrap(scrap) }
}

test "two nudges, a turn and a flip are undone one at a time" {
  set_time_limit(120s)
  var player = Player()
  expect player.tab.is_disabled("Undo")
  for key in ["n", "right", "right", "e", "f"] { player.tab.press(key) }
  start = player.desk.pose_of(0)
  once = start.moved(Point(25.0, 0.0))
  twice = once.moved(Point(25.0, 0.0))
  for pose in [twice.turned(1), twice, once, start] {
    expect player.tab.is_enabled("Undo") and joins(player.tab) == "0 of 9 joins"
    player.tab.press("u")
    player.desk.lay(0, pose)
    expect_in_step(player)
  }

  expect player.tab.is_disabled("Undo") and joins(player.tab) == "0 of 9 joins"
}

test "a drag is one move, with the turns and flips on the way, and can't be undone midway" {
  player = Player()
  player.click(player.middle_of(5))
  player.tab.press("e")
  before = player.last_save().scraps
  if each("piece", "knob") == "knob" { player.tab.hover(css(".knob")) }
  player.tab.pointer_down()
  player.point_at(player.middle_of(5) + Point(90.0, 0.0))
  for key in ["f", "u", "shift+e", "down"] { player.tab.press(key) }
  player.point_at(player.middle_of(5) + Point(0.0, 90.0))
  expect player.tab.is_disabled("Undo")
  player.tab.pointer_up()
  expect player.last_save().scraps != before

  player.tab.click("Undo")
  expect player.last_save().scraps == before
  player.tab.click("Undo")
  expect_in_step(player)
  expect player.tab.is_disabled("Undo")
}

test "a flip is one move, whichever way it's asked for" {
  player = Player()
  player.click(player.middle_of(5))
  match each("button", "double click", "right click") {
    "button" => player.tab.click("Flip")
    "double click" => player.tab.double_click(canvas)
    else => player.tab.right_click(canvas)
  }

  player.tab.click("Undo")
  expect_in_step(player)
  expect player.tab.is_disabled("Undo")
}

test "selecting, a shaky tap, a touch of the knob, panning, zooming and hints aren't moves" {
  player = Player()
  for spot in [player.middle_of(5), Point(8.0, 8.0)] {
    player.drag(spot, spot + if spot.x == 8.0 { Point(0.0, 90.0) } else { Point(1.0, 1.0) })
  }

  player.tab.press("n")
  knob = player.tab.bounding_box(css(".knob"))
  player.tab.point_at(css(".knob"), knob.width / 2.0, knob.height / 2.0)
  player.tab.pointer_down()
  player.tab.point_at(css(".knob"), knob.width / 2.0 + 1.0, knob.height / 2.0)
  player.tab.pointer_up()
  for key in ["+", "-", "0", "h", "h", "escape"] { player.tab.press(key) }
  expect player.tab.is_disabled("Undo")
}

test "holding T or U down is one press" {
  player = Player()
  for key in ["n", "right"] { player.tab.press(key) }
  nudged = player.last_save().scraps
  for key in ["t", "u"] {
    player.tab.key_down(key)
    for _ in 0..3 { player.tab.key_repeat(key) }
    player.tab.key_up(key)
  }

  expect player.last_save().scraps == nudged
}

test "each repeat of a held arrow is a move" {
  player = Player()
  player.tab.press("n")
  player.tab.key_down("right")
  nudged_once = player.last_save().scraps
  player.tab.key_repeat("right")
  player.tab.key_up("right")
  expect player.last_save().scraps != nudged_once
  player.tab.press("u")
  expect player.last_save().scraps == nudged_once and player.tab.is_enabled("Undo")
}

test "a Tidy that moves nothing is a move" {
  set_time_limit(120s)
  player = Player()
  for key in ["t", "t"] { player.tab.press(key) }
  tidied = player.last_save().scraps
  for key in ["t", "u"] {
    player.tab.press(key)
    expect player.last_save().scraps == tidied
  }

  for _ in 0..2 {
    expect player.tab.is_enabled("Undo")
    player.tab.press("u")
  }

  expect player.tab.is_disabled("Undo")
}

fn canvas_size(player: Player) -> Point {
  box = player.tab.bounding_box(canvas)
  Point(box.width, box.height)
}

// The knob rests above the selected piece. So this finds the view, given its scale and that piece.
fn find_view(edit player: Player, scrap: Int) {
  wait(1.5s)
  (knob, frame) = (player.tab.bounding_box(css(".knob")), player.tab.bounding_box(canvas))
  above = Point(knob.x - frame.x + knob.width / 2.0, knob.y - frame.y + knob.height / 2.0 + 22.0)
  top = Point(player.desk.pose_of(scrap).at.x, layout.extent(player.desk, [scrap]).top)
  player.view.x = above.x - top.x * player.view.scale
  player.view.y = above.y - top.y * player.view.scale
}

fn is_wholly_in_view(player: Player, scrap: Int) -> Bool {
  size = canvas_size(player)
  player.desk.points(scrap).all(point => {
    Bounds(0.0, 0.0, size.x, size.y).has(player.pixel(scrap, point))
  })
}

test "the piece that comes back is selected and in view, and a lit hint stays lit" {
  set_time_limit(120s)
  var player = Player()
  player.tab.press("h")
  lit = player.last_save().hinted_seam
  player.point_at(player.middle_of(6))
  player.tab.pointer_down()
  for spot in [Point(60.0, 60.0), Point(8.0, 8.0)] {
    player.tab.scroll_by(canvas, 0.0, 100.0)
    player.point_at(spot)
    player.tab.press("u")
  }

  player.tab.pointer_up()
  expect player.last_save().scraps[6].pose.turn == player.desk.pose_of(6).turned(2).turn
  player.click(player.middle_of(7))
  player.tab.click("Zoom in")
  player.view.scale *= 1.25
  size = canvas_size(player)
  for _ in 0..2 {
    player.drag(Point(size.x - 4.0, 4.0), Point(4.0, size.y - 4.0))
  }

  wait(1.5s)
  expect not player.sees_paper_at(size / 2.0)

  player.tab.click("Undo")
  find_view(edit player, 6)
  expect player.last_save().scraps.map(placed => placed.pose) == poses_on(player.desk)
  expect is_wholly_in_view(player, 6) and player.sees_scrap(6)
  expect player.tab.is_disabled("Undo") and player.tab.is_visible("Tape it")
  expect lit is not none and player.last_save().hinted_seam == lit
  expect player.last_save().hints_taken == 1

  // The keys still work, though the button that had the focus is disabled.
  player.tab.press("f")
  expect player.last_save().scraps[6].pose == player.desk.pose_of(6).flipped()
}

test "undoing Tidy brings a heap back, and then its scraps go back, the last one first" {
  set_time_limit(3m)
  mystery = Mystery(1, :superintendent)
  fresh = layout.tip_out(mystery, 1.3)
  var player = Player.at(mystery, fresh), earlier = List<(Int, List<Placed>)>()
  for paper in 0..3 {
    scrap = fresh.basket.first_scrap_of(paper)
    earlier.push((scrap, player.last_save().scraps))
    player.drag(player.middle_of(scrap), Point(8.0, 8.0))
  }

  heaped = player.last_save()
  for button in ["Tidy", "Zoom in"] { player.tab.click(button) }
  player.tab.press("n")
  expect player.last_save().scraps != heaped.scraps
  player.tab.click("Undo")
  expect player.last_save() == heaped and player.tab.is_disabled("Flip")
  for scrap, placed in heaped.scraps { player.desk.lay(scrap, placed.pose) }
  player.take_in_whole_desk()
  for scrap in 0..44 { expect player.sees_paper_at(player.middle_of(scrap)) }

  for (scrap, scraps) in reverse earlier {
    expect player.last_save().scraps[scrap] != scraps[scrap]
    player.tab.click("Undo")
    expect player.last_save().scraps == scraps
  }

  expect player.tab.is_disabled("Undo")
}

test "there's nothing to undo after a reload, and only the last 50 of 55 nudges are undone" {
  set_time_limit(3m)
  var player = Player.after_hints(first_case())
  player.tab.reload()
  player.catch_up()
  expect player.tab.is_disabled("Undo")
  player.click(player.middle_of(0))
  for _ in 0..55 { player.tab.press("right") }
  for _ in 0..50 {
    expect player.tab.is_enabled("Undo")
    player.tab.press("u")
  }

  expect player.tab.is_disabled("Undo")
  for _ in 0..5 {
    player.desk.lay(0, player.desk.pose_of(0).moved(Point(25.0, 0.0)))
  }

  expect player.last_save().scraps.map(placed => placed.pose) == poses_on(player.desk)
}

test "Undo leaves the notes, the pencil and the newspaper, and works after the confession" {
  set_time_limit(3m)
  var player = Player.after_hints(first_case())
  player.tab.reload()
  player.catch_up()
  tab = copy player.tab
  tab.click(blank("In from Quenfield"))
  player.flip(0)
  player.click(player.time_at("275 Thornbury 7.02"))
  tab.click(blank("Out to Kingsholt"))
  file = tab.texts(css(".sheet"))
  if each("key", "button") == "key" { tab.press("u") } else { tab.click("Undo") }
  player.desk.flip(0)
  expect_in_step(player)
  expect player.desk.pose_of(0).side == :front and tab.texts(css(".sheet")) == file
  expect tab.texts(css(".blank b")) == ["7.02"]
  expect tab.attribute(blank("Out to Kingsholt"), "aria-pressed") == "true"

  player.click(player.time_at("319 Thornbury 6.56"))
  tab.click("Challenge the change at Thornbury")
  wait(3s)
  printed = tab.texts(css(".newspaper"))
  expect printed[0].contains("with 9 hints and no failed challenges")
  tab.click("Back to the desk")
  player.click(player.middle_of(6))
  tab.click("Flip")
  expect player.last_save().scraps[6].pose == player.desk.pose_of(6).flipped()
  tab.click("Undo")
  expect_in_step(player)
  tab.reload()
  wait(3s)
  expect tab.texts(css(".newspaper")) == printed
}

test "tape stays on, by hand or by a hint, and an earlier move of another piece is still undone" {
  set_time_limit(120s)
  var player = Player()
  player.click(player.middle_of(13))
  player.tab.press("f")
  player.click(player.middle_of(0))
  for key in ["left", "right"] { player.tab.press(key) }
  if each("hand", "hint") == "hand" {
    player.offer(1, 0)
    player.let_go(1)
  } else {
    for _ in 0..2 { player.tab.press("h") }
  }

  var expected = player.last_save().scraps
  expected[13].pose = player.desk.pose_of(13)
  player.tab.click("Undo")
  expect player.last_save().scraps == expected and joins(player.tab) == "1 of 9 joins"
  expect player.tab.is_disabled("Undo")
  player.tab.reload()
  expect joins(player.tab) == "1 of 9 joins"
}

test "a piece that's put back where it fits isn't taped" {
  var fitting = layout.tip_out(first_case(), 1.3)
  fitting.lay(0, fitting.pose_of(1).about(fitting.pose_of(0).pivot))
  player = Player.at(first_case(), fitting)
  for key in ["n", "f", "u"] { player.tab.press(key) }
  expect_in_step(player)
  expect joins(player.tab) == "0 of 9 joins"
}

test "a large piece that comes back doesn't bury a small one" {
  player = Player.at(first_case(), Desk(first_case().basket))
  for key in ["n", "right", "u"] { player.tab.press(key) }
  expect player.last_save().pile == [1, 2, 3, 4, 5, 0, 6, 7, 8, 9, 10, 11, 12, 13]
}

// The ticket scraps that have another piece over their middle.
fn hidden_tickets(player: Player) -> List<Int> {
  saved = player.saved_desk()
  List.filled_by(8, i => 6 + i).filter(scrap => saved.scrap_at(saved.pose_of(scrap).at) != scrap)
}

test "undoing Tidy doesn't put scraps under the timetable that has been mended since" {
  set_time_limit(120s)
  player = Player()
  for key in ["n", "t"] + List.filled(10, "h") { player.tab.press(key) }
  before = player.last_save().scraps
  player.tab.press("u")
  after = player.last_save().scraps
  expect joins(player.tab) == "5 of 9 joins" and after[..6] == before[..6]
  expect after[6..].map(placed => placed.pose) == poses_on(player.desk)[6..]
  expect hidden_tickets(player) == []

  // Lighting a hint has the page save the desk that it opened.
  player.tab.reload()
  player.tab.press("h")
  expect hidden_tickets(player) == []
}

// Scrap 13 is the blue ticket's, at the bottom.
test "undoing one scrap's flip doesn't put others under the timetable that has been mended since" {
  set_time_limit(120s)
  player = Player()
  for _ in 0..15 { player.tab.press("n") }
  player.click(player.middle_of(13))
  for key in ["f", "escape"] + List.filled(10, "h") + ["u"] { player.tab.press(key) }
  expect player.last_save().scraps[13].pose == player.desk.pose_of(13)
  expect hidden_tickets(player) == []
  player.tab.press("f")
  expect player.flipped_scraps().has(13)
}

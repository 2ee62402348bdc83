// In the first case, the suspect claims trains 153, 275, 319 and 404. They meet at Quenfield (6.14
// and 6.25), Thornbury (7.02 and 6.56) and Kingsholt (7.24 and 7.33).
import random
import test_tabs { css, wait }
import ./fixtures { cluttered_desk }
import ./player { Player, blank, canvas, filled_blanks, first_case, joins }
import ./rules/detective { cell_of, mended }
import ./rules/entries
import ./rules/geometry { Point, encloses }
import ./rules/hints
import ./rules/layout
import ./rules/paper { time_in, train_in }
import ./rules/pose { Pose }
import ./rules/railway { clock }

with test_tabs

test "a case is played from the wastebasket to the confession" {
  set_time_limit(120s)
  var player = Player()
  expect player.tab.texts(css(".terminus, h4")) == [
    "Dunleigh",
    "Change at Quenfield",
    "Change at Thornbury",
    "Change at Kingsholt",
    "Elmsfield",
  ]
  player.mend_timetable()
  expect joins(player.tab) == "5 of 9 joins"
  expect player.advice().starts_with("The timetable is whole.")

  player.note("Out to Kingsholt", "319 Thornbury 6.56")
  expect player.tab.is_disabled("Challenge the change at Thornbury")
  player.flip(0)
  player.note("In from Quenfield", "275 Thornbury 7.02")
  expect filled_blanks(player.tab)
    == ["In from Quenfield 7.02 train 275", "Out to Kingsholt 6.56 train 319"]

  player.tab.click("Challenge the change at Thornbury")
  expect player.tab.texts(css(".reply"))
    == ["“It left 6 minutes before I got in? I… should like my solicitor.”"]

  wait(3s)
  expect player.tab.texts(css(".report p")) == [
    "The prisoner claimed to have changed trains at Thornbury. But a timetable, pieced together "
      + "with tape, showed that train 275 did not arrive until 7.02. Train 319 had left at 6.56, "
      + "a full 6 minutes before.",
    "The constable sifted 14 scraps, with no hints and no failed challenges. "
      + "Promotion is thought certain.",
  ]

  player.tab.click("Take another case")
  player.tab.click("Tip it out")
  wait(3s)
  expect player.tab.count(css(".blank b, .stamp, dialog")) == 0
}

// Has the hints mend the timetable, and leaves it selected with its front showing.
fn with_timetable_mended() -> Player {
  var player = Player(), selected = 0
  player.tab.press("n")
  for _ in 0..5 {
    seam = hints.choose(player.desk, selected) else panic("the timetable is still torn")
    selected = player.desk.basket.seams[seam].second
    player.desk.close(seam, selected)
    for _ in 0..2 { player.tab.press("h") }
  }

  player.tidy()
  player.click(player.middle_of(0))
  if player.desk.pose_of(0).side == :back { player.flip(0) }
  player
}

// Looks for red pencil just above a time.
fn sees_ring(player: Player, printed: Str) -> Bool {
  middle = player.middle_of_cell(cell_of(printed, player.mystery.alibi))
  List.filled_by(5, i => Point(0.0, 15.0 + F64(i)) * player.view.scale).any(rise => {
    color = player.color_at(middle - rise)
    color.r > 190 and color.g < 110
  })
}

test "a misread time and a sound connection are both answered, and both counted" {
  set_time_limit(120s)
  var player = with_timetable_mended()
  (misread, right) = ("163 Quenfield 6.38", "153 Quenfield 6.14")
  player.note("In from Dunleigh", misread)
  expect sees_ring(player, misread) and not sees_ring(player, right)
  player.flip(0)
  expect not sees_ring(player, misread)
  player.note("Out to Thornbury", "275 Quenfield 6.25")
  player.note("In from Quenfield", "275 Thornbury 7.02")
  player.tab.click("Challenge the change at Quenfield")
  expect player.tab.has_text(css(".reply"), "That’s not the train I came in on.")
  expect player.tab.is_disabled("Challenge the change at Quenfield")

  player.flip(0)
  player.note("In from Dunleigh", right)
  expect sees_ring(player, right) and not sees_ring(player, misread)
  player.note("Out to Kingsholt", "319 Thornbury 6.56")
  player.tab.click("Challenge the change at Quenfield")
  expect player.tab.has_text(css(".reply"), "I had 11 minutes to spare.")

  player.tab.reload()
  expect player.tab.texts(css(".blank b")) == ["6.14", "6.25", "7.02", "6.56"]
  player.tab.click("Challenge the change at Thornbury")
  expect player.tab.texts(css(".stamp")) == ["Holds", "Impossible"]
  wait(3s)
  expect player.tab.has_text(css(".report"), "with 5 hints and 2 failed challenges.")
}

test "a time can be noted with the keys, and Escape puts the pencil away" {
  set_time_limit(120s)
  player = with_timetable_mended()
  player.tab.press_in(blank("In from Dunleigh"), "enter")
  expect player.advice().starts_with("Tap the time when the suspect’s train reached Quenfield.")
  for key in ["right", "right", "right", "right", "down"] { player.tab.press(key) }
  expect player.advice() == "Train 153 at Coldbridge, 5.59. Press Enter to note it."
  player.tab.press("enter")
  expect player.tab.texts(css(".blank b")) == ["5.59"]

  player.tab.click(blank("Out to Kingsholt"))
  player.tab.press("escape")
  player.click(player.time_at("319 Thornbury 6.56"))
  expect player.tab.texts(css(".blank b")) == ["5.59"]
}

test "Enter on the Flip button flips the timetable, though the pencil was on a time" {
  set_time_limit(120s)
  player = Player.after_hints(first_case())
  player.tab.press_in(blank("Out to Thornbury"), "enter")
  player.tab.press("right")
  player.tab.press_in("Flip", "enter")
  expect player.tab.count(css(".blank b")) == 0
  player.tab.press("right")
  expect player.advice().starts_with("Train 2")
  player.tab.press("enter")
  expect player.tab.count(css(".blank b")) == 1
}

test "Enter notes no time once the player has gone on to another button" {
  set_time_limit(120s)
  player = Player.after_hints(first_case())
  for button in [
    "Turn left", "Turn right", "Tidy", "Zoom out", "Show everything", "Zoom in", "How to play",
    "New case", blank("Out to Kingsholt"),
  ] {
    player.tab.press_in(blank("In from Dunleigh"), "enter")
    player.tab.press("right")
    expect player.advice().ends_with("Press Enter to note it.")
    player.tab.press_in(button, "enter")
    expect player.tab.count(css(".blank b")) == 0
    for _ in 0..2 { player.tab.press("escape") }
  }
}

// The pencil brings the timetable to the top, and letting go of it brings the ticket back up.
test "a tap notes a time that has a ticket buried under it" {
  set_time_limit(120s)
  var desk = mended(first_case())
  layout.tidy(edit desk, 1.3)
  desk.lay(6, Pose { ..desk.pose_of(6), at: desk.pose_of(0).place(Point(526.0, 383.0)) })
  var player = Player.at(first_case(), desk)
  player.note("In from Dunleigh", "153 Quenfield 6.14")
  expect player.tab.texts(css(".blank b")) == ["6.14"]
}

test "a tap notes the time that was under it, whatever else is on the desk" {
  set_time_limit(120s)
  var rng = random.new(each(1, 2))
  var player = Player.at(first_case(), cluttered_desk(edit rng))
  (alibi, printed) = (first_case().alibi, entries.find_all(first_case()))
  for entry in rng.sample(printed.filter(it => it.is_on_show(player.desk)), 6) {
    player.tab.click(blank("In from Dunleigh"))
    player.tab.press("0")
    player.take_in_whole_desk()
    player.point_at(player.middle_of_cell(entry.cell))
    player.tab.pointer_down()
    player.let_go(0)
    expect filled_blanks(player.tab) == [
      "In from Dunleigh {clock(time_in(entry.cell, alibi))} train {train_in(entry.cell, alibi)}",
    ]
  }
}

test "a time that's torn from its station can't be noted" {
  player = Player()
  printed_at = Point(526.0, 281.0)
  scrap = player.desk.basket.scraps.find_where(it => encloses(it.outline, printed_at))
    else panic("it's evidence")
  player.tab.click(blank("In from Dunleigh"))
  player.click(player.pixel(scrap, printed_at))
  expect player.tab.has_text(css(".toast"), "That time proves nothing")
  expect player.tab.count(css(".blank b")) == 0
}

test "on a phone, the pencil brings the timetable close enough to tap" {
  set_time_limit(120s)
  var player = with_timetable_mended()
  player.tab.resize(360, 740)
  wait(1s)
  expect not player.tab.overflows_horizontally(css("html"))
  player.tab.tap(blank("Out to Kingsholt"))
  player.take_in([0])
  spot = player.time_at("319 Thornbury 6.56")
  player.tab.finger_down(canvas, spot.x, spot.y)
  player.tab.finger_up()
  wait(500ms)
  expect player.tab.texts(css(".blank b")) == ["6.56"]
}

// Looks for a train's number, which is printed in red, along a line 40 pixels long.
fn sees_red_ink(player: Player, middle: Point) -> Bool {
  List.filled_by(40, i => middle + Point(F64(i) - 20.0, 0.0)).any(pixel => {
    color = player.color_at(pixel)
    color.r - color.g > 80
  })
}

test "the back reads the right way round once it's flipped" {
  var player = with_timetable_mended()
  player.flip(0)
  corner = player.pixel(0, Point(680.0, 0.0))
  expect sees_red_ink(player, corner + Point(598.0, 277.0) * player.view.scale)
  expect not sees_red_ink(player, corner + Point(82.0, 277.0) * player.view.scale)
}

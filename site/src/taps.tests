// Single taps and double-taps, with the pencil in hand.
import json
import random { Rng }
import test_tabs { css, wait }
import ./fixtures { cluttered_desk }
import ./player { Player, Pointer, blank, chosen_blank, filled_blanks, first_case }
import ./rules/detective { mended }
import ./rules/entries
import ./rules/geometry { Point }
import ./rules/layout
import ./rules/mystery { Mystery }
import ./rules/pose { Pose, notches }
import ./rules/saved { Saved, placings }
import ./tools

with test_tabs

const timetable: List<Int> = [0, 1, 2, 3, 4, 5]

test "a double-tap on a time flips the timetable, and a single tap notes it" {
  set_time_limit(3m)
  pointer = each(Pointer.mouse, Pointer.finger)
  var player = Player.after_hints(first_case())
  player.tab.click(blank("In from Quenfield"))
  player.double_tap(player.time_at("328 Thornbury 7.40"), pointer)
  expect player.flipped_scraps() == timetable
  expect filled_blanks(player.tab) == [] and chosen_blank(player.tab) == ["In from Quenfield"]

  player.desk.flip(0)
  player.tap(player.time_at("275 Thornbury 7.02"), pointer)
  wait(500ms)
  expect filled_blanks(player.tab) == ["In from Quenfield 7.02 train 275"]
  expect chosen_blank(player.tab) == []

  player.tab.press("f")
  player.desk.flip(0)
  player.tab.click(blank("Out to Kingsholt"))
  player.tap(player.time_at("319 Thornbury 6.56"), pointer)
  player.tab.click(blank("In from Dunleigh"))
  wait(1s)
  expect filled_blanks(player.tab)
    == ["In from Quenfield 7.02 train 275", "Out to Kingsholt 6.56 train 319"]
  expect chosen_blank(player.tab) == ["In from Dunleigh"]

  player.tab.click("Challenge the change at Thornbury")
  wait(3s)
  expect player.tab.has_text(css(".report"), "with 9 hints and no failed challenges")
}

test "a double-tap on a time leaves the notes and the suspect's reply" {
  set_time_limit(120s)
  var player = Player.after_hints(first_case())
  player.note("In from Quenfield", "328 Thornbury 7.40")
  player.note("Out to Kingsholt", "319 Thornbury 6.56")
  player.tab.click("Challenge the change at Thornbury")
  player.tab.click(blank("In from Quenfield"))
  player.double_tap(player.time_at("343 Thornbury 8.02"), :mouse)
  expect player.flipped_scraps() == timetable
  expect player.tab.texts(css(".blank b")) == ["7.40", "6.56"]
  expect player.tab.has_text(css(".reply"), "That’s not the train I came in on.")
  player.tab.press("u")
  expect player.flipped_scraps() == []
  player.tab.reload()
  expect player.tab.texts(css(".blank b")) == ["7.40", "6.56"]
}

test "a double-tap on a handbill's time flips the handbill, and a single tap notes it" {
  set_time_limit(4m)
  mystery = Mystery(99_999, :superintendent)
  player = Player.after_hints(mystery)
  time = player.time_at("235 Marldale 6.55")
  player.tab.click(blank("Out to Penworth"))
  player.double_tap(time, :mouse)
  expect player.flipped_scraps() == player.desk.members(20).sorted()
  expect mystery.is_scrap_of(20, :handbill) and filled_blanks(player.tab) == []
  player.tab.press("f")
  player.click(time)
  expect filled_blanks(player.tab) == ["Out to Penworth 6.55 train 235 altered"]
}

// The pencil is in hand, and the view shows the whole desk.
fn choose_blank(edit player: Player) {
  player.tab.click(blank("In from Dunleigh"))
  player.tab.press("0")
  player.catch_up()
}

// About as far as the second tap of a double-tap can be from the first.
fn offset(edit rng: Rng) -> Point { Point(F64(rng.between(-16, 16)), F64(rng.between(-16, 16))) }

// Either tap may be on a time or beside it. The save is watched too, since other tabs show that.
test "a double-tap never changes the case file or the pencil, even for a moment" {
  set_time_limit(4m)
  var rng = random.new(each(1, 2))
  var player = Player.at(first_case(), cluttered_desk(edit rng))
  times = entries.find_all(first_case())
  for _ in 0..8 {
    choose_blank(edit player)
    (file, notes) = (player.tab.texts(css(".sheet")), player.last_save().notes)
    entry = rng.sample(times.filter(it => it.is_on_show(player.desk)), 1)[0]
    middle = player.middle_of_cell(entry.cell)
    var spots = [middle, middle + offset(edit rng)]
    rng.shuffle(edit spots)
    (pointer, gap) = (Pointer.all[rng.below(2)], Duration.from_ms(rng.between(40, 340)))
    always(
      () => player.tab.texts(css(".sheet")) == file and player.last_save().notes == notes,
      () => {
        player.tap(spots[0], pointer)
        wait(gap)
        player.tap(spots[1], pointer)
        wait(1s)
      },
    )

    expect chosen_blank(player.tab) == ["In from Dunleigh"]
    player.tab.press("escape")
  }
}

test "at any pace, two taps on a time either flip its paper or note it, and never both" {
  set_time_limit(3m)
  var player = Player.after_hints(first_case())
  for gap in 25..=525 by 50 {
    choose_blank(edit player)
    time = player.time_at(
      if player.desk.pose_of(0).side == :front {
        "319 Thornbury 6.56"
      } else {
        "275 Thornbury 7.02"
      }
    )
    player.tap(time, :mouse)
    wait(Duration.from_ms(gap))
    player.tap(time, :mouse)
    wait(1s)
    expect player.flipped_scraps() == if gap < 350 { timetable } else { [] }
    expect filled_blanks(player.tab).is_empty() == (gap < 350)
    player.tab.press("escape")
  }
}

// The keys come from the list of commands, so a new tool is covered too.
test "a single tap is noted in its own blank, whatever the player does next" {
  set_time_limit(4m)
  var player = Player.after_hints(first_case())
  keys = tools.commands.map(command => command.keys.replace("plus", "+"))
  for i, next in keys + ["same blank", "another time", "reload"] {
    if player.last_save().scraps[0].pose.side == :back { player.tab.press("f") }
    choose_blank(edit player)
    (printed, noted) =
      [("319 Thornbury 6.56", "6.56 train 319"), ("343 Thornbury 8.02", "8.02 train 343")][i % 2]
    player.tap(player.time_at(printed), :mouse)
    match next {
      "same blank" => player.tab.click(blank("In from Dunleigh"))
      "another time" => player.tap(player.time_at("153 Dunleigh 5.52"), :mouse)
      "reload" => player.tab.reload()
      else => player.tab.press(next)
    }

    wait(500ms)
    expect filled_blanks(player.tab) == ["In from Dunleigh {noted}"]
    expect chosen_blank(player.tab).is_empty() == (next != "same blank")
    if next == "same blank" { player.tab.press("escape") }
  }
}

test "a challenge straight after a tap is of the time that was tapped" {
  set_time_limit(120s)
  player = Player.after_hints(first_case())
  for (label, printed) in [
    ("In from Dunleigh", "163 Quenfield 6.38"),
    ("Out to Thornbury", "319 Thornbury 6.56"),
    ("In from Dunleigh", "153 Quenfield 6.14"),
  ] {
    player.tab.click(blank(label))
    player.tap(player.time_at(printed), :mouse)
  }

  player.tab.click("Challenge the change at Quenfield")
  wait(1s)
  expect player.tab.has_text(css(".reply"), "That’s not the train I left by.")
}

test "a tap isn't noted in a case that another tab opens just after it" {
  set_time_limit(120s)
  player = Player.after_hints(first_case())
  player.tab.click(blank("Out to Kingsholt"))
  player.tap(player.time_at("319 Thornbury 6.56"), :mouse)
  player.tab.store(:local, "case", json.encode(Saved {
    number: 2,
    scraps: placings(mended(Mystery(2, :constable))),
  }))

  player.tab.click(blank("In from {Mystery(2, :constable).scene()}"))
  wait(1s)
  expect player.last_save().number == 2 and filled_blanks(player.tab) == []
}

// The green ticket is scraps 6 and 7.
test "a double-tap flips the timetable or the ticket, whichever lies on top" {
  set_time_limit(3m)
  (is_hidden, pointer) = (each(true, false), each(Pointer.mouse, Pointer.finger))
  player = Player.after_hints(first_case())
  title = Point(440.0, 148.0)
  player.drag(player.middle_of(6), title)
  if is_hidden { player.tab.click(blank("In from Quenfield")) }
  player.double_tap(title, pointer)
  expect player.flipped_scraps() == if is_hidden { timetable } else { [6, 7] }
  expect chosen_blank(player.tab) == if is_hidden { ["In from Quenfield"] } else { [] }
}

// The papers are mended and heaped in any order, and the taps are near a ticket's edge. So the
// second is often on another piece, or on one that the first has brought up.
test "a double-tap flips the piece that showed under its first tap, and no other" {
  set_time_limit(4m)
  var rng = random.new(each(1, 2)), heap = mended(first_case())
  layout.tidy(edit heap, 1.3)
  for group in heap.groups() {
    at = Point(F64(rng.between(-300, 300)), F64(rng.between(-300, 300)))
    heap.lay(group, Pose { ..heap.pose_of(group), at }.turned(rng.below(notches)))
  }

  var player = Player.at(first_case(), heap)
  for _ in 0..10 {
    for _ in 0..rng.below(5) { player.tab.press("n") }
    for key in ["escape", "0"] { player.tab.press(key) }
    player.catch_up()
    scrap = 6 + rng.below(8)
    point = rng.sample(heap.basket.scraps[scrap].outline, 1)[0] + offset(edit rng)
    shown = player.desk.scrap_at(player.desk.pose_of(scrap).place(point))
    pointer = Pointer.all[rng.below(2)]
    player.tap(player.pixel(scrap, point), pointer)
    wait(150ms)
    player.tap(player.pixel(scrap, point) + offset(edit rng), pointer)
    wait(1s)
    expect player.flipped_scraps() == (shown.map(it => player.desk.members(it).sorted()) else [])
  }
}

test "a double-tap flips a gliding scrap at the place where it will land" {
  player = Player()
  player.drag(player.middle_of(13), Point(8.0, 8.0))
  wait(1.5s)
  player.tab.press("u")
  expect not player.sees_paper_at(player.middle_of(13))
  player.double_tap(player.middle_of(13), :mouse)
  expect player.flipped_scraps() == [13]
}

test "a double-tap flips a scrap though its knob appears under the pointer" {
  set_time_limit(120s)
  player = Player()
  (pixel, pointer) = (Point(86.0, 34.0), each(Pointer.mouse, Pointer.finger))
  (x, y) = player.view.point_under(pixel.x, pixel.y)
  player.double_tap(pixel, pointer)
  expect player.flipped_scraps() == [player.desk.scrap_at(Point(x, y)) else panic("it's there")]
}

// With the timetable's top out of view, its knob rests at the canvas's edge, over the end of 6.56.
test "a double-tap that's half on the knob and half on a time leaves the case file alone" {
  set_time_limit(120s)
  var player = Player.after_hints(first_case())
  player.tab.click(blank("Out to Kingsholt"))
  time = Point(player.time_at("319 Thornbury 6.56").x - 4.0, 22.0)
  player.drag(Point(100.0, player.time_at("319 Thornbury 6.56").y), Point(100.0, 22.0))

  // Only the first of these starts on the paper. The last shows that a single tap there is noted.
  knob = time + Point(16.0, 0.0)
  for (first, second) in [(time, knob), (knob, time)] {
    player.tap(first, :mouse)
    wait(150ms)
    player.tap(second, :mouse)
    wait(1s)
    expect filled_blanks(player.tab) == [] and chosen_blank(player.tab) == ["Out to Kingsholt"]
    expect player.flipped_scraps() == if first == time { timetable } else { [] }
    if first == time { player.tab.press("f") }
  }

  player.click(time)
  expect filled_blanks(player.tab) == ["Out to Kingsholt 6.56 train 319"]
}

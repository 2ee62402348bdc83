import json
import random { Rng }
import test_tabs { BrowserTab, css, wait }
import ./fixtures { just_solved, nearly_solved }
import ./player { Player, first_case, joins, opened_with }
import ./rules/geometry { Point }
import ./rules/layout
import ./rules/saved { Saved }
import ./tools

with test_tabs

const challenge = "Challenge the change at Thornbury"

const unaided = "The constable sifted 14 scraps, with no hints and no failed challenges. "
  + "Promotion is thought certain."

fn solved(hints_taken: u32, failed_challenges: u32 = 0) -> Saved {
  var save = Saved { ..nearly_solved(), hints_taken, failed_challenges }
  save.notes[1].verdict = :broken(6)
  save
}

// Waits for the newspaper, reads what it says of the detective, and goes back to the desk.
fn read_appraisal(tab: BrowserTab) -> Text {
  wait(3s)
  said = tab.texts(css(".report p"))[1]
  tab.click("Back to the desk")
  said
}

test "the newspaper still comes if the player looked at the help first" {
  tab = just_solved()
  tab.click("How to play")
  wait(3s)
  tab.click("To work")
  wait(3s)
  expect tab.texts(css("dialog h2")) == ["Alibi in Shreds"]
}

test "it comes exactly once, and never over another dialog, however long that stays open" {
  (opener, closer) = each(("How to play", "To work"), ("New case", "Cancel"))
  tab = just_solved()
  tab.click(opener)
  wait(each(1s, 5s))
  expect tab.count(css("dialog")) == 1 and not tab.is_visible("Alibi in Shreds")
  tab.click(closer)
  wait(3s)
  tab.click("Back to the desk")

  for button in [opener, closer] { tab.click(button) }
  wait(3s)
  expect tab.count(css("dialog")) == 0
}

test "it doesn't come for a case that has been swept away" {
  tab = just_solved()
  tab.click("New case")
  wait(each(1s, 5s))
  tab.click("Tip it out")
  wait(3s)
  expect tab.count(css("dialog")) == 0
}

test "finishing the tickets by hints after the confession doesn't spoil the newspaper" {
  tab = just_solved()
  expect joins(tab) == "5 of 9 joins" and read_appraisal(tab) == unaided
  for _ in 0..8 { tab.press("h") }
  expect joins(tab) == "9 of 9 joins"
  tab.reload()
  expect read_appraisal(tab) == unaided
}

test "a hint in the pause before the newspaper lights a tear, and isn't counted" {
  tab = just_solved()
  tab.click("Hint")
  expect tab.has_text(css(".coach"), "The two glowing edges were one tear.")
  expect read_appraisal(tab) == unaided
}

test "a hint that was lit before the confession counts once, though it's taped after it" {
  tab = opened_with(nearly_solved())
  for button in ["Hint", challenge] { tab.click(button) }
  before = read_appraisal(tab)
  expect before.ends_with("with 1 hint and no failed challenges. The Yard is satisfied.")
  for _ in 0..7 { tab.press("h") }
  expect joins(tab) == "9 of 9 joins"
  tab.reload()
  expect read_appraisal(tab) == before
}

test "late hints aren't counted in another tab, but hints count again in a fresh case" {
  set_time_limit(120s)
  (first, second) = (opened_with(nearly_solved()), Player().tab)
  first.click(challenge)
  _ = read_appraisal(second)
  for _ in 0..2 { second.press("h") }
  for tab in [first, second] {
    expect joins(tab) == "6 of 9 joins"
    tab.reload()
    expect read_appraisal(tab) == unaided
  }

  first.close()
  second.click("New case")
  second.type("Case number", "1")
  second.click("Tip it out")
  var player = Player {
    tab: second,
    mystery: first_case(),
    desk: layout.tip_out(first_case(), 1.3),
  }

  player.take_in_whole_desk()
  player.mend_timetable()
  player.note("Out to Kingsholt", "319 Thornbury 6.56")
  player.flip(0)
  player.note("In from Quenfield", "275 Thornbury 7.02")
  for button in ["Hint", challenge] { second.click(button) }
  expect read_appraisal(second).contains("with 1 hint and")
}

test "a case that was saved as solved keeps the count that it has" {
  tab = opened_with(solved(4))
  expect tab.texts(css(".stamp")) == ["Impossible"]
  expect read_appraisal(tab).contains("with 4 hints and")
}

// A frozen tab isn't told what the others save.
test "a hint isn't counted in a tab that never heard the confession" {
  tab = opened_with(nearly_solved())
  tab.store(:local, "case", json.encode(solved(0)), is_heard: false)
  tab.press("h")
  expect read_appraisal(tab) == unaided
  tab.reload()
  expect read_appraisal(tab) == unaided
}

fn near_the_middle(edit rng: Rng) -> Point {
  Point(F64(rng.between(200, 600)), F64(rng.between(200, 400)))
}

// The keys come from the list of commands, so a new tool is covered too.
test "nothing that's done on a solved case's desk changes its newspaper, in any tab" {
  set_time_limit(3m)
  var rng = random.new(each(1, 2))
  watching = opened_with(solved(u32(rng.below(3)), failed_challenges: u32(rng.below(3))))
  printed = watching.texts(css(".newspaper"))
  player = Player()
  playing = player.tab
  _ = read_appraisal(playing)

  keys = tools.commands.map(command => command.keys.replace("plus", "+"))
  var moves = keys + keys + ["drag", "drag", "reload"]
  rng.shuffle(edit moves)
  for move in moves + ["reload"] {
    match move {
      "drag" => player.drag(near_the_middle(edit rng), near_the_middle(edit rng))
      "reload" => {
        playing.reload()
        wait(3s)
        expect playing.texts(css(".newspaper")) == printed
        playing.click("Back to the desk")
      }
      else => playing.press(move)
    }

    expect watching.texts(css(".newspaper")) == printed
  }
}

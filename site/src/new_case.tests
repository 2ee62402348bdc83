import random
import test_tabs { css, role, wait }
import ./fixtures { just_solved }
import ./player { Player, blank, canvas }
import ./rules/geometry { Point }
import ./rules/layout
import ./rules/mystery { Mystery }

with test_tabs

const range_notice = "Case numbers run from 1 to 99999."

test "a new case has as many scraps as was promised, and nothing left from the last" {
  var player = Player()
  (rank, scraps) =
    each((Rank.constable, 14), (Rank.sergeant, 22), (Rank.inspector, 38), (Rank.superintendent, 44))
  for _ in 0..3 { player.tab.press("h") }
  player.tab.click(blank("In from Dunleigh"))

  player.tab.click("New case")
  player.tab.click(rank.title)
  expect player.tab.has_text(css(".rank", showing: rank.title), "{scraps} scraps.")
  player.tab.type("Case number", "1")
  player.tab.click("Tip it out")
  expect player.tab.texts(css("hgroup p")) == ["Case 1 · {rank.title}"]
  expect player.piece_count() == scraps and player.advice().starts_with("Drag scraps together")

  player.mystery = Mystery(1, rank)
  player.desk = layout.tip_out(player.mystery, 1.3)
  player.take_in_whole_desk()
  expect player.sees_scrap(0) and player.sees_scrap(scraps - 1)
}

test "a bad number is refused, and cancelling keeps the work so far" {
  player = Player()
  for _ in 0..2 { player.tab.press("h") }
  player.tab.click("New case")
  for number in ["", "0", "100000", "hh"] {
    player.tab.type("Case number", number)
    expect player.tab.is_disabled("Tip it out")
  }

  player.tab.click("Cancel")
  expect player.piece_count() == 13 and player.tab.is_visible("The Dunleigh Letters")
}

test "a bad number is explained beside its field, until it's put right" {
  tab = Player().tab
  tab.click("New case")
  for (bad, good) in [("100000", "1"), ("0", "99999"), ("abc", "1"), ("1.5", "1"), ("", "042")] {
    tab.type("Case number", bad)
    expect tab.texts(css("label:has(input) [role=alert]")) == [range_notice]
    expect tab.is_disabled("Tip it out")
    tab.type("Case number", good)
    expect not tab.is_visible(range_notice) and tab.is_enabled("Tip it out")
  }

  tab.click("Tip it out")
  expect tab.texts(css("hgroup p")) == ["Case 42 · Constable"]
}

test "whatever is typed, a screen reader is told the range just when the button is dead" {
  set_time_limit(120s)
  var rng = random.new(1)
  tab = Player().tab
  tab.click("New case")
  pieces: List<Text> = ["0", "1", "42", "999", " ", "+", "-", ".", ",", "e", "٤"]
  for _ in 0..40 {
    tab.type("Case number", rng.sample(pieces, rng.below(4)).join(""))
    if rng.chance(0.3) { tab.click(Rank.all[rng.below(Rank.all.size)].title) }
    is_dead = tab.is_disabled("Tip it out")
    told = if is_dead { range_notice } else { "" }
    expect tab.texts(role(:alert)).join("") == told
    expect tab.attribute("Case number", "aria-invalid") == "{is_dead}"
    description = tab.attribute("Case number", "aria-describedby") else panic("it has none")
    expect tab.texts(css("#{description}")).join("") == told
  }
}

test "a number may have spaces, a sign, a comma or another script's digits" {
  tab = Player().tab
  tab.click("New case")
  for number in [" 42 ", "+5", "1,000", "٤٢"] {
    tab.type("Case number", number)
    expect tab.is_enabled("Tip it out")
  }
}

test "a finger that rested on the last case's desk doesn't jam the new one" {
  player = Player()
  start = player.middle_of(6)
  player.tab.finger_down(canvas, start.x, start.y)
  player.tab.click("New case")
  player.tab.type("Case number", "1")
  player.tab.click("Tip it out")
  player.tab.finger_up()

  player.point_at(start)
  player.tab.pointer_down()
  player.point_at(Point(8.0, 8.0))
  wait(1.5s)
  expect player.sees_paper_at(Point(8.0, 8.0)) and player.sees_scrap(0)
}

test "the dialog explains the Superintendent's handbill" {
  tab = Player().tab
  tab.click("New case")
  expect tab.texts(css(".rank small"))[3]
    == "44 scraps. A handbill alters some trains’ times, on some nights."
}

test "the dialog warns that the work will be swept away, unless the case is solved" {
  is_solved = each(false, true)
  tab = if is_solved { just_solved() } else { Player().tab }
  tab.click("New case")
  expect tab.texts(css("dialog h2")) == ["Another wastebasket"]
  expect tab.texts(css("dialog p"))
    == if is_solved { [] } else { ["Your work on The Dunleigh Letters will be swept away."] }
}

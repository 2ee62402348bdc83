import test_tabs { css, wait }
import ./player { Player, joins }
import ./rules/layout
import ./rules/mystery { Mystery, Rank }

with test_tabs

test "a hint lights up both edges, and follows what the player does about it" {
  player = Player()
  player.click(player.middle_of(12))
  player.tab.click("Hint")
  wait(1s)
  expect player.sees_glow_on(12, 12) and player.sees_glow_on(13, 12)
  expect player.advice().ends_with("Flip one of those pieces first.")
  player.tab.press("f")
  expect player.advice().ends_with("Turn one piece to match the other.")
  for _ in 0..8 { player.tab.press("e") }
  expect player.advice().ends_with("Slide them together.")

  expect joins(player.tab) == "0 of 9 joins"
  player.tab.click("Tape it")
  expect joins(player.tab) == "1 of 9 joins"
  expect player.tab.is_enabled("Hint")
}

test "hints run out when everything is mended" {
  player = Player()
  for _ in 0..20 { player.tab.press("h") }
  expect player.tab.is_disabled("Hint") and player.piece_count() == 5
  expect player.advice().starts_with("The back of each ticket names a train.")
}

test "with the pencil in hand and no time to be read, the advice says what to tape" {
  set_time_limit(120s)
  (rank, sheets) =
    each((Rank.inspector, "the timetable"), (Rank.superintendent, "the timetable or the handbill"))
  mystery = Mystery(1, rank)
  player = Player.at(mystery, layout.tip_out(mystery, 1.3))
  player.tab.click(css(".connection:nth-child(2) .blank:first-of-type"))
  expect player.advice() == "No time can be read yet. Tape more of {sheets}, or flip it."
}

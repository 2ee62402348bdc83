import test_tabs { css, open_blank_tab }
import ./player { Player, first_case, opened_with }
import ./rules/layout
import ./rules/notebook { Note, Verdict }
import ./rules/paper { Cell }

with test_tabs

test "the desk is as it was left after a reload" {
  var player = Player()
  player.offer(1, 0)
  player.let_go(1)
  player.flip(1)
  player.tab.reload()
  player.take_in_whole_desk()
  expect player.piece_count() == 13
  expect player.sees_scrap(0) and player.sees_scrap(1)
}

test "a case's rank and number come back after a reload, with its tape" {
  player = Player()
  player.tab.click("New case")
  player.tab.click("Sergeant")
  player.tab.type("Case number", "7")
  player.tab.click("Tip it out")
  player.tab.click("Hint")
  player.tab.click("Tape it")
  player.tab.reload()
  expect player.tab.texts(css("hgroup p")) == ["Case 7 · Sergeant"]
  expect player.piece_count() == 21
}

test "two tabs don't disturb each other, and the last one played is kept" {
  (first, second) = (Player(), Player())
  for _ in 0..4 { first.tab.press("h") }
  for _ in 0..2 { second.tab.press("h") }
  expect (first.piece_count(), second.piece_count()) == (12, 13)
  first.tab.reload()
  expect first.piece_count() == 13
}

test "a touch in a tab that was left open doesn't undo the taping done in another" {
  (left_open, played) = (Player(), Player())
  for _ in 0..6 { played.tab.press("h") }
  left_open.tab.press("n")
  played.tab.reload()
  expect played.piece_count() == 11
}

test "a damaged save gives the first case" {
  tab = open_blank_tab()
  tab.store(:local, "case", `{"number": 0, "scraps": 7`)
  tab.visit("/")
  expect tab.is_visible("The Dunleigh Letters")
}

test "a save with the right two times is solved only if it has the tape to read them" {
  proof_of_lie = Note {
    arrival: Cell { table: 1, row: 4, column: 4 },
    departure: Cell { table: 2, row: 0, column: 0 },
    verdict: Verdict.broken(6),
  }

  var save = Saved { notes: [Note {}, proof_of_lie] }, desk = layout.tip_out(first_case(), 1.3)
  scraps = each("missing", "loose", "taped")
  if scraps == "taped" {
    for seam in 0..desk.basket.seams.size { desk.tape(seam, 0) }
  }

  if scraps != "missing" { save.scraps = placings(desk) }
  shown = opened_with(save).texts(css(".stamp, .blank b, .newspaper h2")).join(", ")
  expect shown == if scraps == "taped" { "Impossible, 7.02, 6.56, Alibi in Shreds" } else { "" }
}

test "a hint is still given when a save has counted all the hints that it can" {
  tab = opened_with(Saved { hints_taken: u32.max_value() })
  tab.click("Hint")
  expect tab.is_visible("Tape it")
}

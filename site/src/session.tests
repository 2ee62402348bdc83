import test_tabs { open_blank_tab }
import ./player { Player }

with test_tabs

test "the desk is as it was left after a reload" {
  var player = Player()
  player.offer(1, 0)
  player.let_go(1)
  player.flip(1)
  player.tab.reload()
  player.take_in_whole_desk()
  expect player.piece_count() == 13
  expect player.sees_scrap(0) and player.sees_scrap(1)
}

test "two tabs don't disturb each other, and the last one played is kept" {
  (first, second) = (Player(), Player())
  for _ in 0..4 { first.tab.press("h") }
  for _ in 0..2 { second.tab.press("h") }
  expect (first.piece_count(), second.piece_count()) == (12, 13)
  first.tab.reload()
  expect first.piece_count() == 13
}

test "a damaged save gives the first case" {
  tab = open_blank_tab()
  tab.store(:local, "case", `{"number": 0, "scraps": 7`)
  tab.visit("/")
  expect tab.is_visible("The Dunleigh Letters")
}

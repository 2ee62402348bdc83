import json
import random
import test_tabs { BrowserTab, css, open_blank_tab, wait }
import ./player { Player, first_case, opened_with, save_in }
import ./rules/desk { Desk }
import ./rules/geometry { Point }
import ./rules/layout
import ./rules/notebook { Note, Verdict }
import ./rules/paper { Cell }

with test_tabs

test "the desk is as it was left after a reload" {
  var player = Player()
  player.offer(1, 0)
  player.let_go(1)
  player.flip(1)
  player.tab.reload()
  player.take_in_whole_desk()
  expect player.piece_count() == 13
  expect player.sees_scrap(0) and player.sees_scrap(1)
}

test "the scrap that was on top is still on top after a reload" {
  var player = Player.at(first_case(), Desk(first_case().basket))
  spot = player.middle_of(13)
  ticket = player.color_at(spot)
  player.tab.press("n")
  wait(1s)
  timetable = player.color_at(spot)
  player.tab.reload()
  player.take_in_whole_desk()
  expect timetable != ticket and player.color_at(spot) == timetable
}

test "a case's rank and number come back after a reload, with its tape" {
  player = Player()
  player.tab.click("New case")
  player.tab.click("Sergeant")
  player.tab.type("Case number", "7")
  player.tab.click("Tip it out")
  player.tab.click("Hint")
  player.tab.click("Tape it")
  player.tab.reload()
  expect player.tab.texts(css("hgroup p")) == ["Case 7 · Sergeant"]
  expect player.piece_count() == 21
}

test "a hint that was asked for is still lit after a reload, and isn't counted again" {
  player = Player()
  player.tab.click("Hint")
  player.tab.reload()
  player.tab.click("Tape it")
  expect player.piece_count() == 13
  expect player.last_save().hints_taken == 1
}

test "the tape from two tabs adds up" {
  (first, second) = (Player(), Player())
  for _ in 0..4 { first.tab.press("h") }
  for _ in 0..2 { second.tab.press("h") }
  expect (first.piece_count(), second.piece_count()) == (11, 11)
  first.tab.reload()
  expect first.piece_count() == 11
}

test "a touch in a tab that was left open doesn't undo the taping done in another" {
  (left_open, played) = (Player(), Player())
  for _ in 0..6 { played.tab.press("h") }
  left_open.tab.press("n")
  played.tab.reload()
  expect played.piece_count() == 11
}

// A frozen tab isn't told what the others save.
test "nor does a touch in a tab that never heard of that taping" {
  player = Player()
  var desk = copy player.desk
  for seam in 0..3 { desk.tape(seam, 0) }
  player.tab.store(:local, "case", json.encode(Saved { scraps: placings(desk) }), is_heard: false)
  player.tab.press("n")
  player.tab.reload()
  expect player.piece_count() == desk.groups().size
}

test "opening another tab doesn't take the scrap out of the player's hand" {
  var player = Player()
  player.offer(1, 0)
  player.let_go(1)
  _ = Player()
  expect player.tab.is_enabled("Flip")
}

test "the work stays on the desk when it can't be saved, and is saved by the next move" {
  player = Player()
  for _ in 0..2 { player.tab.press("h") }
  match each("full", "erased", "unreadable") {
    "full" => player.tab.set_storage_full(true)
    "erased" => player.tab.store(:local, "case", none)
    else => player.tab.store(:local, "case", "?")
  }

  for _ in 0..4 { player.tab.press("h") }
  expect player.piece_count() == 11
  player.tab.set_storage_full(false)
  player.tab.press("f")
  player.tab.reload()
  expect player.piece_count() == 11
}

test "an undone move is undone in both tabs, and a move in one leaves the other none to undo" {
  set_time_limit(120s)
  var first = Player(), second = Player()
  for key in ["n", "right", "right", "u"] { first.tab.press(key) }
  nudged = first.desk.pose_of(0).moved(Point(25.0, 0.0))
  first.desk.lay(0, nudged)
  second.desk.lay(0, nudged)
  second.take_in_whole_desk()
  expect first.sees_scrap(0) and second.sees_scrap(0) and first.last_save().scraps[0].pose == nudged
  expect first.tab.is_enabled("Undo") and second.tab.is_disabled("Undo")

  // The second tab saves the desk that it holds, which shows where it had the first scrap.
  for key in ["n", "right"] { second.tab.press(key) }
  expect second.last_save().scraps[0].pose == nudged
  expect first.tab.is_disabled("Undo") and second.tab.is_enabled("Undo")
}

test "raising a piece in one tab leaves the other nothing to undo" {
  (first, second) = (Player().tab, Player().tab)
  for key in ["n", "f"] { first.press(key) }
  expect first.is_enabled("Undo")
  second.press("n")
  expect first.is_disabled("Undo")
}

test "undoing back to the desk that a tab opened with is saved too" {
  player = Player.at(first_case(), layout.tip_out(first_case(), 1.3))
  opened = player.last_save().scraps
  for key in ["n", "f"] { player.tab.press(key) }
  expect player.last_save().scraps != opened
  player.tab.press("u")
  expect player.last_save().scraps == opened
}

test "Undo in a tab that never heard of another's taping gives way to it" {
  player = Player()
  for key in ["n", "f", "f"] { player.tab.press(key) }
  var desk = copy player.desk
  desk.tape(0, 0)
  newer = Saved { scraps: placings(desk) }
  player.tab.store(:local, "case", json.encode(newer), is_heard: false)
  player.tab.press("u")
  expect player.piece_count() == 13 and player.last_save() == newer
  expect player.tab.is_disabled("Undo")
}

test "a new case has nothing to undo, even if it's the same one again" {
  tab = Player().tab
  for key in ["n", "f"] { tab.press(key) }
  expect tab.is_enabled("Undo")
  tab.click("New case")
  tab.click(each("Constable", "Sergeant"))
  tab.type("Case number", "1")
  tab.click("Tip it out")
  expect tab.is_disabled("Undo")
}

type Move = pick | flip | hint | note_time | challenge | reload | new_case

fn play(tab: BrowserTab, move: Move, blank: Int) {
  connection = ".connection:nth-child({2 + blank / 2})"
  match move {
    :pick => tab.press("n")
    :flip => for key in ["n", "f"] { tab.press(key) }
    :hint => tab.press("h")
    :note_time => {
      tab.click(css("{connection} .blank:nth-of-type({1 + blank % 2})"))
      tab.press("right")
      if tab.has_text(css(".coach"), "Press Enter") { tab.press("enter") }
    }
    :challenge => {
      button = css("{connection} header button:enabled")
      if tab.count(button) > 0 { tab.click(button) }
    }
    :reload => tab.reload()
    :new_case => for button in ["New case", "Tip it out"] { tab.click(button) }
  }

  // The pencil and the selected scrap are the tab's own.
  for _ in 0..2 { tab.press("escape") }
}

fn work_shown(tab: BrowserTab) -> List<Text> { tab.texts(css(".coach, .toolbar, .sheet")) }

test "whichever tab a move is made in, the other shows it, and a reload loses nothing" {
  set_time_limit(4m)
  var rng = random.new(each(1, 2))
  tabs = [Player().tab, Player().tab]
  others: List<Move> = [:pick, :flip, :challenge, :reload]
  var moves = List.filled(11, Move.hint) + List.filled(8, Move.note_time) + others + others
  rng.shuffle(edit moves)
  for step, move in moves + [:challenge, :new_case, :hint, :hint, :reload] {
    at = rng.below(2)
    before = work_shown(tabs[at])
    play(tabs[at], move, step % 2)
    if move is :pick | :reload { expect work_shown(tabs[at]) == before }
    expect work_shown(tabs[1 - at]) == work_shown(tabs[at])
  }
}

test "a damaged save gives the first case" {
  tab = open_blank_tab()
  tab.store(:local, "case", `{"number": 0, "scraps": 7`)
  tab.visit("/")
  expect tab.is_visible("The Dunleigh Letters")
}

test "a save with the right two times is solved only if it has the tape to read them" {
  proof_of_lie = Note {
    arrival: Cell { table: 1, row: 4, column: 4 },
    departure: Cell { table: 2, row: 0, column: 0 },
    verdict: Verdict.broken(6),
  }

  var save = Saved { notes: [Note {}, proof_of_lie] }, desk = layout.tip_out(first_case(), 1.3)
  scraps = each("missing", "loose", "taped")
  if scraps == "taped" {
    for seam in 0..desk.basket.seams.size { desk.tape(seam, 0) }
  }

  if scraps != "missing" { save.scraps = placings(desk) }
  shown = opened_with(save).texts(css(".stamp, .blank b, .newspaper h2")).join(", ")
  expect shown == if scraps == "taped" { "Impossible, 7.02, 6.56, Alibi in Shreds" } else { "" }
}

test "a hint is still given when a save has counted all the hints that it can" {
  tab = opened_with(Saved { hints_taken: u32.max_value() })
  tab.click("Hint")
  expect tab.is_visible("Tape it")
}

// The page wrote this before it had a Superintendent.
const old_inspector_save: [u8] = embed "old_inspector_save.json"

test "a half-mended Inspector's case from before the handbill opens as it was left" {
  text = old_inspector_save.utf8() else panic("it's JSON")
  tab = open_blank_tab()
  tab.store(:local, "case", text)
  tab.visit("/")
  expect tab.texts(css(".coach label, .hint, hgroup p, .blank span:has(b), .reply")) == [
    "17 of 31 joins",
    "Tape it",
    "Case 99999 · Inspector",
    "6.23 train 215",
    "6.23 train 215",
    "“That’s not the train I came in on. Look at that night’s ticket.”",
  ]

  // Picking the lowest piece has the page save all that it holds, and changes only the pile.
  tab.press("n")
  before = json.decode<Saved>(text)
  after = save_in(tab)
  expect pieces_in(after) == pieces_in(before)[1..].list() + [pieces_in(before)[0]]
  expect after.scraps.map(placed => placed.pose) == before.scraps.map(placed => placed.pose)
  expect Saved { ..after, scraps: before.scraps, pile: before.pile } == before
}

// The scraps of each group from the bottom up, since opening a save may give a group another name.
fn pieces_in(save: Saved) -> List<List<Int>> {
  all = List.filled_by(save.scraps.size, scrap => scrap)
  save.pile.map(group => all.filter(scrap => save.scraps[scrap].group == group))
}

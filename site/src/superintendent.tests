// Superintendent 743 is on 10 January. By the timetable, trains 138, 209, 311 and 410 meet at
// Ulverworth (6.43 and 6.48), Rookmere (7.03 and 7.09) and Coldbury (7.37 and 7.33). The handbill's
// front has 311 (9 to 10 January) and 213 (10 to 13), and its back has 209 (13 to 17) and 343.
import test_tabs { css, open_tab, wait }
import ./player {
  Player, blank, canvas, challenge, chosen_blank, filled_blanks, joins, opened_with,
}
import ./rules/desk { Desk }
import ./rules/detective { Detective, cell_of, mended }
import ./rules/entries
import ./rules/layout
import ./rules/mystery { Mystery, Rank }
import ./rules/saved { Saved, placings }

with test_tabs

fn example() -> Mystery { Mystery(743, :superintendent) }

fn at_desk(take desk: Desk) -> Player {
  layout.tidy(edit desk, 1.3)
  Player.at(example(), desk)
}

test "the timetable's seeming lie is refused, and holds by the handbill's time" {
  set_time_limit(120s)
  var player = at_desk(mended(example()))
  player.note("In from Rookmere", "311 Coldbury 7.37")
  player.note("Out to Quenworth", "410 Coldbury 7.33")
  expect challenge(player.tab, "Coldbury")
    == ["“That night we didn’t reach Coldbury at that time. Look at the handbill.”"]

  player.note("In from Rookmere", "311 Coldbury 7.22")
  expect filled_blanks(player.tab)
    == ["In from Rookmere 7.22 train 311 altered", "Out to Quenworth 7.33 train 410"]
  expect challenge(player.tab, "Coldbury")
    == ["“I had 11 minutes to spare. I believe I bought a bun.”", "Holds"]
}

test "a handbill time for other nights can be noted, and is refused" {
  set_time_limit(120s)
  var player = at_desk(mended(example()))
  player.note("In from Wickhaven", "138 Ulverworth 6.43")
  player.note("Out to Rookmere", "209 Ulverworth 7.02")
  expect filled_blanks(player.tab)
    == ["In from Wickhaven 6.43 train 138", "Out to Rookmere 7.02 train 209 altered"]
  expect challenge(player.tab, "Ulverworth")
    == ["“That night we didn’t leave Ulverworth at that time. Look at the handbill.”"]

  player.note("Out to Rookmere", "209 Ulverworth 6.48")
  expect challenge(player.tab, "Ulverworth")
    == ["“I had 5 minutes to spare. I believe I bought a bun.”", "Holds"]
}

test "the fourth challenge breaks the alibi, and the newspaper gives the times in force" {
  set_time_limit(3m)
  var player = at_desk(mended(example()))
  player.note("Out to Coldbury", "311 Rookmere 7.09")
  for (arrival, reply) in [
    ("213 Rookmere 7.15", "That’s not the train I came in on. Look at that night’s ticket."),
    (
      "209 Rookmere 7.17",
      "That night we didn’t reach Rookmere at that time. Look at the handbill.",
    ),
    (
      "209 Rookmere 7.03",
      "That night we didn’t leave Rookmere at that time. Look at the handbill.",
    ),
  ] {
    player.note("In from Ulverworth", arrival)
    expect challenge(player.tab, "Rookmere") == ["“{reply}”"]
  }

  player.note("Out to Coldbury", "311 Rookmere 6.54")
  expect challenge(player.tab, "Rookmere")
    == ["“It left 9 minutes before I got in? I… should like my solicitor.”", "Impossible"]

  report: List<Text> = [
    "The prisoner claimed to have changed trains at Rookmere. But a timetable and a handbill, "
      + "pieced together with tape, showed that train 209 did not arrive until 7.03. Train 311 had "
      + "left at 6.54, a full 9 minutes before.",
    "The superintendent sifted 44 scraps, with no hints and 3 failed challenges. "
      + "The Yard is satisfied.",
  ]

  wait(3s)
  expect player.tab.texts(css(".report p")) == report
  player.tab.reload()
  second = Player().tab
  wait(3s)
  for tab in [player.tab, second] { expect tab.texts(css(".report p")) == report }
}

// In Superintendent 1, train 336 is 7 minutes late, and train 441 is 3 minutes early.
test "the newspaper takes both times from the handbill, if both trains were altered" {
  var detective = Detective(Mystery(1, :superintendent))
  detective.put_to_suspect(2)
  scraps = placings(detective.desk)
  tab = opened_with(Saved { rank: :superintendent, scraps, notes: detective.notebook.notes })
  expect tab.texts(css(".report p"))[0].ends_with(
    "train 336 did not arrive until 7.59. Train 441 had left at 7.43, a full 16 minutes before."
  )
}

// This scrap has part of train 311's dates, and none of its number, of Rookmere or of 6.54.
const dates_scrap = 25

fn short_of_dates() -> Desk {
  var desk = Desk(example().basket)
  for index, seam in example().basket.seams {
    if seam.first != dates_scrap and seam.second != dates_scrap { desk.tape(index, 0) }
  }

  desk
}

test "a handbill time that's torn from its dates isn't noted, and a tap says what it needs" {
  set_time_limit(120s)
  var player = at_desk(short_of_dates())
  player.note("Out to Coldbury", "311 Rookmere 6.54")
  expect player.tab.has_text(
    css(".toast"),
    "That time proves nothing until it’s taped to its station, its train’s number and its dates.",
  )
  expect filled_blanks(player.tab) == []
}

test "a save that has it noted, and the case solved, opens unsolved with that blank empty" {
  var detective = Detective(example())
  detective.put_to_suspect(1)
  expect detective.notebook.is_solved()
  (scraps, notes) = (placings(short_of_dates()), detective.notebook.notes)
  tab = opened_with(Saved { number: 743, rank: :superintendent, scraps, notes })
  expect filled_blanks(tab) == ["In from Ulverworth 7.03 train 209"]
    and tab.count(css(".stamp, dialog")) == 0
}

test "a tap on a handbill time that a lost edge has spoiled says so" {
  mystery = example()
  (bill, times) = (mystery.torn(:handbill).paper, entries.find_all(mystery))
  spoiled = bill.marks.first_where(mark => {
    mark.meaning is :time(cell) and not times.any(entry => entry.cell == cell)
  }) else panic("two of its times are spoiled")

  var desk = mended(mystery)
  if spoiled.side == :back { desk.flip(20) }
  player = at_desk(desk)
  player.tab.click(blank("Out to Coldbury"))
  player.click(player.pixel(20, bill.footprint(spoiled).middle()))
  expect player.tab.has_text(css(".toast"), "a lost edge took part of it or of its station.")
  expect filled_blanks(player.tab) == []
}

// In Superintendent 99999, a lost edge nicked the box of train 361's 7.48.
test "a tap on a timetable time that a lost edge has spoiled says nothing" {
  set_time_limit(120s)
  mystery = Mystery(99_999, :superintendent)
  var desk = mended(mystery)
  layout.tidy(edit desk, 1.3)
  player = Player.at(mystery, desk)
  spoiled = player.middle_of_cell(cell_of("361 Penworth 7.48", mystery.alibi))
  player.tab.click(blank("Out to Penworth"))
  expect player.sees_paper_at(spoiled)
  player.click(spoiled)
  expect player.tab.count(css(".toast")) == 0 and filled_blanks(player.tab) == []
  expect chosen_blank(player.tab) == ["Out to Penworth"]
}

const on_the_time =
  "Train 311 at Rookmere, 6.54, altered for 9 to 10 January. Press Enter to note it."

test "the arrows pass a time that's torn from its dates, and reach it once they're taped on" {
  set_time_limit(120s)
  player = at_desk(short_of_dates())
  player.tab.press_in(blank("Out to Coldbury"), "enter")

  // The loose scrap has some of both the front's dates, so the timetable's last time is the end.
  for key in ["b", "right"] { player.tab.press(key) }
  expect player.advice() == "Train 118 at Fernminster, 5.06. Press Enter to note it."
  for key in List.filled(9, "down") + List.filled(6, "right") { player.tab.press(key) }
  expect player.advice() == "Train 351 at Stanleigh, 9.26. Press Enter to note it."

  for key in ["b", "h", "h"] { player.tab.press(key) }
  player.tab.press_in(blank("Out to Coldbury"), "enter")
  player.tab.press("right")
  expect player.advice() == on_the_time
}

test "the keys alone note a time on the side of the handbill that lies down" {
  set_time_limit(120s)
  var desk = mended(example())
  desk.flip(20)
  player = at_desk(desk)
  player.tab.press_in(blank("Out to Coldbury"), "enter")
  player.tab.press("right")
  match each("its key", "next piece", "arrows") {
    "its key" => player.tab.press("b")
    "next piece" => player.tab.press("n")
    else => for key in List.filled(9, "down") + List.filled(5, "right") { player.tab.press(key) }
  }

  for key in ["f", "right"] { player.tab.press(key) }
  expect player.advice() == on_the_time
  player.tab.press("enter")
  expect filled_blanks(player.tab) == ["Out to Coldbury 6.54 train 311 altered"]

  // The arrival is on the back of the timetable.
  player.tab.press_in(blank("In from Ulverworth"), "enter")
  for key in ["b", "f", "right", "down", "down", "down", "enter"] { player.tab.press(key) }
  expect filled_blanks(player.tab)
    == ["In from Ulverworth 7.03 train 209", "Out to Coldbury 6.54 train 311 altered"]
}

test "the handbill's key does nothing in a case that has none" {
  player = Player()
  player.tab.press("b")
  expect player.tab.is_disabled("Flip")
}

test "the advice mentions the handbill when it's what is left to mend" {
  (torn, advice) = each(
    ([1].list(), "Only the handbill is left to mend."),
    ([1, 7].list(), "The timetable is whole. Mend the tickets"),
    ([7].list(), "The timetable is whole. Mend the tickets"),
    ([0, 1].list(), "Drag scraps together"),
  )
  var desk = Desk(example().basket)
  for index, seam in example().basket.seams {
    if not torn.has(desk.basket.scraps[seam.first].paper) { desk.tape(index, 0) }
  }

  expect at_desk(desk).advice().starts_with(advice)
}

test "the case file and the help explain the handbill, and the pencil's advice points to it" {
  player = at_desk(mended(example()))
  expect player.tab.texts(css(".sheet > p"))[1]
    == "A handbill alters four trains. "
      + "Its times replace the timetable’s only if their dates include that night."
  player.tab.click(blank("Out to Coldbury"))
  expect player.advice().ends_with("It may be overleaf, or on the handbill (key B).")
  player.tab.press("b")
  expect player.advice().ends_with("It may be overleaf, or on the timetable (key B).")
  player.tab.click("How to play")
  expect player.tab.has_text(css(".help > p"), "A Superintendent also has a handbill of altered")
}

test "the other ranks' lies are where they were, and no handbill is mentioned" {
  (rank, number, lie, junction, times) = each(
    (Rank.constable, 1, 1, "Thornbury", "7.02 6.56"),
    (Rank.inspector, 99_999, 2, "Crowton", "7.43 7.36"),
  )
  var detective = Detective(Mystery(number, rank))
  detective.put_to_suspect(lie)
  scraps = placings(detective.desk)
  tab = opened_with(Saved { number, rank, scraps, notes: detective.notebook.notes })
  expect tab.texts(css(".blank b")).join(" ") == times
  expect tab.has_text(css(".report"), "changed trains at {junction}. But a timetable, pieced")
  expect tab.texts(css(".sheet, .newspaper, .coach")).all(text => not text.contains("handbill"))
}

test "Superintendent 1 is the same in another browser, and 72 hints mend its eight papers" {
  set_time_limit(4m)
  tabs = [open_tab("/"), open_tab("/", browser: "another")]
  for tab in tabs {
    tab.set_frame_rate(2)
    for button in ["New case", "Superintendent"] { tab.click(button) }
    tab.type("Case number", "1")
    tab.click("Tip it out")
    expect tab.texts(css(".coach label, .sheet h2")) == ["0 of 36 joins", "The Bramminster Orchid"]
    expect tab.name_of(canvas) == "A desk with 44 pieces of paper on it"
  }

  expect tabs[0].stored(:local, "case") == tabs[1].stored(:local, "case")
  tabs[1].close()
  for _ in 0..72 { tabs[0].press("h") }
  expect joins(tabs[0]) == "36 of 36 joins"
  expect tabs[0].name_of(canvas) == "A desk with 8 pieces of paper on it"
}

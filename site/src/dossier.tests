import test_tabs { BrowserTab, css, wait }
import ./player { Player, challenge, first_case }
import ./rules/reader

with test_tabs

// The date is all that tells that night's tickets from the stale ones.
test "the case file gives the date that's stamped on the tickets" {
  expect Player().tab.texts(css(".sheet > p")) == [
    "At ten on the night of 14 November, the ambassador’s letters vanished from Dunleigh. "
      + "You have the wastebasket of Canon Eustace Frayne, a collector of moths, who says:",
  ]

  for ticket in first_case().papers[first_case().rank.sheet_count()..] {
    expect ticket.paper.marks.any(mark => reader.text_of(mark) == "14 NOV 34")
  }
}

fn disabled_blanks(tab: BrowserTab) -> List<Text> {
  tab.texts(css(".blank:disabled > small:first-child"))
}

test "a reply stays until one of its times changes, and the confession closes every blank" {
  set_time_limit(3m)
  var player = Player.after_hints(first_case())
  tab = copy player.tab
  player.note("Out to Kingsholt", "319 Thornbury 6.56")
  player.note("In from Quenfield", "275 Fernhaven 6.54")
  expect player.advice()
    == "If a train left before the suspect’s came in, challenge that connection."
  expect challenge(tab, "Thornbury") == ["“That isn’t when we reached Thornbury. Try another row.”"]
  player.note("In from Quenfield", "275 Thornbury 7.02")
  expect tab.count(css(".reply")) == 0

  refusal = "“That isn’t when we left Thornbury. Try another row.”"
  player.note("Out to Kingsholt", "319 Stanmere 7.03")
  expect challenge(tab, "Thornbury") == [refusal]
  player.note("Out to Kingsholt", "319 Stanmere 7.03")
  expect tab.texts(css(".reply")) == [refusal]
  expect tab.is_disabled("Challenge the change at Thornbury")

  player.note("Out to Kingsholt", "319 Thornbury 6.56")
  tab.click("Challenge the change at Thornbury")
  wait(3s)
  expect tab.texts(css(".dateline, .newspaper h3")) == [
    "15 November 1934 · Late edition · One penny",
    "Canon Eustace Frayne arrested; letters found in a hatbox",
  ]
  expect tab.has_text(css(".report"), "with 9 hints and 2 failed challenges")
  tab.click("Back to the desk")
  expect player.advice() == "The alibi is broken, and the case is closed."
  expect disabled_blanks(tab).size == 6
}

test "a connection that holds has its two blanks disabled, and no others, even after a reload" {
  set_time_limit(120s)
  var player = Player.after_hints(first_case())
  player.note("In from Dunleigh", "153 Quenfield 6.14")
  player.note("Out to Thornbury", "275 Quenfield 6.25")
  player.tab.click("Challenge the change at Quenfield")
  for is_reloaded in [false, true] {
    if is_reloaded { player.tab.reload() }
    expect player.tab.texts(css(".stamp")) == ["Holds"]
    expect disabled_blanks(player.tab) == ["In from Dunleigh", "Out to Thornbury"]
    expect player.tab.count(css(".blank:enabled")) == 4
  }
}

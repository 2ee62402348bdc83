// In the first case, the suspect claims trains 153, 275, 319 and 404. They meet at Quenfield (6.14
// and 6.25), Thornbury (7.02 and 6.56) and Kingsholt (7.24 and 7.33).
import test_tabs { css }
import ./player { Player, blank }
import ./rules/geometry { encloses }
import ./rules/paper { Cell }

with test_tabs

const into_thornbury = Cell { table: 1, row: 4, column: 4 }
const out_of_thornbury = Cell { table: 2, row: 0, column: 0 }

test "a case is played from the wastebasket to the confession" {
  set_time_limit(120s)
  var player = Player()
  expect player.tab.texts(css(".terminus, h4")) == [
    "Dunleigh",
    "Change at Quenfield",
    "Change at Thornbury",
    "Change at Kingsholt",
    "Elmsfield",
  ]
  player.mend_timetable()
  expect player.tab.texts(css(".coach label")) == ["5 of 9 joins"]
  expect player.advice().starts_with("The timetable is whole.")

  player.tab.click(blank("Out to Kingsholt"))
  player.click(player.time_at(out_of_thornbury))
  expect player.tab.is_disabled("Challenge the change at Thornbury")
  player.flip(0)
  player.tab.click(blank("In from Quenfield"))
  player.click(player.time_at(into_thornbury))
  expect player.tab.texts(css(".blank span:has(b)")) == ["7.02 train 275", "6.56 train 319"]

  player.tab.click("Challenge the change at Thornbury")
  expect player.tab.texts(css(".reply"))
    == ["“It left 6 minutes before I got in? I… should like my solicitor.”"]
}

test "a time that's torn from its station can't be noted" {
  player = Player()
  printed_at = Point(526.0, 281.0)
  scrap = player.desk.basket.scraps.find_where(it => encloses(it.outline, printed_at))
    else panic("it's evidence")
  player.tab.click(blank("In from Dunleigh"))
  player.click(player.pixel(scrap, printed_at))
  expect player.tab.has_text(css(".toast"), "That time proves nothing")
  expect player.tab.count(css(".blank b")) == 0
}

import test_tabs { css }
import ./player { Player, first_case }
import ./rules/reader

// The date is all that tells that night's tickets from the stale ones.
test "the case file gives the date that's stamped on the tickets" with test_tabs {
  expect Player().tab.texts(css(".sheet > p")) == [
    "At ten on the night of 14 November, the ambassador’s letters vanished from Dunleigh. "
      + "You have the wastebasket of Canon Eustace Frayne, a collector of moths, who says:",
  ]

  for ticket in first_case().papers[1..] {
    expect ticket.paper.marks.any(mark => reader.text_of(mark) == "14 NOV 34")
  }
}

import test_tabs { BrowserTab, css, wait }
import ./player { first_case, opened_with }
import ./rules/detective { Detective }
import ./rules/notebook { Note }
import ./rules/saved { Saved, placings }

with test_tabs

// The right two times are noted, and have just been put to the suspect.
fn just_solved() -> BrowserTab {
  var detective = Detective(first_case())
  detective.put_to_suspect(1)
  notes = detective.notebook.notes.map(note => Note { ..note, verdict: none })
  tab = opened_with(Saved { scraps: placings(detective.desk), notes })
  tab.click("Challenge the change at Thornbury")
  tab
}

test "the newspaper still comes if the player looked at the help first" {
  tab = just_solved()
  tab.click("How to play")
  wait(3s)
  tab.click("To work")
  wait(3s)
  expect tab.texts(css("dialog h2")) == ["Alibi in Shreds"]
}

test "it comes exactly once, and never over another dialog, however long that stays open" {
  (opener, closer) = each(("How to play", "To work"), ("New case", "Cancel"))
  tab = just_solved()
  tab.click(opener)
  wait(each(1s, 5s))
  expect tab.count(css("dialog")) == 1 and not tab.is_visible("Alibi in Shreds")
  tab.click(closer)
  wait(3s)
  tab.click("Back to the desk")

  for button in [opener, closer] { tab.click(button) }
  wait(3s)
  expect tab.count(css("dialog")) == 0
}

test "it doesn't come for a case that has been swept away" {
  tab = just_solved()
  tab.click("New case")
  wait(each(1s, 5s))
  tab.click("Tip it out")
  wait(3s)
  expect tab.count(css("dialog")) == 0
}

import test_tabs { BrowserTab, css, wait }
import ./fixtures { just_solved }
import ./player { Player }

with test_tabs

// Whether all of the target is between the open dialog's top and bottom, which are in the window.
fn is_in_view(tab: BrowserTab, target: Str) -> Bool {
  (box, frame) = (tab.bounding_box(target), tab.bounding_box(css("dialog")))
  max(0.0, frame.y) <= box.y and box.y + box.height <= frame.y + frame.height
}

test "on a short screen the help opens at its title, each time, and scrolls to its button" {
  set_time_limit(120s)
  (width, height) = each((390, 664), (360, 640), (844, 390))
  tab = Player().tab
  tab.resize(width, height)
  for _ in 0..2 {
    tab.click("How to play")
    expect is_in_view(tab, css(".help h2")) and is_in_view(tab, css(".help li:first-child b"))
    expect not is_in_view(tab, "To work")
    tab.scroll_by(css(".help"), 0.0, 2000.0)
    expect is_in_view(tab, "To work")
    tab.click("To work")
    expect tab.count(css("dialog")) == 0
  }
}

test "on a short screen the newspaper opens at its name, and the keys reach both its buttons" {
  set_time_limit(120s)
  tab = just_solved()
  tab.resize(667, 375)
  wait(4s)
  expect is_in_view(tab, css(".nameplate", text: "The Dunleigh Gazette"))
  for (key, button) in [("shift+tab", "Back to the desk"), ("tab", "Take another case")] {
    tab.press(key)
    expect tab.is_focused(button) and is_in_view(tab, button)
  }

  tab.press("enter")
  expect tab.texts(css("dialog h2")) == ["Another wastebasket"]
}

// These are opened in turn, so each one also takes another's place. At 320 wide the headline only
// just fits on a line, and `bounding_box` measures it as two where the page has one.
test "every dialog opens at its top, and Tab brings each of its last buttons into view" {
  set_time_limit(120s)
  (width, height) = each((340, 540), (667, 375), (667, 240), (1280, 800))
  tab = just_solved()
  tab.resize(width, height)
  tab.click("How to play")
  for buttons in [
    ["To work"].list(),
    ["Back to the desk", "Take another case"],
    ["Tip it out", "Cancel"],
  ] {
    wait(4s)
    expect is_in_view(tab, css("dialog > :first-child:not(form), dialog form > :first-child"))
    for button in buttons {
      for _ in 0..8 {
        tab.press("tab")
        if tab.is_focused(button) { break }
      }

      expect tab.is_focused(button) and is_in_view(tab, button)
    }

    tab.press("enter")
  }

  expect tab.count(css("dialog")) == 0
}

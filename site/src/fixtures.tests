// Positions in the first case, from which the tests of several files start.
import random { Rng }
import test_tabs { BrowserTab }
import ./player { first_case, opened_with }
import ./rules/desk { Desk }
import ./rules/detective { Detective }
import ./rules/geometry { Point }
import ./rules/layout
import ./rules/notebook { Note }
import ./rules/paper { Sheet }
import ./rules/pose { Pose, notches }
import ./rules/saved { Saved, placings }

// The timetable is at any angle, with the tickets strewn over it. Its last scrap is in place but
// not yet taped, so letting go of it will also set it straight.
pub fn cluttered_desk(edit rng: Rng) -> Desk {
  var desk = Desk(first_case().basket)
  for index, seam in first_case().basket.seams {
    if seam.second != 5 { desk.tape(index, 0) }
  }

  for ticket in desk.groups() {
    at = Point(F64(rng.between(-200, 200)), F64(rng.between(-200, 200)))
    desk.lay(ticket, Pose { ..desk.pose_of(ticket), at })
  }

  desk.lay(0, desk.pose_of(0).turned(rng.below(notches)))
  if rng.chance(0.5) { desk.flip(0) }
  desk.lay(5, desk.pose_of(0))
  desk
}

// The timetable has been mended without help, the tickets haven't, and the right two times are
// noted.
pub fn nearly_solved() -> Saved {
  var detective = Detective(first_case())
  detective.put_to_suspect(1)
  var desk = layout.tip_out(first_case(), 1.3)
  for index, seam in first_case().basket.seams {
    if desk.basket.scraps[seam.first].paper == Sheet.timetable.paper { desk.tape(index, 0) }
  }

  notes = detective.notebook.notes.map(note => Note { ..note, verdict: none })
  Saved { scraps: placings(desk), notes }
}

pub fn just_solved() -> BrowserTab {
  tab = opened_with(nearly_solved())
  tab.click("Challenge the change at Thornbury")
  tab
}

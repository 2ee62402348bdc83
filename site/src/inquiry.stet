// The notebook, and the pencil that copies times into it from the timetable and any handbill.
import widgets/toasts
import ./camera
import ./game
import ./rules/aiming
import ./rules/alibi { Change }
import ./rules/entries { Entry }
import ./rules/geometry { Point }
import ./rules/notebook { Blank, Notebook }
import ./rules/saved { Saved }
import ./taps

pub var notebook = Notebook(game.mystery.alibi)

// While the pencil is in hand, this is the blank that it will fill.
pub var blank: Blank? = none

// The time that the arrow keys have brought the pencil to.
var last_aimed: Entry? = none

pub live times = entries.find_all(game.mystery)

// The rules are proved of whatever case and desk they're given, so check that it's the open ones.
tested claim @notebook.alibi == game.mystery.alibi

tested claim every entry in @times {
  if @notebook.has_noted(entry.cell) { entry.is_readable(game.desk) }
}

// The times that the pencil can note now.
pub live offered: List<Entry> = if @blank is none {
  []
} else {
  @times.filter(entry => entry.is_on_show(game.desk))
}

pub live aimed: Entry? = @offered.first_where(entry => @last_aimed == entry)

// The pencil starts on the handbill if a piece of that is selected, and otherwise on the timetable.
pub live sheet_in_hand = if game.mystery.rank.has_handbill()
    and game.selected is some(scrap)
    and game.desk.basket.scraps[scrap].paper == 1 {
  1
} else {
  0
}

pub fn open(from: Saved) {
  taps.forget()
  put_pencil_away()
  @notebook = from.notebook(game.mystery, game.desk)
}

pub fn toggle_pencil(chosen: Blank) {
  taps.finish()
  was_chosen = @blank == chosen
  put_pencil_away()
  if was_chosen { return }
  @blank = chosen
  game.examine(@sheet_in_hand)
}

pub fn change_sheet() {
  stop_aiming()
  game.examine(1 - @sheet_in_hand)
}

pub fn put_pencil_away() {
  @blank = none
  stop_aiming()
}

pub fn stop_aiming() { @last_aimed = none }

// The time that the pencil can note at this spot. If there's one that it can't, this says why.
pub fn point_at(spot: Point) -> Entry? {
  if @blank is none { return none }
  if entries.is_spoiled_at(@times, game.mystery, game.desk, spot) {
    toasts.show("That time proves nothing, since a lost edge took part of it or of its station.")
    return none
  }

  entry = try entries.at_spot(@times, game.desk, spot)
  if not entry.is_readable(game.desk) {
    needs = if entry.cell.is_altered {
      "its station, its train’s number and its dates"
    } else {
      "its station and its train’s number"
    }

    toasts.show("That time proves nothing until it’s taped to {needs}.")
    return none
  }

  entry
}

pub fn aim(arrow: Point) {
  in_hand = @offered.filter(entry => entry.cell.sheet() == @sheet_in_hand)
  nearest = if in_hand.is_empty() { @offered } else { in_hand }
  next: Entry? = if @aimed is some(current) and nearest.has(current) {
    aiming.neighbor(@offered, current, arrow, game.desk)
  } else {
    copy nearest.first()
  }

  entry = next else return
  @last_aimed = entry

  // The paper that the pencil crosses to comes to the top, and is the one that will be flipped.
  if entry.cell.sheet() != @sheet_in_hand { game.select(entry.carriers[0]) }
  camera.bring_into_view(entry.spot_on(game.desk))
}

pub fn note_aimed() { note(@aimed else return) }

pub fn note(entry: Entry) {
  @notebook.note(@blank else return, entry, game.desk)
  put_pencil_away()
}

// Goes back to just before a time was noted.
pub fn take_back(take earlier: Notebook, chosen: Blank) {
  @notebook = earlier
  @blank = chosen
}

pub fn take_hint() {
  put_pencil_away()
  if game.ask_for_hint() { @notebook.count_hint() }
}

pub fn challenge(change: Change) {
  taps.finish()
  put_pencil_away()
  @notebook.challenge(change)
}

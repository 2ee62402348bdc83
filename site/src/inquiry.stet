// The notebook, and the pencil that copies times into it from the timetable and any handbill.
import widgets/toasts
import ./camera
import ./game
import ./rules/aiming
import ./rules/alibi { Change }
import ./rules/entries { Entry }
import ./rules/geometry { Point }
import ./rules/notebook { Blank, Notebook }
import ./rules/paper { Sheet }
import ./rules/saved { Saved }
import ./taps { Tap, patience }

pub var notebook = Notebook(game.mystery.alibi)

// A double-tap must leave the notebook alone, so a tap on a time waits to see if a second comes.
type Pencil =
  | away
  | in_hand(Blank)
  // It's still in hand, and will note this time once the tap is known to be a single one.
  | waiting(Blank, Entry)
  // It's away, since the wait ran out and the time was noted. But a very busy browser can still
  // hand over a second tap that came in time, and then the notebook goes back to `earlier`.
  | just_noted(Blank, Entry, earlier: Notebook)

var pencil = Pencil.away

// While the pencil is in hand, this is the blank that it will fill.
pub live blank: Blank? = match @pencil {
  :in_hand(chosen) | :waiting(chosen, _) => chosen
  :away | :just_noted(_, _, _) => none
}

// The tap that the next one could make into a double-tap, whether or not it was on a time.
var last_tap: Tap? = none

// The time that the arrow keys have brought the pencil to.
var last_aimed: Entry? = none

pub live times = entries.find_all(game.mystery)

// The rules are proved of whatever case and desk they're given, so check that it's the open ones.
tested claim @notebook.alibi == game.mystery.alibi

tested claim every entry in @times {
  if @notebook.has_noted(entry.cell) { entry.is_readable(game.desk) }
}

// Going back to `earlier` would lose that one note, and nothing else. Code that changes the
// notebook keeps this true by putting the pencil away first.
tested claim if @pencil is :just_noted(chosen, time, earlier) {
  @notebook == with_note(earlier, chosen, time)
}

fn with_note(take before: Notebook, chosen: Blank, time: Entry) -> Notebook {
  before.note(chosen, time, game.desk)
  before
}

// The times that the pencil can note now.
pub live offered: List<Entry> = if @blank is none {
  []
} else {
  @times.filter(entry => entry.is_on_show(game.desk))
}

pub live aimed: Entry? = @offered.first_where(entry => @last_aimed == entry)

// The pencil starts on the handbill if a piece of that is selected, and otherwise on the timetable.
pub live sheet_in_hand: Sheet = if game.selected is some(scrap)
    and game.mystery.is_scrap_of(scrap, :handbill) {
  :handbill
} else {
  :timetable
}

pub fn open(from: Saved) {
  @pencil = :away
  @last_tap = none
  stop_aiming()
  @notebook = from.notebook(game.mystery, game.desk)
}

pub fn toggle_pencil(chosen: Blank) {
  was_chosen = @pencil == :in_hand(chosen)
  put_pencil_away()
  if was_chosen { return }
  @pencil = :in_hand(chosen)
  game.examine(@sheet_in_hand)
}

pub fn change_sheet() {
  stop_aiming()
  game.examine(@sheet_in_hand.other())
}

// A time that's waiting is noted first.
pub fn put_pencil_away() {
  finish_tap()
  @pencil = :away
  stop_aiming()
}

pub fn stop_aiming() { @last_aimed = none }

pub fn aim(arrow: Point) {
  in_hand = @offered.filter(entry => entry.cell.sheet() == @sheet_in_hand)
  nearest = if in_hand.is_empty() { @offered } else { in_hand }
  next: Entry? = if @aimed is some(current) and nearest.has(current) {
    aiming.neighbor(@offered, current, arrow, game.desk)
  } else {
    copy nearest.first()
  }

  entry = next else return
  @last_aimed = entry

  // The paper that the pencil crosses to comes to the top, and is the one that will be flipped.
  if entry.cell.sheet() != @sheet_in_hand { game.select(entry.carriers[0]) }
  camera.bring_into_view(entry.spot_on(game.desk))
}

pub fn note_aimed() { note(@blank else return, @aimed else return) }

fn note(chosen: Blank, time: Entry) {
  @notebook.note(chosen, time, game.desk)
  @pencil = :away
  stop_aiming()
}

pub fn take_hint() {
  put_pencil_away()
  if game.ask_for_hint() { @notebook.count_hint() }
}

pub fn challenge(change: Change) {
  put_pencil_away()
  @notebook.challenge(change)
}

// For the second of a double-tap, this returns the scrap to flip. A tap on the knob has no spot.
pub fn tap(event: PointerEvent, spot: Point?) -> Int? {
  if @last_tap is some(first) and first.is_doubled_by(event) {
    cancel_tap()
    return first.scrap
  }

  finish_tap()
  @last_tap = Tap { event, scrap: if spot is some(it) { game.desk.scrap_at(it) } else { none } }
  if @blank is some(chosen) and spot is some(it) and time_at(it) is some(time) {
    @pencil = :waiting(chosen, time)
  }

  none
}

// The player has gone on to something else, so the last tap was a single one.
pub fn finish_tap() {
  @last_tap = none
  match @pencil {
    :waiting(chosen, time) => note(chosen, time)
    :just_noted(_, _, _) => @pencil = :away
    :away | :in_hand(_) => {}
  }
}

// The last tap was half of a double-tap, so the pencil and the notebook are as they were before it.
fn cancel_tap() {
  @last_tap = none
  match @pencil {
    :waiting(chosen, _) => @pencil = :in_hand(chosen)
    :just_noted(chosen, _, earlier) => {
      @notebook = earlier
      @pencil = :in_hand(chosen)
    }
    :away | :in_hand(_) => {}
  }
}

task wait_for_second_tap {
  run while @pencil is :waiting(_, _)
  restart on @last_tap

  await sleep(patience)
  :waiting(chosen, time) = @pencil else return
  earlier = @notebook
  note(chosen, time)
  @pencil = :just_noted(chosen, time, earlier)
}

task finish_tap_before_leaving {
  loop {
    await Window.wait_for(["pagehide"])
    finish_tap()
  }
}

// The time that the pencil can note at this spot. If there's one that it can't, this says why.
fn time_at(spot: Point) -> Entry? {
  if entries.is_spoiled_at(@times, game.mystery, game.desk, spot) {
    toasts.show("That time proves nothing, since a lost edge took part of it or of its station.")
    return none
  }

  entry = try entries.at_spot(@times, game.desk, spot)
  if not entry.is_readable(game.desk) {
    needs = if entry.cell.is_altered {
      "its station, its train’s number and its dates"
    } else {
      "its station and its train’s number"
    }

    toasts.show("That time proves nothing until it’s taped to {needs}.")
    return none
  }

  entry
}

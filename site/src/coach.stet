// The line above the desk, which says what to do next and how the mending is going.
import ./game
import ./inquiry
import ./rules/hints { Step }
import ./rules/notebook { Blank }
import ./rules/paper { Cell, Sheet, alteration_in, station_in, time_in, train_in }
import ./rules/railway { clock }
import ./stage

live alibi = game.mystery.alibi
live joins_made = game.mystery.basket.scraps.size - game.desk.groups().size
live joins_in_all = game.mystery.basket.scraps.size - game.mystery.papers.size

live has_handbill = game.mystery.rank.has_handbill()

pub view Coach() {
  <div class="coach">
    <p role="status">{advice()}</p>
    <label>
      "{@joins_made} of {@joins_in_all} joins"
      <progress value={@joins_made} max={@joins_in_all}></progress>
    </label>
  </div>
}

fn advice() -> Text {
  if stage.is_lost {
    return "The browser can’t draw the desk. If it isn’t back soon, reload the page."
  }

  if inquiry.aimed is some(entry) { return reading_of(entry.cell) }
  if inquiry.blank is some(blank) { return pencil_advice(blank) }
  if game.hinted_seam is some(index) { return hint_advice(hints.next_step(game.desk, index)) }
  if inquiry.notebook.is_solved() { return "The alibi is broken, and the case is closed." }
  if inquiry.notebook.notes.any(note => note.can_challenge()) {
    "If a train left before the suspect’s came in, challenge that connection."
  } else if @joins_made == @joins_in_all {
    "The back of each ticket names a train. Note its times in the case file."
  } else if is_only_handbill_torn() {
    "Only the handbill is left to mend. It says which trains were altered, and when."
  } else if is_timetable_whole() {
    "The timetable is whole. Mend the tickets to learn which trains to look up."
  } else if game.selected is not none {
    "Drag the brass knob to turn it, and double-tap to flip it. Edges that fit light up."
  } else {
    "Drag scraps together by their tears and print. Some are lying face down."
  }
}

fn is_only_handbill_torn() -> Bool {
  @has_handbill and game.desk.basket.seams.all(seam => {
    game.desk.is_taped(seam) or game.mystery.is_scrap_of(seam.first, :handbill)
  })
}

fn is_timetable_whole() -> Bool {
  game.desk.is_whole(game.desk.basket.first_scrap_of(Sheet.timetable.paper))
}

table hint_advice(step: Step) -> Str {
  :flip  => "The two glowing edges were one tear. Flip one of those pieces first."
  :turn  => "The two glowing edges were one tear. Turn one piece to match the other."
  :slide => "The two glowing edges were one tear. Slide them together."
}

fn pencil_advice(blank: Blank) -> Text {
  if inquiry.offered.is_empty() {
    sheets = if @has_handbill { "the timetable or the handbill" } else { "the timetable" }
    return "No time can be read yet. Tape more of {sheets}, or flip it."
  }

  junction = @alibi.junction(blank.change)
  verb = if blank.half == :arrival { "reached" } else { "left" }
  other_sheet = inquiry.sheet_in_hand.other().name
  elsewhere = if @has_handbill { "overleaf, or on the {other_sheet} (key B)" } else { "overleaf" }
  "Tap the time when the suspect’s train {verb} {junction}. It may be {elsewhere}."
}

fn reading_of(cell: Cell) -> Text {
  time = clock(time_in(cell, @alibi))
  said = if cell.is_altered {
    "{time}, altered for {alteration_in(cell, @alibi).dates(game.mystery.story.month)}"
  } else {
    time
  }

  "Train {train_in(cell, @alibi)} at {station_in(cell, @alibi)}, {said}. Press Enter to note it."
}

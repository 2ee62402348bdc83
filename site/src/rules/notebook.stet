// The times that the detective has noted, what comes of putting them to the suspect, and what it
// took to solve the case.
import ./alibi { Alibi, Change, LegIndex, change_count }
import ./desk { Desk }
import ./entries { Entry }
import ./paper { Cell, is_cell_in_force, time_in }
import ./proofreading { cell_in_force, timetable_arrival_cell, timetable_departure_cell }

// A connection has two halves: one train's arrival, and the next one's departure.
pub type Half = arrival | departure

// A space in the notebook, for one time.
pub data Blank { change: Change, half: Half }

pub type Verdict =
  | wrong_station(Half)
  | wrong_train(Half)
  | holds(spare: Int)
  | broken(missed_by: Int)
  | not_in_force(Half)

pub data Note { arrival: Cell? = none, departure: Cell? = none, verdict: Verdict? = none }

pub type Notebook {
  pub readonly alibi: Alibi,
  pub readonly notes: List<Note>,
  pub readonly failed_challenges: u32,
  pub readonly hints_taken: u32,
} where notes.size == change_count
  // A verdict is always on the two times that are beside it now.
  claim every change: Change {
    note = @notes[change]
    if note.verdict is some(verdict) {
      note.arrival is some(arrival)
        and note.departure is some(departure)
        and verdict == judge(@alibi, change, arrival, departure)
    }
  }
  claim every method { @alibi == old @alibi }
  claim every method except [note] {
    every blank: Blank { @cell_in(blank) == (old self).cell_in(blank) }
  }
  // The newspaper is written from the notebook, so no play after the confession may change it.
  claim every method except [restore_counts] {
    if (old self).is_solved() { identical(self, old self) }
  }

pub fn Notebook.new(take alibi: Alibi) -> Notebook {
  Notebook {
    alibi,
    notes: List.filled(change_count, Note {}),
    failed_challenges: 0,
    hints_taken: 0,
  }
}

pub fn judge(alibi: Alibi, change: Change, arrival: Cell, departure: Cell) -> Verdict {
  // The alibi is broken by the right two times at the impossible connection, and by nothing else.
  claim (result is :broken(_))
    == (alibi.departure_in_force(change + 1) < alibi.arrival_in_force(change)
      and arrival == cell_in_force(timetable_arrival_cell(change, alibi), alibi)
      and departure == cell_in_force(timetable_departure_cell(change + 1, alibi), alibi))

  // A time that wasn't in force that night never breaks a connection, or clears one.
  claim if result is :broken(_) | :holds(_) {
    arrival == cell_in_force(arrival, alibi) and departure == cell_in_force(departure, alibi)
  }

  // Nobody is convicted on times that don't show it.
  claim if result is :broken(missed_by) {
    missed_by > 0 and missed_by == time_in(arrival, alibi) - time_in(departure, alibi)
  }

  // A connection that holds is closed to the player, so the impossible one must never hold.
  claim if result is :holds(spare) {
    spare > 0
      and spare == alibi.departure_in_force(change + 1) - alibi.arrival_in_force(change)
      and spare == time_in(departure, alibi) - time_in(arrival, alibi)
  }

  if not is_train_of(change, arrival, alibi) { return :wrong_train(:arrival) }
  if arrival.row != alibi.legs[change].alights { return :wrong_station(:arrival) }
  if not is_cell_in_force(arrival, alibi) { return :not_in_force(:arrival) }
  if not is_train_of(change + 1, departure, alibi) { return :wrong_train(:departure) }
  if departure.row != alibi.legs[change + 1].boards { return :wrong_station(:departure) }
  if not is_cell_in_force(departure, alibi) { return :not_in_force(:departure) }
  spare = alibi.wait_in_force(change)
  if spare < 0 { :broken(-spare) } else { :holds(spare) }
}

fn is_train_of(leg: LegIndex, cell: Cell, alibi: Alibi) -> Bool {
  cell.table == leg and cell.column == alibi.legs[leg].column
}

pub fn Note.cell(self, half: Half) -> Cell? {
  if half == :arrival { @arrival } else { @departure }
}

// A challenge takes two times, and can't be made again until one of them has changed.
pub fn Note.can_challenge(self) -> Bool {
  @arrival is not none and @departure is not none and @verdict is none
}

// This is the impossible connection, and the notebook has the two times that show it.
pub spec fn Notebook.has_proof_at(self, change: Change) -> Bool {
  @alibi.departure_in_force(change + 1) < @alibi.arrival_in_force(change)
    and @notes[change].arrival == cell_in_force(timetable_arrival_cell(change, @alibi), @alibi)
    and @notes[change].departure
      == cell_in_force(timetable_departure_cell(change + 1, @alibi), @alibi)
}

// The connection that has been shown to be impossible, once the case is solved.
pub fn Notebook.broken_at(self) -> Int? {
  claim if result is some(lie) { 0 <= lie < change_count and @has_proof_at(lie) }

  @notes.find_where(note => note.verdict is some(:broken(_)))
}

pub fn Notebook.is_solved(self) -> Bool {
  claim result == any lie: Change { @has_proof_at(lie) and @notes[lie].verdict is not none }

  @broken_at() is not none
}

pub fn Notebook.cell_in(self, blank: Blank) -> Cell? { @notes[blank.change].cell(blank.half) }

pub spec fn Notebook.has_altered_time_in(self, blank: Blank) -> Bool {
  @cell_in(blank) is some(cell) and cell.is_altered
}

// If there's a handbill, the timetable alone never solves a case.
pub proof fn it_takes_the_handbill(notebook: Notebook) {
  claim if notebook.is_solved() and not notebook.alibi.alterations.is_empty() {
    any blank: Blank { notebook.has_altered_time_in(blank) }
  }

  if notebook.broken_at() is some(lie) and not notebook.alibi.alterations.is_empty() {
    (arrival, departure) =
      (Blank { change: lie, half: :arrival }, Blank { change: lie, half: :departure })
    prove notebook.has_altered_time_in(arrival) or notebook.has_altered_time_in(departure)
  }
}

// This is the only way for a time to get into a notebook, and it refuses one that can't be read.
pub fn Notebook.note(edit self, blank: Blank, entry: Entry, desk: Desk) {
  claim if (old self).is_solved() or not entry.is_readable(desk) {
    identical(self, old self)
  } else {
    @cell_in(blank) == entry.cell
  }

  claim @is_solved() == (old self).is_solved()
  claim every other: Blank {
    other == blank or @cell_in(other) == (old self).cell_in(other)
  }

  cell = entry.cell
  if @is_solved() or not entry.is_readable(desk) or @cell_in(blank) == cell { return }
  edit note = @notes[blank.change]
  if blank.half == :arrival { note.arrival = cell } else { note.departure = cell }
  note.verdict = none
}

pub fn Notebook.challenge(edit self, change: Change) {
  claim @is_solved() == ((old self).is_solved() or (old self).has_proof_at(change))

  if @is_solved() or @notes[change].verdict is not none { return }
  arrival = @notes[change].arrival else return
  departure = @notes[change].departure else return
  @notes[change].verdict = judge(@alibi, change, arrival, departure)
  if not @is_solved() { @failed_challenges = @failed_challenges.saturating_add(1) }
}

pub fn Notebook.count_hint(edit self) {
  claim if not (old self).is_solved() { @hints_taken == min(old @hints_taken + 1, u32.max_value()) }

  if not @is_solved() { @hints_taken = @hints_taken.saturating_add(1) }
}

// The notes don't show the hints, or the failed challenges whose times have since been rubbed out.
pub fn Notebook.restore_counts(edit self, failed_challenges: u32, hints_taken: u32) {
  @failed_challenges = failed_challenges
  @hints_taken = hints_taken
}

pub fn Notebook.has_noted(self, cell: Cell) -> Bool {
  @notes.any(note => note.arrival == cell or note.departure == cell)
}

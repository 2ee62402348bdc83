// The times that the detective has noted, and what comes of putting them to the suspect.
import ./alibi { Alibi, Change, LegIndex, change_count }
import ./paper { Cell, time_in }

// A connection has two halves: one train's arrival, and the next one's departure.
pub type Half = arrival | departure

// A space in the notebook, for one time.
pub data Blank { change: Change, half: Half }

pub type Verdict =
  | wrong_station(Half)
  | wrong_train(Half)
  | holds(spare: Int)
  | broken(missed_by: Int)

pub data Note { arrival: Cell? = none, departure: Cell? = none, verdict: Verdict? = none }

pub type Notebook { pub readonly notes: List<Note>, pub failed_challenges: u32 }
  where notes.size == change_count

pub fn Notebook.new() -> Notebook {
  Notebook { notes: List.filled(change_count, Note {}), failed_challenges: 0 }
}

pub fn judge(alibi: Alibi, change: Change, arrival: Cell, departure: Cell) -> Verdict {
  spec before = alibi.legs[change]
  spec after = alibi.legs[change + 1]

  // The alibi is broken by the right two times at the impossible connection, and by nothing else.
  claim (result is :broken(_))
    == (after.departure() < before.arrival()
      and (arrival.table, arrival.row, arrival.column) == (change, before.alights, before.column)
      and (departure.table, departure.row, departure.column)
        == (change + 1, after.boards, after.column))

  // Nobody is convicted on times that don't show it.
  claim if result is :broken(missed_by) {
    missed_by > 0 and missed_by == time_in(arrival, alibi) - time_in(departure, alibi)
  }

  if not is_train_of(change, arrival, alibi) { return :wrong_train(:arrival) }
  if arrival.row != alibi.legs[change].alights { return :wrong_station(:arrival) }
  if not is_train_of(change + 1, departure, alibi) { return :wrong_train(:departure) }
  if departure.row != alibi.legs[change + 1].boards { return :wrong_station(:departure) }
  spare = alibi.minutes_to_spare(change)
  if spare < 0 { :broken(-spare) } else { :holds(spare) }
}

fn is_train_of(leg: LegIndex, cell: Cell, alibi: Alibi) -> Bool {
  cell.table == leg and cell.column == alibi.legs[leg].column
}

pub fn Note.cell(self, half: Half) -> Cell? {
  if half == :arrival { @arrival } else { @departure }
}

// A challenge takes two times, and can't be made again until one of them has changed.
pub fn Note.can_challenge(self) -> Bool {
  @arrival is not none and @departure is not none and @verdict is none
}

// The connection that has been shown to be impossible, once the case is solved.
pub fn Notebook.broken_at(self) -> Int? {
  @notes.find_where(note => note.verdict is some(:broken(_)))
}

pub fn Notebook.is_solved(self) -> Bool { @broken_at() is not none }

pub fn Notebook.write(edit self, blank: Blank, cell: Cell) {
  if @is_solved() or @notes[blank.change].cell(blank.half) == cell { return }
  edit note = @notes[blank.change]
  if blank.half == :arrival { note.arrival = cell } else { note.departure = cell }
  note.verdict = none
}

pub fn Notebook.challenge(edit self, change: Change, alibi: Alibi) {
  if @is_solved() or @notes[change].verdict is not none { return }
  arrival = @notes[change].arrival else return
  departure = @notes[change].departure else return
  @notes[change].verdict = judge(alibi, change, arrival, departure)
  if not @is_solved() { @failed_challenges += 1 }
}

pub fn Notebook.has_noted(self, cell: Cell) -> Bool {
  @notes.any(note => note.arrival == cell or note.departure == cell)
}

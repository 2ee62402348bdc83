// A detective who knows the answers, for tests that skip the work.
import ./alibi { Alibi, Change }
import ./desk { Desk }
import ./entries { Entry }
import ./mystery { Mystery }
import ./notebook { Blank, Notebook }
import ./paper { Cell, station_in, time_in, train_in }
import ./railway { clock }

pub fn mended(mystery: Mystery) -> Desk {
  var desk = Desk(mystery.basket)
  for index in 0..mystery.basket.seams.size { desk.tape(index, 0) }
  desk
}

pub fn true_cells(alibi: Alibi, change: Change) -> (Cell, Cell) {
  (before, after) = (alibi.legs[change], alibi.legs[change + 1])
  arrival = Cell { table: change, row: before.alights, column: before.column }
  departure = Cell { table: change + 1, row: after.boards, column: after.column }
  (as_it_ran(arrival, alibi), as_it_ran(departure, alibi))
}

fn as_it_ran(cell: Cell, alibi: Alibi) -> Cell {
  Cell { ..cell, is_altered: alibi.ran_by_handbill(cell.table, cell.column) }
}

// Finds a time such as "329 Crowton 7.29", on whichever paper has it.
pub fn cell_of(printed: Str, alibi: Alibi) -> Cell {
  for i in 0..200 {
    cell = Cell { table: i % 4, row: i / 4 % 5, column: i / 20 % 5, is_altered: i >= 100 }
    if cell.is_altered and alibi.alteration_to(cell.table, cell.column) is none { continue }
    time = clock(time_in(cell, alibi))
    if printed.equals_no_case_ascii("{train_in(cell, alibi)} {station_in(cell, alibi)} {time}") {
      return cell
    }
  }

  panic("{printed} isn't printed")
}

pub data Detective { desk: Desk, times: List<Entry>, notebook: Notebook }

// The papers are all mended, and the notebook is empty.
pub fn Detective.new(mystery: Mystery) -> Detective {
  Detective {
    desk: mended(mystery),
    times: entries.find_all(mystery),
    notebook: Notebook(mystery.alibi),
  }
}

pub fn Detective.note(edit self, blank: Blank, cell: Cell) {
  entry = @times.first_where(it => it.cell == cell) else panic("that time isn't printed")
  @notebook.note(blank, entry, @desk)
}

pub fn Detective.put_to_suspect(edit self, change: Change) {
  (arrival, departure) = true_cells(@notebook.alibi, change)
  @note(Blank { change, half: :arrival }, arrival)
  @note(Blank { change, half: :departure }, departure)
  @notebook.challenge(change)
}

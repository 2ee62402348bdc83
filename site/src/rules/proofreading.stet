// What a case's papers have to say. The claims of the code that prints them are in these terms.
import ./alibi { Alibi, Change, LegIndex }
import ./evidence { Torn }
import ./paper { Cell, Mark, Meaning, Paper, Press }
import ./railway { Leg, Line, Row, clock, middle_row, read_clock }
import ./story { Story }

// The mark means nothing, or else it's a true statement about this table's line.
pub spec fn is_true_of(mark: Mark, line: Line, table: LegIndex) -> Bool {
  match mark.meaning {
    :nothing => true
    :booking | :alteration(_, _) | :stop(_) => false
    :time(cell) => cell.table == table
      and not cell.is_altered
      and mark.says(clock(line.trains[cell.column].times[cell.row]))
    :train(its_table, column) => its_table == table and mark.says("{line.trains[column].number}")
    :station(its_table, row) =>
      its_table == table and (mark.says(line.stations[row]) or mark.says(label_of(row)))
  }
}

pub spec fn is_accurate(mark: Mark, alibi: Alibi) -> Bool {
  any table: LegIndex { is_true_of(mark, alibi.legs[table].line, table) }
}

spec fn label_of(row: Row) -> Str {
  if row <= middle_row { "dep." } else { "arr." }
}

pub spec fn includes(marks: [Mark], meaning: Meaning, text: [u8]) -> Bool {
  any mark in marks { mark.meaning == meaning and mark.says(text) }
}

pub spec fn has_headings(marks: [Mark], line: Line, table: LegIndex) -> Bool {
  every column, train in line.trains { includes(marks, :train(table, column), "{train.number}") }
}

pub spec fn has_row(marks: [Mark], line: Line, table: LegIndex, row: Row) -> Bool {
  includes(marks, :station(table, row), line.stations[row])
    and includes(marks, :station(table, row), label_of(row))
    and every column, train in line.trains {
      if train.calls_at(row) {
        includes(marks, :time(Cell { table, row, column }), clock(train.times[row]))
      }
    }
}

pub spec fn has_table(marks: [Mark], line: Line, table: LegIndex) -> Bool {
  has_headings(marks, line, table) and every row: Row { has_row(marks, line, table, row) }
}

pub spec fn departure_cell(table: LegIndex, alibi: Alibi) -> Cell {
  Cell { table, row: alibi.legs[table].boards, column: alibi.legs[table].column }
}

pub spec fn arrival_cell(table: LegIndex, alibi: Alibi) -> Cell {
  Cell { table, row: alibi.legs[table].alights, column: alibi.legs[table].column }
}

// The same train at the same station, on the handbill if it has an alteration for that night.
pub spec fn in_force(cell: Cell, alibi: Alibi) -> Cell {
  is_altered = any alteration in alibi.alterations {
    alteration.table == cell.table
      and alteration.column == cell.column
      and alteration.first_day <= alibi.night <= alteration.last_day
  }

  Cell { ..cell, is_altered }
}

// These words are printed, and no part of them is lost.
pub spec fn still_shows(torn: Torn, meaning: Meaning, text: [u8]) -> Bool {
  any mark in torn.paper.marks {
    mark.meaning == meaning and mark.says(text) and torn.keeps(mark)
  }
}

// This lists what it takes to look up a ride, and doesn't trust `is_evidence` to have it all.
pub spec fn shows_ride(sheet: Torn, table: LegIndex, alibi: Alibi) -> Bool {
  leg = alibi.legs[table]
  still_shows(sheet, :train(table, leg.column), "{leg.train_number()}")
    and still_shows(sheet, :station(table, leg.boards), leg.origin())
    and still_shows(sheet, :station(table, leg.boards), "dep.")
    and still_shows(sheet, :time(departure_cell(table, alibi)), clock(leg.departure()))
    and still_shows(sheet, :station(table, leg.alights), leg.destination())
    and still_shows(sheet, :station(table, leg.alights), "arr.")
    and still_shows(sheet, :time(arrival_cell(table, alibi)), clock(leg.arrival()))
}

pub proof fn ride_survives(sheet: Torn, table: LegIndex, alibi: Alibi) {
  require has_table(sheet.paper.marks, alibi.legs[table].line, table)
  require sheet.keeps_evidence(alibi)

  claim shows_ride(sheet, table, alibi)

  leg = alibi.legs[table]
  prove has_row(sheet.paper.marks, leg.line, table, leg.boards)
  prove has_row(sheet.paper.marks, leg.line, table, leg.alights)
}

// The time that a reader gets from the figures in a cell.
pub spec fn printed_time(sheet: Paper, cell: Cell) -> Int? {
  at = try sheet.marks.find_where(mark => mark.meaning == :time(cell))
  :words(words) = sheet.marks[at].figure else return none
  read_clock(words.text)
}

// The minutes from one train's printed arrival to the next one's printed departure.
pub spec fn printed_wait(sheet: Paper, change: Change, alibi: Alibi) -> Int? {
  arrival = try printed_time(sheet, arrival_cell(change, alibi))
  (try printed_time(sheet, departure_cell(change + 1, alibi))) - arrival
}

pub proof fn times_read_back(sheet: Paper, table: LegIndex, alibi: Alibi) {
  require has_table(sheet.marks, alibi.legs[table].line, table)
  require every mark in sheet.marks { is_accurate(mark, alibi) }
  claim printed_time(sheet, departure_cell(table, alibi)) == some(alibi.legs[table].departure())
  claim printed_time(sheet, arrival_cell(table, alibi)) == some(alibi.legs[table].arrival())

  leg = alibi.legs[table]
  prove has_row(sheet.marks, leg.line, table, leg.boards)
  prove has_row(sheet.marks, leg.line, table, leg.alights)
}

// The words on a ticket that count as evidence.
pub spec fn booking_in(marks: [Mark]) -> [Text] {
  marks.filter(mark => mark.meaning == :booking).map(words_of)
}

spec fn words_of(mark: Mark) -> Text {
  if mark.figure is :words(words) { words.text } else { "" }
}

pub spec fn names_route_and_date(words: [Text], leg: Leg, day: Int, story: Story) -> Bool {
  words.size == 3
    and words[0] == "{leg.origin().upper_ascii()} to"
    and words[1] == leg.destination().upper_ascii()
    and words[2] == "{day} {story.month.first_bytes(3).upper_ascii()} 34"
}

pub spec fn is_ticket_for(card: Paper, leg: Leg, day: Int, story: Story) -> Bool {
  opaque
  words = booking_in(card.marks)
  words.size == 4
    and names_route_and_date(words[..3], leg, day, story)
    and words[3] == "{leg.train_number()}"
}

// The ticket is for one of the alibi's rides, or else it's dated before the crime.
pub spec fn is_fair_ticket(card: Paper, alibi: Alibi, story: Story) -> Bool {
  opaque
  (any leg in alibi.legs { is_ticket_for(card, leg, story.day, story) }) or any leg: Leg {
    any day: Int { day < story.day and is_ticket_for(card, leg, day, story) }
  }
}

// The press has all the marks that it had before, and the new ones mean nothing.
pub spec fn adds_ornament(before: Press, after: Press) -> Bool {
  before.marks.is_prefix_of(after.marks)
    and every i in before.marks.size..after.marks.size { after.marks[i].meaning == :nothing }
}

// The same, except that the new ones may be about this line.
pub spec fn adds_facts(before: Press, after: Press, line: Line, table: LegIndex) -> Bool {
  before.marks.is_prefix_of(after.marks)
    and every i in before.marks.size..after.marks.size { is_true_of(after.marks[i], line, table) }
}

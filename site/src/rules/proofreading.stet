// What a case's papers have to say. The claims of the code that prints them are in these terms.
import ./alibi { Alibi, Change, LegIndex }
import ./alterations { Alteration }
import ./evidence { Torn }
import ./paper { Cell, Mark, Meaning, Paper, Press }
import ./railway { Leg, Line, Row, clock, middle_row, read_clock }
import ./story { Story }

// The mark means nothing, or else it's a true statement about this table's line.
pub spec fn is_true_of(mark: Mark, line: Line, table: LegIndex) -> Bool {
  match mark.meaning {
    :nothing => true
    :booking | :alteration(_, _) | :stop(_) => false
    :time(cell) => cell.table == table
      and not cell.is_altered
      and mark.says(clock(line.trains[cell.column].times[cell.row]))
    :train(its_table, column) => its_table == table and mark.says("{line.trains[column].number}")
    :station(its_table, row) =>
      its_table == table and (mark.says(line.stations[row]) or mark.says(label_of(row)))
  }
}

pub spec fn is_accurate(mark: Mark, alibi: Alibi) -> Bool {
  any table: LegIndex { is_true_of(mark, alibi.legs[table].line, table) }
}

spec fn label_of(row: Row) -> Str {
  if row <= middle_row { "dep." } else { "arr." }
}

pub spec fn includes(marks: [Mark], meaning: Meaning, text: [u8]) -> Bool {
  any mark in marks { mark.meaning == meaning and mark.says(text) }
}

pub spec fn has_headings(marks: [Mark], line: Line, table: LegIndex) -> Bool {
  every column, train in line.trains { includes(marks, :train(table, column), "{train.number}") }
}

pub spec fn has_row(marks: [Mark], line: Line, table: LegIndex, row: Row) -> Bool {
  includes(marks, :station(table, row), line.stations[row])
    and includes(marks, :station(table, row), label_of(row))
    and every column, train in line.trains {
      if train.calls_at(row) {
        includes(marks, :time(Cell { table, row, column }), clock(train.times[row]))
      }
    }
}

pub spec fn has_table(marks: [Mark], line: Line, table: LegIndex) -> Bool {
  has_headings(marks, line, table) and every row: Row { has_row(marks, line, table, row) }
}

pub spec fn timetable_departure_cell(table: LegIndex, alibi: Alibi) -> Cell {
  Cell { table, row: alibi.legs[table].boards, column: alibi.legs[table].column }
}

pub spec fn timetable_arrival_cell(table: LegIndex, alibi: Alibi) -> Cell {
  Cell { table, row: alibi.legs[table].alights, column: alibi.legs[table].column }
}

// The same train at the same station, on the handbill if it has an alteration for that night.
pub spec fn cell_in_force(cell: Cell, alibi: Alibi) -> Cell {
  is_altered = any alteration in alibi.alterations {
    alteration.table == cell.table
      and alteration.column == cell.column
      and alteration.first_day <= alibi.night <= alteration.last_day
  }

  Cell { ..cell, is_altered }
}

// These words are printed, and no part of them is lost.
pub spec fn still_shows(torn: Torn, meaning: Meaning, text: [u8]) -> Bool {
  any mark in torn.paper.marks {
    mark.meaning == meaning and mark.says(text) and torn.keeps(mark)
  }
}

// This lists what it takes to look up a ride, and doesn't trust `is_evidence` to have it all.
pub spec fn shows_ride(timetable: Torn, table: LegIndex, alibi: Alibi) -> Bool {
  leg = alibi.legs[table]
  still_shows(timetable, :train(table, leg.column), "{leg.train_number()}")
    and still_shows(timetable, :station(table, leg.boards), leg.origin())
    and still_shows(timetable, :station(table, leg.boards), "dep.")
    and still_shows(
      timetable,
      :time(timetable_departure_cell(table, alibi)),
      clock(leg.timetable_departure()),
    )
    and still_shows(timetable, :station(table, leg.alights), leg.destination())
    and still_shows(timetable, :station(table, leg.alights), "arr.")
    and still_shows(
      timetable,
      :time(timetable_arrival_cell(table, alibi)),
      clock(leg.timetable_arrival()),
    )
}

pub proof fn ride_survives(timetable: Torn, table: LegIndex, alibi: Alibi) {
  require has_table(timetable.paper.marks, alibi.legs[table].line, table)
  require timetable.keeps_evidence(alibi)

  claim shows_ride(timetable, table, alibi)

  leg = alibi.legs[table]
  prove has_row(timetable.paper.marks, leg.line, table, leg.boards)
  prove has_row(timetable.paper.marks, leg.line, table, leg.alights)
}

// The time that a reader gets from the figures in a cell.
pub spec fn printed_time(paper: Paper, cell: Cell) -> Int? {
  at = try paper.marks.find_where(mark => mark.meaning == :time(cell))
  :words(words) = paper.marks[at].figure else return none
  read_clock(words.text)
}

// The minutes from one train's printed arrival to the next one's printed departure.
pub spec fn printed_timetable_wait(timetable: Paper, change: Change, alibi: Alibi) -> Int? {
  arrival = try printed_time(timetable, timetable_arrival_cell(change, alibi))
  (try printed_time(timetable, timetable_departure_cell(change + 1, alibi))) - arrival
}

pub proof fn times_read_back(timetable: Paper, table: LegIndex, alibi: Alibi) {
  require has_table(timetable.marks, alibi.legs[table].line, table)
  require every mark in timetable.marks { is_accurate(mark, alibi) }
  claim printed_time(timetable, timetable_departure_cell(table, alibi))
    == some(alibi.legs[table].timetable_departure())
  claim printed_time(timetable, timetable_arrival_cell(table, alibi))
    == some(alibi.legs[table].timetable_arrival())

  leg = alibi.legs[table]
  prove has_row(timetable.marks, leg.line, table, leg.boards)
  prove has_row(timetable.marks, leg.line, table, leg.alights)
}

// The mark means nothing, or else it's a true statement about this alteration to a line's train.
pub spec fn announces(mark: Mark, alteration: Alteration, line: Line, month: Str) -> Bool {
  train = line.trains[alteration.column]
  match mark.meaning {
    :nothing => true
    :alteration(table, column) => (table, column) == (alteration.table, alteration.column)
      and (mark.says("{train.number}")
        or mark.says("{alteration.first_day} to {alteration.last_day} {month}"))
    :stop(cell) => cell == altered_cell(alteration, cell.row) and mark.says(line.stations[cell.row])
    :time(cell) => cell == altered_cell(alteration, cell.row)
      and new_time(alteration, line, cell.row) is some(time)
      and mark.says(clock(time))
    else => false
  }
}

pub spec fn is_announced(mark: Mark, alibi: Alibi, month: Str) -> Bool {
  any alteration in alibi.alterations {
    announces(mark, alteration, alibi.legs[alteration.table].line, month)
  }
}

// This is none only if the sum overflows.
spec fn new_time(alteration: Alteration, line: Line, row: Row) -> Int? {
  line.trains[alteration.column].times[row].checked_add(alteration.delay)
}

pub spec fn altered_cell(alteration: Alteration, row: Row) -> Cell {
  Cell { table: alteration.table, row, column: alteration.column, is_altered: true }
}

pub spec fn has_train_and_dates(
  marks: [Mark],
  alteration: Alteration,
  line: Line,
  month: Str,
) -> Bool {
  meaning = Meaning.alteration(alteration.table, alteration.column)
  includes(marks, meaning, "{line.trains[alteration.column].number}")
    and includes(marks, meaning, "{alteration.first_day} to {alteration.last_day} {month}")
}

pub spec fn has_stop(marks: [Mark], alteration: Alteration, line: Line, row: Row) -> Bool {
  (train, cell) = (line.trains[alteration.column], altered_cell(alteration, row))
  includes(marks, :stop(cell), line.stations[row])
    and if train.calls_at(row) {
      new_time(alteration, line, row) is some(time) and includes(marks, :time(cell), clock(time))
    }
}

pub spec fn has_alteration(marks: [Mark], alteration: Alteration, line: Line, month: Str) -> Bool {
  has_train_and_dates(marks, alteration, line, month)
    and every row: Row { has_stop(marks, alteration, line, row) }
}

// This lists what it takes to apply an alteration, and doesn't trust `is_evidence` to have it all.
pub spec fn shows_alteration(bill: Torn, alteration: Alteration, alibi: Alibi, month: Str) -> Bool {
  leg = alibi.legs[alteration.table]
  meaning = Meaning.alteration(alteration.table, alteration.column)
  (from, to) = (altered_cell(alteration, leg.boards), altered_cell(alteration, leg.alights))
  still_shows(bill, meaning, "{leg.line.trains[alteration.column].number}")
    and still_shows(bill, meaning, "{alteration.first_day} to {alteration.last_day} {month}")
    and if alteration.column == leg.column
        and alteration.first_day <= alibi.night <= alteration.last_day {
          still_shows(bill, :stop(from), leg.origin())
            and new_time(alteration, leg.line, leg.boards) is some(departure)
            and still_shows(bill, :time(from), clock(departure))
            and still_shows(bill, :stop(to), leg.destination())
            and new_time(alteration, leg.line, leg.alights) is some(arrival)
            and still_shows(bill, :time(to), clock(arrival))
        }
}

pub proof fn alteration_survives(bill: Torn, alteration: Alteration, alibi: Alibi, month: Str) {
  require alibi.alterations.has(alteration)
  require has_alteration(bill.paper.marks, alteration, alibi.legs[alteration.table].line, month)
  require bill.keeps_evidence(alibi)
  claim shows_alteration(bill, alteration, alibi, month)

  leg = alibi.legs[alteration.table]
  prove every mark in bill.paper.marks {
    if mark.meaning is :alteration(_, _) { bill.keeps(mark) }
  }

  if alteration.column == leg.column and alteration.includes_night(alibi.night) {
    stop_survives(bill, alteration, alibi, leg.boards)
    stop_survives(bill, alteration, alibi, leg.alights)
  }
}

proof fn stop_survives(bill: Torn, alteration: Alteration, alibi: Alibi, row: Row) {
  spec leg = alibi.legs[alteration.table]
  spec cell = altered_cell(alteration, row)

  require alteration.column == leg.column and (row == leg.boards or row == leg.alights)
  require alibi.ran_by_handbill(alteration.table, alteration.column)
  require has_stop(bill.paper.marks, alteration, leg.line, row) and bill.keeps_evidence(alibi)

  claim still_shows(bill, :stop(cell), leg.line.stations[row])
  claim new_time(alteration, leg.line, row) is some(time)
    and still_shows(bill, :time(cell), clock(time))
}

// The handbill says all that the alterations do and nothing else, and none of it that's needed is
// lost.
pub spec fn is_true_handbill(bill: Torn, alibi: Alibi, month: Str) -> Bool {
  opaque
  (every mark in bill.paper.marks { is_announced(mark, alibi, month) })
    and every alteration in alibi.alterations {
      has_alteration(bill.paper.marks, alteration, alibi.legs[alteration.table].line, month)
        and shows_alteration(bill, alteration, alibi, month)
    }
}

// The time that a reader gets for a train at a station, from whichever paper is in force.
pub spec fn printed_time_in_force(papers: [Torn], cell: Cell, alibi: Alibi) -> Int? {
  that_night = cell_in_force(cell, alibi)
  printed_time((try papers.get(that_night.sheet().paper)).paper, that_night)
}

pub proof fn new_time_reads_back(
  bill: Torn,
  alibi: Alibi,
  month: Str,
  alteration: Alteration,
  row: Row,
) {
  require is_true_handbill(bill, alibi, month) and alibi.alterations.has(alteration)

  spec leg = alibi.legs[alteration.table]

  require alteration.column == leg.column and (row == leg.boards or row == leg.alights)

  claim printed_time(bill.paper, altered_cell(alteration, row))
    == some(leg.line.trains[leg.column].times[row] + alteration.delay)

  prove has_stop(bill.paper.marks, alteration, leg.line, row)
  prove every other in alibi.alterations {
    if other.is_for(alteration.table, alteration.column) { other == alteration }
  }
}

pub spec fn printed_wait_in_force(papers: [Torn], change: Change, alibi: Alibi) -> Int? {
  arrival = try printed_time_in_force(papers, timetable_arrival_cell(change, alibi), alibi)
  (try printed_time_in_force(papers, timetable_departure_cell(change + 1, alibi), alibi)) - arrival
}

// The words on a ticket that count as evidence.
pub spec fn booking_in(marks: [Mark]) -> [Text] {
  marks.filter(mark => mark.meaning == :booking).map(words_of)
}

spec fn words_of(mark: Mark) -> Text {
  if mark.figure is :words(words) { words.text } else { "" }
}

pub spec fn names_route_and_date(words: [Text], leg: Leg, day: Int, story: Story) -> Bool {
  words.size == 3
    and words[0] == "{leg.origin().upper_ascii()} to"
    and words[1] == leg.destination().upper_ascii()
    and words[2] == "{day} {story.month.first_bytes(3).upper_ascii()} 34"
}

pub spec fn is_ticket_for(card: Paper, leg: Leg, day: Int, story: Story) -> Bool {
  opaque
  words = booking_in(card.marks)
  words.size == 4
    and names_route_and_date(words[..3], leg, day, story)
    and words[3] == "{leg.train_number()}"
}

// The ticket is for one of the alibi's rides, or else it's dated before the crime.
pub spec fn is_fair_ticket(card: Paper, alibi: Alibi, story: Story) -> Bool {
  opaque
  (any leg in alibi.legs { is_ticket_for(card, leg, story.day, story) }) or any leg: Leg {
    any day: Int { day < story.day and is_ticket_for(card, leg, day, story) }
  }
}

// The press has all the marks that it had before, and the new ones mean nothing.
pub spec fn adds_ornament(before: Press, after: Press) -> Bool {
  before.marks.is_prefix_of(after.marks)
    and every i in before.marks.size..after.marks.size { after.marks[i].meaning == :nothing }
}

// The same, except that the new ones may be about this line.
pub spec fn adds_facts(before: Press, after: Press, line: Line, table: LegIndex) -> Bool {
  before.marks.is_prefix_of(after.marks)
    and every i in before.marks.size..after.marks.size { is_true_of(after.marks[i], line, table) }
}

// The same, except that the new ones may be about this alteration.
pub spec fn adds_news(
  before: Press,
  after: Press,
  alteration: Alteration,
  line: Line,
  month: Str,
) -> Bool {
  before.marks.is_prefix_of(after.marks) and every i in before.marks.size..after.marks.size {
    announces(after.marks[i], alteration, line, month)
  }
}

// What a case's papers have to say. The claims of the code that prints them are in these terms.
import ./alibi { Alibi, LegIndex }
import ./paper { Cell, Mark, Meaning, Press }
import ./railway { Line, Row, clock, middle_row }

// The mark means nothing, or else it's a true statement about this table's line.
pub spec fn is_true_of(mark: Mark, line: Line, table: LegIndex) -> Bool {
  match mark.meaning {
    :nothing => true
    :booking => false
    :time(cell) =>
      cell.table == table and mark.says(clock(line.trains[cell.column].times[cell.row]))
    :train(its_table, column) => its_table == table and mark.says("{line.trains[column].number}")
    :station(its_table, row) =>
      its_table == table and (mark.says(line.stations[row]) or mark.says(label_of(row)))
  }
}

pub spec fn is_accurate(mark: Mark, alibi: Alibi) -> Bool {
  any table: LegIndex { is_true_of(mark, alibi.legs[table].line, table) }
}

spec fn label_of(row: Row) -> Str {
  if row <= middle_row { "dep." } else { "arr." }
}

pub spec fn includes(marks: [Mark], meaning: Meaning, text: [u8]) -> Bool {
  any mark in marks { mark.meaning == meaning and mark.says(text) }
}

pub spec fn has_headings(marks: [Mark], line: Line, table: LegIndex) -> Bool {
  every column, train in line.trains { includes(marks, :train(table, column), "{train.number}") }
}

pub spec fn has_row(marks: [Mark], line: Line, table: LegIndex, row: Row) -> Bool {
  includes(marks, :station(table, row), line.stations[row])
    and includes(marks, :station(table, row), label_of(row))
    and every column, train in line.trains {
      if train.calls_at(row) {
        includes(marks, :time(Cell { table, row, column }), clock(train.times[row]))
      }
    }
}

pub spec fn has_table(marks: [Mark], line: Line, table: LegIndex) -> Bool {
  has_headings(marks, line, table) and every row: Row { has_row(marks, line, table, row) }
}

// The press has all the marks that it had before, and the new ones mean nothing.
pub spec fn adds_ornament(before: Press, after: Press) -> Bool {
  before.marks.is_prefix_of(after.marks)
    and every i in before.marks.size..after.marks.size { after.marks[i].meaning == :nothing }
}

// The same, except that the new ones may be about this line.
pub spec fn adds_facts(before: Press, after: Press, line: Line, table: LegIndex) -> Bool {
  before.marks.is_prefix_of(after.marks)
    and every i in before.marks.size..after.marks.size { is_true_of(after.marks[i], line, table) }
}

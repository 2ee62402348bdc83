// Sets the timetable in type. Its tables alternate between the two sides, so that checking any
// connection means turning it over.
import ./alibi { Alibi, LegIndex }
import ./geometry { Bounds }
import ./paper { Cell, Ink, Paper, Press }
import ./proofreading { adds_facts, adds_ornament, has_headings, has_row, has_table, is_accurate }
import ./railway { Line, Row, clock, middle_row, stop_count }
import ./story { Story }

const width = 680.0
const height = 900.0
const margin = 46.0
const measure = width - 2.0 * margin

const row_height = 34.0
const column_width = 72.0
const times_left = 274.0

pub fn print(story: Story, alibi: Alibi, back_ink: Ink) -> Paper {
  claim every mark in result.marks { is_accurate(mark, alibi) }
  claim every table: LegIndex { has_table(result.marks, alibi.legs[table].line, table) }

  var front = Press { side: :front, ink: :black }
  border(edit front, :red)
  masthead(edit front, story)
  line_table(edit front, alibi.legs[0].line, 0, 196.0)
  line_table(edit front, alibi.legs[2].line, 2, 458.0)
  seaside_advertisement(edit front, alibi.legs[3].destination(), 720.0)

  var back = Press { side: :back, ink: back_ink }
  border(edit back, back_ink)
  cocoa_advertisement(edit back, 46.0)
  line_table(edit back, alibi.legs[1].line, 1, 226.0)
  line_table(edit back, alibi.legs[3].line, 3, 488.0)
  notices(edit back, 748.0)

  Paper { width, height, stock: :newsprint, marks: front.marks + back.marks }
}

fn across(top: F64, size: F64) -> Bounds { Bounds(margin, top, measure, size) }

fn border(edit press: Press, ink: Ink) {
  claim adds_ornament(old press, press)

  edges = Bounds(0.0, 0.0, width, height)
  press.frame(edges.grown(-20.0), 5.0, ink: ink)
  press.frame(edges.grown(-29.0), 1.2, ink: ink)
}

fn masthead(edit press: Press, story: Story) {
  claim adds_ornament(old press, press)

  press.words("{story.railway.upper_ascii()} RAILWAY", across(50.0, 27.0), :gothic)
  press.words("EVENING TRAINS", across(86.0, 66.0), :bold, ink: :red)
  press.words("Daily from 1 {story.month} 1934, until further notice", across(157.0, 22.0), :italic)
}

fn line_table(edit press: Press, line: Line, table: LegIndex, top: F64) {
  claim adds_facts(old press, press, line, table)
  claim has_table(press.marks, line, table)

  route = "{line.stations[0]} to {line.stations[stop_count - 1]}".upper_ascii()
  press.figure(:block, across(top, row_height))
  press.words("TABLE {table + 1}  ·  {route}", across(top + 8.0, 19.0), :gothic, ink: :blank)
  train_headings(edit press, line, table, top + row_height)
  for row in 0..stop_count {
    station_row(edit press, line, table, row, top + F64(row + 2) * row_height)
  }

  press.frame(across(top, F64(stop_count + 2) * row_height), 2.0)
}

fn train_headings(edit press: Press, line: Line, table: LegIndex, top: F64) {
  claim adds_facts(old press, press, line, table)
  claim has_headings(press.marks, line, table)

  press.words(
    "Number of train",
    Bounds(margin + 12.0, top + 7.0, 200.0, 20.0),
    :italic,
    align: :left,
  )
  press.figure(:block, across(top + row_height - 1.0, 2.0))
  for column, train in line.trains {
    press.figure(:block, Bounds(column_left(column), top, 1.2, F64(stop_count + 1) * row_height))
    box = cell_box(column, top)
    press.words("{train.number}", box, :gothic, ink: :red, meaning: :train(table, column))
  }
}

fn station_row(edit press: Press, line: Line, table: LegIndex, row: Row, top: F64) {
  claim adds_facts(old press, press, line, table)
  claim has_row(press.marks, line, table, row)

  if row % 2 == 1 { press.figure(:tint, across(top, row_height)) }
  name_box = Bounds(margin + 12.0, top + 6.0, 168.0, 23.0)
  press.words(line.stations[row], name_box, :bold, align: :left, meaning: :station(table, row))
  label = if row > middle_row { "arr." } else { "dep." }
  label_box = Bounds(times_left - 42.0, top + 9.0, 36.0, 18.0)
  press.words(label, label_box, :italic, meaning: :station(table, row))

  for column, train in line.trains {
    box = cell_box(column, top)
    if train.calls_at(row) {
      press.words(clock(train.times[row]), box, :roman, meaning: :time(Cell { table, row, column }))
    } else {
      press.figure(:dots, box)
    }
  }
}

fn column_left(column: Int) -> F64 { times_left + F64(column) * column_width }

fn cell_box(column: Int, top: F64) -> Bounds {
  Bounds(column_left(column) + 9.0, top + 6.0, column_width - 18.0, 23.0)
}

fn seaside_advertisement(edit press: Press, resort: Str, top: F64) {
  claim adds_ornament(old press, press)

  press.figure(:engine, Bounds(margin + 4.0, top + 6.0, 250.0, 125.0))
  press.words("It’s quicker by rail to", Bounds(316.0, top + 14.0, 314.0, 25.0), :italic)
  press.words(resort.upper_ascii(), Bounds(316.0, top + 48.0, 314.0, 44.0), :gothic, ink: :red)
  press.words(
    "Bracing air · Golf · Discreet hotels",
    Bounds(316.0, top + 102.0, 314.0, 20.0),
    :roman,
  )
}

fn cocoa_advertisement(edit press: Press, top: F64) {
  claim adds_ornament(old press, press)

  press.figure(:tint, across(top, 158.0))
  press.frame(across(top, 158.0).grown(-6.0), 1.2)
  press.words("Something on your conscience?", across(top + 18.0, 25.0), :italic)
  press.words("PARFITT’S COCOA", Bounds(70.0, top + 52.0, 540.0, 58.0), :gothic)
  press.words(
    "for a sound night’s sleep. At all station buffets, 2d.",
    across(top + 118.0, 21.0),
    :roman,
  )
}

const small_print: List<Text> = [
  "Trains leave at the minute shown, and are not held for connections.",
  "Tickets are available only on the day, and by the train, stamped on them.",
  "Passengers are asked not to leave litter in the waiting rooms.",
]

fn notices(edit press: Press, top: F64) {
  claim adds_ornament(old press, press)

  press.words("NOTICE TO PASSENGERS", across(top, 22.0), :gothic, ink: :red)
  for i, notice in small_print {
    press.words(notice, across(top + 32.0 + 25.0 * F64(i), 19.0), :roman)
  }
}

// Sets the handbill in type. Each side has two alterations, in a column each.
import ./alibi { Alibi }
import ./alterations { Alteration, alteration_count }
import ./geometry { Bounds }
import ./paper { Cell, Meaning, Paper, Press, Side }
import ./proofreading {
  adds_news, adds_ornament, announces, has_alteration, has_stop, has_train_and_dates, is_announced,
}
import ./railway { Line, Row, clock, stop_count }
import ./story { Story }

const width = 600.0
const height = 460.0
const margin = 44.0

const column_width = 240.0
const right_column = width - margin - column_width
const row_height = 34.0
const rows_top = 226.0

pub fn print(story: Story, alibi: Alibi) -> Paper {
  require alibi.alterations.size == alteration_count
  claim every mark in result.marks { is_announced(mark, alibi, story.month) }
  claim every alteration in alibi.alterations {
    has_alteration(result.marks, alteration, alibi.legs[alteration.table].line, story.month)
  }

  front = print_side(:front, alibi.alterations[0], alibi.alterations[1], story, alibi)
  back = print_side(:back, alibi.alterations[2], alibi.alterations[3], story, alibi)
  Paper { width, height, stock: :lilac_bill, marks: front.marks + back.marks }
}

// The times are printed a row at a time, which is the order that the arrow keys take them in.
fn print_side(
  side: Side,
  left: Alteration,
  right: Alteration,
  story: Story,
  alibi: Alibi,
) -> Press {
  claim every mark in result.marks {
    announces(mark, left, alibi.legs[left.table].line, story.month)
      or announces(mark, right, alibi.legs[right.table].line, story.month)
  }

  claim has_alteration(result.marks, left, alibi.legs[left.table].line, story.month)
  claim has_alteration(result.marks, right, alibi.legs[right.table].line, story.month)

  (left_line, right_line) = (alibi.legs[left.table].line, alibi.legs[right.table].line)
  var press = Press { side, ink: :black }
  banner(edit press, story)
  heading(edit press, left, left_line, story.month, margin)
  heading(edit press, right, right_line, story.month, right_column)
  for row in 0..stop_count {
    stop(edit press, left, left_line, row, margin)
    stop(edit press, right, right_line, row, right_column)
  }

  press
}

fn across(top: F64, size: F64) -> Bounds { Bounds(margin, top, width - 2.0 * margin, size) }

fn banner(edit press: Press, story: Story) {
  claim adds_ornament(old press, press)

  press.figure(:block, Bounds(0.0, 18.0, width, 78.0))
  press.words("ALTERED TRAINS", across(30.0, 56.0), :gothic, ink: :blank)
  press.words("On the days shown, first and last included", across(105.0, 21.0), :italic)
  press.figure(:block, Bounds(width / 2.0 - 1.5, 140.0, 3.0, 256.0))
  press.figure(:block, Bounds(0.0, 410.0, width, 32.0))
  company = "BY ORDER  ·  {story.railway.upper_ascii()} RAILWAY"
  press.words(company, across(417.0, 18.0), :gothic, ink: :blank)
}

fn heading(edit press: Press, alteration: Alteration, line: Line, month: Str, left: F64) {
  claim adds_news(old press, press, alteration, line, month)
  claim has_train_and_dates(press.marks, alteration, line, month)

  meaning = Meaning.alteration(alteration.table, alteration.column)
  number = "{line.trains[alteration.column].number}"
  press.words("Train", Bounds(left + 40.0, 149.0, 68.0, 26.0), :italic)
  press.words(number, Bounds(left + 114.0, 142.0, 76.0, 34.0), :gothic, ink: :red, meaning: meaning)
  dates_box = Bounds(left + 8.0, 186.0, column_width - 16.0, 25.0)
  press.words(alteration.dates(month), dates_box, :bold, meaning: meaning)
  press.figure(:block, Bounds(left, rows_top - 4.0, column_width, 2.0))
}

fn stop(edit press: Press, alteration: Alteration, line: Line, row: Row, left: F64) {
  claim every month: Str { adds_news(old press, press, alteration, line, month) }
  claim has_stop(press.marks, alteration, line, row)

  (train, top) = (line.trains[alteration.column], rows_top + F64(row) * row_height)
  cell = Cell { table: alteration.table, row, column: alteration.column, is_altered: true }
  name_box = Bounds(left + 4.0, top + 6.0, 168.0, 23.0)
  press.words(line.stations[row], name_box, :bold, align: :left, meaning: :stop(cell))
  box = Bounds(left + 182.0, top + 6.0, 54.0, 23.0)
  if train.calls_at(row) {
    press.words(clock(train.times[row] + alteration.delay), box, :roman, meaning: :time(cell))
  } else {
    press.figure(:dots, box)
  }

  press.figure(:tint, Bounds(left, top + row_height - 1.0, column_width, 2.0))
}

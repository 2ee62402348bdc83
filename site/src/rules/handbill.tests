import random
import ./alibi { worked_example }
import ./geometry { is_clear_of }
import ./mystery { Mystery }
import ./reader

fn example() -> Paper { print(Mystery(99_999, :inspector).story, worked_example()) }

test "the worked example's handbill has two alterations on each side, under its heading" {
  expect reader.notices(example()).map(notice => notice.text()) == [
    "front 329, 10 to 14 March: Glenmouth 7.01, Quendale 7.08, Oakhaven 7.22, Crowton 7.29",
    "front 230, 5 to 9 March: Ulverminster 6.36, Coldstead 6.42, Fernmouth 6.54, Quendale 7.02",
    "back 234, 7 to 10 March: Ulverminster 7.15, Coldstead 7.23, Inkcombe 7.30, Fernmouth 7.37, "
      + "Quendale 7.47",
    "back 406, 9 to 12 March: Elmsminster 5.50, Crowton 6.00, Millbridge 6.10, Duncombe 6.18, "
      + "Ashbridge 6.25",
  ]

  headings = example().marks.filter(mark => reader.text_of(mark) == "ALTERED TRAINS")
  expect headings.map(mark => mark.side) == [:front, :back]
}

test "each new time is under its train and dates, and level with its station" (seed: Int) {
  var rng = random.new(seed)
  story = Story.invent(edit rng)
  alibi = Alibi.invent(edit rng, story.day).altered(edit rng)
  notices = reader.notices(print(story, alibi))
  expect notices.size == 4
  for place, alteration in alibi.alterations {
    (notice, line) = (notices[place], alibi.legs[alteration.table].line)
    train = line.trains[alteration.column]
    expect notice.train == "{train.number}" and notice.month == story.month
    expect (notice.first_day, notice.last_day) == (alteration.first_day, alteration.last_day)
    rows: List<Int> = if train.is_express { [0, 1, 3, 4] } else { [0, 1, 2, 3, 4] }
    expect notice.calls.map(call => (call.station, reader.minutes(call.time)))
      == rows.map(row => (line.stations[row], train.times[row] + alteration.delay))
  }
}

test "words stay on the handbill and off each other, and none that matters is smaller than a time" {
  bill = example()
  words = bill.marks.filter(mark => mark.figure is :words(_))
  for i, mark in words {
    corners = mark.box.corners()
    expect corners.all(corner => bill.bounds().has(corner))
    expect words[..i].all(other => other.side != mark.side or is_clear_of(corners, other.box))
    expect mark.meaning == :nothing or mark.box.height() >= 23.0
  }
}

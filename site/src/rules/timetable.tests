import random
import ./geometry { is_clear_of }
import ./reader
import ./tickets

test "the papers print the alibi's journey, which stale tickets don't disturb" (seed: Int) {
  var rng = random.new(seed)
  story = Story.invent(edit rng)
  alibi = Alibi.invent(edit rng, story.day)
  cards = tickets.issue(edit rng, alibi, story.day, 2).map(it => it.print(story, :buff_card))
  rides =
    reader.journey(print(story, alibi, :blue), cards.reversed(), alibi.legs[0].origin(), story.day)
  expect cards.size == 6
  expect rides.map(ride => reader.minutes(ride.leaves))
    == alibi.legs.map(leg => leg.timetable_departure())
  expect rides.map(ride => reader.minutes(ride.arrives))
    == alibi.legs.map(leg => leg.timetable_arrival())
}

// The claims say what each mark means and says. This checks that it's where a reader would look.
test "every time is under its train's number, and level with its station" {
  var rng = random.new(each(1..=10))
  alibi = Alibi.invent(edit rng, 10)
  sheet = print(Story.invent(edit rng), alibi, :blue)
  for leg in alibi.legs {
    for train in leg.line.trains {
      for row, station in leg.line.stations {
        label = if row < 3 { "dep." } else { "arr." }
        expected = if train.is_express and row == 2 { "" } else { clock(train.times[row]) }
        expect reader.look_up(sheet, "{train.number}", station.upper_ascii(), label) == expected
      }
    }
  }
}

test "words stay on their paper, and off each other" {
  var rng = random.new(1)
  story = Story.invent(edit rng)
  alibi = Alibi.invent(edit rng, story.day)
  ticket = tickets.issue(edit rng, alibi, story.day, 0)[0].print(story, :buff_card)
  for sheet in [print(story, alibi, :blue), ticket] {
    words = sheet.marks.filter(mark => mark.figure is :words(_))
    for i, mark in words {
      corners = mark.box.corners()
      expect corners.all(corner => sheet.bounds().has(corner))
      expect words[..i].all(other => other.side != mark.side or is_clear_of(corners, other.box))
    }
  }
}

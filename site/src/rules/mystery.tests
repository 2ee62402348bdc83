import codec
import sha256
import ./geometry { Point, area }
import ./reader { what_survives }

test "what survives shows the whole journey, and exactly one missed train" (
  number: CaseNumber,
  rank: Rank,
) {
  mystery = Mystery(number, rank)
  papers = mystery.papers.map(what_survives)
  rides = reader.journey(
    papers[Sheet.timetable.paper],
    papers[rank.sheet_count()..],
    mystery.scene(),
    mystery.story.day,
  )
  expect rides.size == 4
  expect [0, 1, 2].count(
    i => reader.minutes(rides[i + 1].leaves) < reader.minutes(rides[i].arrives)
  ) == 1
}

test "nothing goes missing but the lost edges" (number: CaseNumber, rank: Rank) {
  mystery = Mystery(number, rank)
  for i, torn in mystery.papers {
    found = mystery.basket.scraps.filter(scrap => scrap.paper == i)
    expect found.size == match i {
      0 => rank.timetable_pieces
      1 if rank == :superintendent => 6
      else => rank.ticket_pieces
    }

    total = found.sum(scrap => area(scrap.outline)) + torn.lost.sum(piece => area(piece))
    expect total.is_near(torn.paper.width * torn.paper.height, 0.001)
  }
}

test "seams link all of a paper's scraps, with no lost one needed as a bridge" (
  number: CaseNumber,
  rank: Rank,
) {
  mystery = Mystery(number, rank)
  var labels = List.filled_by(mystery.basket.scraps.size, i => i)
  for seam in mystery.basket.seams {
    (from, to) = (labels[seam.first], labels[seam.second])
    labels = labels.map(label => if label == from { to } else { label })
  }

  expect Set.of(labels).size == mystery.papers.size
}

test "the timetable always loses edges, and sometimes a time that doesn't matter" {
  timetables = List.filled_by(30, i => copy Mystery(i + 1, :constable).torn(:timetable))
  expect timetables.all(torn => torn.lost.size >= 2)
  expect timetables.any(torn => time_count(what_survives(torn)) < time_count(torn.paper))
}

fn time_count(paper: Paper) -> Int { paper.marks.count(mark => mark.meaning is :time(_)) }

test "a case number always gives the same case" {
  expect Mystery(7, :sergeant) == Mystery(7, :sergeant)
  expect Mystery(7, :sergeant).alibi != Mystery(8, :sergeant).alibi
}

// A digest of all that a save or a friend relies on: the story, the words that mean something, and
// the tears. The advertisements and the typefaces are left out, so they're free to change.
fn fingerprint(numbers: [CaseNumber], rank: Rank) -> Text {
  var text = ""
  for number in numbers {
    mystery = Mystery(number, rank)
    text.add("{mystery.title()} {mystery.story.suspect.name} {mystery.story.railway}\n")
    for torn in mystery.papers {
      words = torn.paper.marks.filter(mark => mark.meaning != :nothing).map(reader.text_of)
      text.add("{torn.paper.stock.name} {words.join(" ")} {torn.lost.map(traced).join(";")}\n")
    }

    for scrap in mystery.basket.scraps { text.add("{scrap.paper} {traced(scrap.outline)}\n") }
  }

  codec.hex(sha256.sha256(text)[..8])
}

fn traced(outline: [Point]) -> Text {
  outline.map(point => "{point.x.to_fixed(2)},{point.y.to_fixed(2)}").join(" ")
}

// If this fails, old saves no longer fit their cases. Undo the change, or else give session.stet a
// new storage key before you record the new digests.
test "a rank and a number give the case that they always have" {
  numbers: List<CaseNumber> = [1, 2, 3, 4, 5, 1934, 2301, 45881, last_case]
  expect Rank.all.map(rank => fingerprint(numbers, rank))
    == ["00bd8e3f0d7132bc", "f60ec7573c9c6e96", "d114a0ef5c67bc57", "54c18e0671237d9a"]
}

test "an awkward piece is still ripped, though most tears stray off it" {
  expect Mystery(each(2301, 45881), :inspector).basket.scraps.size == 38
}
